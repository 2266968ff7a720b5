// Why a change can't be made. Each Name is the thing that's at fault or in the way.
import ./things { Kind, Name }

pub type Refusal =
  | missing(Name)
  | exists(Name)
  | not_a_crowd(Name)
  | too_many(Kind)
  | outside(Name)
  | off_edge(Name)  // A gate has to lie along the field's edge.
  | overlaps(Name)
  | no_exit(crowd: Name)
  | cuts_off(gate: Name, crowd: Name)
  | blocks_lane(post: Name)
