// Why a change can't be made. Each Name is the thing that's at fault or in the way.
import ./clearing { Loss }
import ./things { Kind, Name }

pub type Refusal =
  | missing(Name)
  | exists(Name)
  | not_a_crowd(Name)
  | too_many(Kind)
  | outside(Name)
  | off_edge(Name)  // A gate has to lie along the field's edge.
  | overlaps(Name)
  | no_exit(crowd: Name)
  | cuts_off(gate: Name, crowd: Name)
  | blocks_lane(post: Name)
  | overcrowded(crowd: Name)
  | too_slow(Loss)

// Whether the change fits on the field, but would put people at risk.
pub fn Refusal.is_about_safety(self) -> Bool {
  @is_about_a_route() or self is :overcrowded(_) | :too_slow(_)
}

// Whether it would leave people without a way out or without help.
pub fn Refusal.is_about_a_route(self) -> Bool {
  self is :no_exit(_) | :cuts_off(_, _) | :blocks_lane(_)
}
