// Works out which earlier move a refused change collides with.
import ./layout { Change, Layout }
import ./refusal { Refusal }
import ./safety
import ./things { Name }

// Each costs a check of the whole field, and the move that surprises someone is a recent one.
const max_suspects = 16

// A thing without which the change would have left the exits and lanes open, and who put it there.
pub data Conflict { name: Name, organizer: Name }

pub data Explanation { refusal: Refusal, conflict: Conflict? }

pub fn explain(current: Layout, change: Change, organizer: Name, refusal: Refusal) -> Explanation {
  conflict = if refusal.is_about_a_route() {
    find(current, change, organizer, refusal)
  } else {
    none
  }

  Explanation { refusal, conflict }
}

fn find(current: Layout, change: Change, organizer: Name, refusal: Refusal) -> Conflict? {
  var refused = copy current
  refused.apply(change, organizer) catch _ {
    panic("a change is only judged for safety if it fits")
  }

  // Leave out the thing that's being placed, and what there'd be nothing to protect without.
  var suspects = refused.things
    .filter((name, thing) => {
      thing.placed.revision < refused.revision and match refusal {
        :blocks_lane(post) => thing.kind.stops_vehicles and name != post
        else => thing.kind.stops_people
      }
    })
    .into_list()

  suspects.sort_by(((_, thing)) => -thing.placed.revision)
  for (name, thing) in suspects.first_items(max_suspects) {
    var trial = copy refused
    trial.apply(:remove(name), organizer) catch _ { panic("a suspect is in the layout") }
    if safety.has_routes(trial) { return Conflict { name, organizer: thing.placed.organizer } }
  }

  none
}
