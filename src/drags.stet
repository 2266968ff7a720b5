// A thing that someone is still dragging. Others see its outline, but it takes up no ground.
import ./geometry { Rect }
import ./layout { Change, Layout, Placement }
import ./refusal { Refusal }
import ./things { Kind, Name }

// `added` is that of the thing that was picked up. It's none for one that isn't on the field yet.
pub data Outline { organizer: Name, name: Name, kind: Kind, rect: Rect, added: Int? }

// What dropping this outline would do to this revision of the plan, as it was announced.
pub data Preview { outline: Outline, revision: Int, news: Text }

// `previous` is the drag's outline so far, if it's already under way.
pub fn outline_of(
  placement: Placement,
  previous: Outline?,
  organizer: Name,
  current: Layout,
) -> Outline fails Refusal {
  match placement {
    :place(name, kind, rect) => Outline { organizer, name, kind, rect, added: none }
    :move(name, x, y, new_extent) => {
      thing = if previous is some(held) and held.name == name and held.added is some(added) {
        current.same_thing(name, added)
      } else {
        current.thing(name)
      }

      rect = thing.rect.moved(x, y, new_extent)
      Outline { organizer, name, kind: thing.kind, rect, added: thing.added }
    }
  }
}

// The change that puts the thing exactly where its outline is.
pub fn Outline.drop(self) -> Change {
  added = @added else return :put(:place(@name, @kind, @rect))
  :drop(@name, added, @rect)
}
