// A thing that someone is still dragging. Others see its outline, but it takes up no ground.
import ./geometry { Extent, Rect }
import ./layout { Change, Layout, Placement }
import ./refusal { Refusal }
import ./things { Kind, Name }

pub data Outline { organizer: Name, name: Name, kind: Kind, rect: Rect, is_new: Bool }

// What dropping this outline would do to this revision of the plan, as it was announced.
pub data Preview { outline: Outline, revision: Int, news: Text }

pub fn outline_of(placement: Placement, organizer: Name, current: Layout) -> Outline fails Refusal {
  match placement {
    :place(name, kind, rect) => Outline { organizer, name, kind, rect, is_new: true }
    :move(name, x, y, new_extent) => {
      thing = current.thing(name)
      Outline {
        organizer,
        name,
        kind: thing.kind,
        rect: thing.rect.moved(x, y, new_extent),
        is_new: false,
      }
    }
  }
}

// The change that puts the thing exactly where its outline is.
pub fn Outline.drop(self) -> Change {
  extent = Extent { width: @rect.width, height: @rect.height }
  :put(if @is_new { :place(@name, @kind, @rect) } else { :move(@name, @rect.x, @rect.y, extent) })
}
