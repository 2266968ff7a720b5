// A thing that someone is still dragging. Others see its outline, but it takes up no ground.
import ./geometry { Rect }
import ./layout { Change, Layout, Placement }
import ./refusal { Refusal }
import ./things { Kind, Name }

// `added` is that of the thing that was picked up. It's none for one that isn't on the field yet.
pub data Outline { organizer: Name, name: Name, kind: Kind, rect: Rect, added: Int? }

// What dropping this outline would do to this revision of the plan, as it was announced.
pub data Preview { outline: Outline, revision: Int, news: Text }

// `previous` is the drag's outline so far, if it's already under way.
pub fn outline_of(
  placement: Placement,
  previous: Outline?,
  organizer: Name,
  current: Layout,
) -> Outline fails Refusal {
  // Moving an outline on never swaps what's held for another thing, whatever has become of the
  // plan. A new thing isn't on the field, so it can't go missing or be resized by anyone else.
  claim if previous is some(held) and placement is :move(name, x, y, extent) and name == held.name {
    (if succeeds { result.name == name and result.added == held.added })
      and if held.added is none {
        succeeds
          and result.kind == held.kind
          and result.rect.x == x
          and result.rect.y == y
          and result.rect.width == (extent?.width else held.rect.width)
          and result.rect.height == (extent?.height else held.rect.height)
      }
  }

  match placement {
    :place(name, kind, rect) => Outline { organizer, name, kind, rect, added: none }
    :move(name, x, y, new_extent) => {
      thing = if previous is some(held) and held.name == name {
        added = held.added else return Outline { ..held, rect: held.rect.moved(x, y, new_extent) }
        current.same_thing(name, added)
      } else {
        current.thing(name)
      }

      rect = thing.rect.moved(x, y, new_extent)
      Outline { organizer, name, kind: thing.kind, rect, added: thing.added }
    }
  }
}

// The change that puts the thing exactly where its outline is.
pub fn Outline.drop(self) -> Change {
  added = @added else return :put(:place(@name, @kind, @rect))
  :drop(@name, added, @rect)
}
