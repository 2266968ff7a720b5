// What organizers put on the field.
import ./geometry { Rect }

// The name of a thing or of an organizer. It's always one word of the protocol.
pub type Name = Text where 1 <= it.size <= 32 and it.bytes.all(byte => is_name_byte(byte))

fn is_name_byte(byte: u8) -> Bool { byte is 'a'..='z' | '0'..='9' | '-' | '_' }

// `aid` is a first aid post, and `crowd` is the ground that's kept for an audience. Each of those,
// and each gate, costs a search of the whole field at every change, so there's room for fewer.
pub table Kind | max_count: Int | stops_people: Bool | stops_vehicles: Bool | symbol: u8 {
  stall        | 1000           | true               | true                 | 'S'
  fence        | 1000           | true               | true                 | '#'
  stage        | 32             | true               | true                 | 'T'
  aid          | 32             | true               | true                 | '+'
  gate         | 32             | false              | false                | 'G'
  crowd        | 32             | false              | true                 | 'c'
}

// Who made a change, and which change it was.
pub data Stamp { organizer: Name, revision: Int }

pub type Target = Int where it >= 1

pub type HeadCount = Int where 1 <= it <= 1_000_000

pub data Thing {
  kind: Kind,
  rect: Rect,
  placed: Stamp,
  min_flow: Target? = none,  // people per minute, for a crowd area
  max_walk: Target? = none,  // metres, for a crowd area
  // The revision that added it, which tells it from an earlier thing of the same name. It's 0 for
  // a thing that was saved before this was recorded.
  added: Int = 0,
  people: HeadCount? = none,  // for a crowd area
}

// A thing that's put back just as it was keeps its stamp.
pub fn Thing.put_at(self, rect: Rect, stamp: Stamp) -> Thing {
  Thing { ..self, rect, placed: if rect == @rect { @placed } else { stamp } }
}
