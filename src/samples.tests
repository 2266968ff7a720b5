// Builds layouts for tests from the protocol's own commands.
import ./layout { Change, Layout }
import ./protocol

pub fn change_of(line: Str) -> Change {
  request = protocol.parse(line) catch _ { panic("a test has a bad line") }
  :change(change) = request else panic("a test's line isn't a change")
  change
}

pub fn layout_of(lines: [Str]) -> Layout {
  var built = Layout()
  for line in lines { built.apply(change_of(line), "ann") }
  built
}
