// Builds layouts for tests from the protocol's own commands.
import ./layout { Change, Layout }
import ./protocol
import ./safety { SafeLayout }
import ./survey { Survey }

pub fn change_of(line: Str) -> Change {
  request = protocol.parse(line) catch _ { panic("a test has a bad line") }
  :change(change) = request else panic("a test's line isn't a change")
  change
}

pub fn layout_of(lines: [Str]) -> Layout {
  var built = Layout()
  for line in lines { built.apply(change_of(line), "ann") }
  built
}

pub fn plan_of(lines: [Str]) -> SafeLayout {
  var plan = SafeLayout()
  for line in lines { _ = plan.apply(change_of(line), "ann") }
  plan
}

pub fn survey_of(lines: [Str]) -> Survey { survey.of(plan_of(lines)) }
