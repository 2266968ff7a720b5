// Picks lines and words out of what the server sent.

pub fn word(line: Str, index: Int) -> Text { line.words().get(index) else "" }

fn lines_with_any(text: Str, parts: [Str]) -> List<Text> {
  text.lines().filter(line => parts.any(part => line.contains(part))).map(line => copy line)
}

pub fn lines_with(text: Str, part: Str) -> List<Text> { lines_with_any(text, [part]) }

pub fn times_in(text: Str) -> List<Text> { lines_with_any(text, ["clear ", "clear-without "]) }

pub fn times_and_bottlenecks_in(text: Str) -> List<Text> {
  lines_with_any(text, ["clear ", "clear-without ", "bottleneck "])
}

// Each target's thing and verdict, as in "a met".
pub fn verdicts_in(text: Str) -> List<Text> {
  lines_with(text, " target ").map(line => "{word(line, 1)} {word(line, 7)}")
}

pub fn expect_lines(text: Str, lines: [Str]) {
  expect lines.filter(line => not text.lines().has(line)) == []
}
