// What the organizers do in a scene. Each has a connection of their own name.
import server/scenarios { write_bytes, write_bytes_until }

pub fn is_reply(line: Str) -> Bool { line.starts_with("ok") or line.starts_with("error") }

// Sends a line on the named connection, which stays open. Returns all that comes, up to the reply.
pub fn send(connection: Str, line: Str) -> Text {
  arrived = write_bytes_until(connection, "{line}\n", 10s, so_far => {
    so_far.bytes().ends_with("\n") and so_far.bytes().utf8_lossy().lines().any(is_reply)
  })

  arrived.bytes().utf8_lossy().trim_end()
}

// Returns just the reply, which is empty if there wasn't one.
pub fn ask(connection: Str, line: Str) -> Text {
  send(connection, line).lines().first_where(is_reply) else ""
}

// Returns the news that the connection hasn't read yet.
pub fn listen(connection: Str) -> Text { write_bytes(connection, "", 1s).bytes().utf8_lossy() }

pub fn sign_in(organizer: Str) {
  expect send(organizer, "hello {organizer}-0123456789abcdef").ends_with("ok {organizer}")
}

// Ann makes these changes, all of which have to be accepted, and bo reads the news of them.
pub fn set_up(lines: [Str]) {
  for line in lines { expect ask("ann", line).starts_with("ok ") }
  _ = listen("bo")
}

// Bo sends a request, which has to be accepted. Returns what ann hears of it.
pub fn news_of_bo(line: Str) -> Text {
  expect ask("bo", line).starts_with("ok ")
  listen("ann")
}

// Bo is refused, and ann hears of it.
pub fn expect_refused(line: Str, reason: Str) {
  expect ask("bo", line) == "error {reason}"
  expect listen("ann") == "refused bo {reason}\n"
}
