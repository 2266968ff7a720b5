// These tests run the real main on a simulated network, disk and clock.
import tasks
import server/scenarios { power_loss, start, write_bytes }

with scenarios

fn with_server(scenario: fn()) {
  scenarios.run(main, settings: ["--listen", "127.0.0.1:8090"], scenario)
}

// Sends a line on the named connection, which stays open, and returns all that comes back.
fn send(connection: Str, line: Str) -> Text {
  write_bytes(connection, "{line}\n", 10s).bytes().utf8_lossy().trim_end()
}

test "a thing that was placed is still there after a power failure" {
  with_server(() => {
    expect send("ann", "place stall tacos 10 20 4 3") == "ok 1"
    power_loss()
    start([])
    expect send("bo", "show") == "plan 1\nfield 100 60\nthing stall tacos 10 20 4 3\nend\nok"
  })
}

test "when two organizers take the same ground at once, only one gets it" {
  with_server(() => {
    names = ["ann", "bo"]
    replies =
      simulate(only: [], () => tasks.map(names, who => send(who, "place stall {who} 5 5 2 2")))
    expect replies == ["ok 1", "error overlaps ann"] or replies == ["error overlaps bo", "ok 1"]
  })
}

test "a mistake in a command keeps the connection, and a line that's no command closes it" {
  with_server(() => {
    expect send("ann", "place stall tacos 1 1") == "error bad-line usage"
    reply = write_bytes("ann", "EHLO\nplace stall tacos 1 1 1 1\n", 1s)
    expect reply.bytes() == "error bad-line unknown\n"
    expect reply.is_closed()
    expect send("bo", "show").starts_with("plan 0\n")
  })
}
