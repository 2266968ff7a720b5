// These tests run the real main on a simulated network, disk and clock.
import tasks
import server/scenarios { power_loss, start, write_bytes }

with scenarios

const organizers = "TOKENS=ann:ann-0123456789abcdef,bo:bo-0123456789abcdef,cy:cy-0123456789abcdef"

// Starts the server, with ann and bo signed in on connections of those names.
fn with_server(scenario: fn()) {
  scenarios.run(main, settings: ["--listen", "127.0.0.1:8090", organizers], () => {
    for organizer in ["ann", "bo"] { sign_in(organizer) }
    scenario()
  })
}

fn sign_in(organizer: Str) {
  expect send(organizer, "hello {organizer}-0123456789abcdef").ends_with("ok {organizer}")
}

// Sends a line on the named connection, which stays open, and returns all that comes back.
fn send(connection: Str, line: Str) -> Text {
  write_bytes(connection, "{line}\n", 10s).bytes().utf8_lossy().trim_end()
}

test "a thing that was placed is still there after a power failure" {
  with_server(() => {
    expect send("ann", "place stall tacos 10 20 4 3") == "ok 1"
    power_loss()
    start([])
    sign_in("cy")
    expect send("cy", "show")
      == "plan 1\nfield 100 60\nlane-width 4\nflow-rate 66\nthing stall tacos 10 20 4 3 ann\nend\nok"
  })
}

test "when two organizers take the same ground at once, only one gets it" {
  with_server(() => {
    names = ["ann", "bo"]
    replies =
      simulate(only: [], () => tasks.map(names, who => send(who, "place stall {who} 5 5 2 2")))
    expect replies == ["ok 1", "error overlaps ann"] or replies == ["error overlaps bo", "ok 1"]
  })
}

test "a mistake in a command keeps the connection, and a line that's no command closes it" {
  with_server(() => {
    expect send("ann", "place stall tacos 1 1") == "error bad-line usage"
    reply = write_bytes("ann", "EHLO\nplace stall tacos 1 1 1 1\n", 1s)
    expect reply.bytes() == "error bad-line unknown\n"
    expect reply.is_closed()
    expect send("bo", "show").starts_with("plan 0\n")
  })
}

test "a stranger can neither see the plan nor change it" {
  with_server(() => {
    (line, answer) = each(
      ("show", "error say-hello\n"),
      ("hello ann", "error bad-token\n"),
      ("hello", "error say-hello\n"),
    )
    reply = write_bytes("stranger", "{line}\nplace stall s 1 1 1 1\nshow\n", 1s)
    expect reply.bytes() == answer
    expect reply.is_closed()
    expect send("ann", "show").starts_with("plan 0\n")
  })
}

test "a thing bears the name of whoever put it where it is" {
  with_server(() => {
    _ = send("ann", "place stall tacos 10 20 4 3")
    _ = send("bo", "move tacos 11 20")
    expect send("ann", "show").contains("thing stall tacos 11 20 4 3 bo\n")
  })
}

test "the server won't start with a name that isn't one word" {
  settings = ["--listen", "127.0.0.1:8090", "TOKENS=ann lee:0123456789abcdef"]
  scenarios.run(main, autostart: false, settings: settings.map(it => it[..]), () => {
    since = scenarios.checkpoint()
    start([])
    expect since.exit_codes() == [2]
  })
}

// Makes changes as ann, all of which have to be accepted.
fn lay_out(lines: [Str]) {
  for line in lines { expect last_line(send("ann", line)).starts_with("ok ") }
}

fn last_line(text: Str) -> Text { text.lines().last() else "" }

// A crowd, with a wall between it and the east exit. The wall has a gap of 2 m at each end.
fn lay_out_two_gaps() {
  lay_out([
    "field 20 10",
    "place gate east 19 2 1 6",
    "place crowd main 3 3 4 4",
    "place fence wall 10 2 1 6",
  ])
}

test "of two moves that together cut off an exit, exactly one is accepted" {
  with_server(() => {
    lay_out_two_gaps()
    lay_out(["place stall tacos 0 0 2 2", "place stall beer 0 8 2 2"])
    (anns, bos) = simulate(only: [], () => {
      tasks.all(() => send("ann", "move tacos 10 0"), () => send("bo", "move beer 10 8"))
    })

    expect [last_line(anns), last_line(bos)].sorted() == ["error cuts-off east main", "ok 7"]
    plan = send("ann", "show")
    expect plan.contains("tacos 10 0") == anns.ends_with("ok 7")
    expect plan.contains("beer 10 8") == bos.ends_with("ok 7")
  })
}
