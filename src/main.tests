// A scene runs the real main on a simulated network, disk and clock. These are about the server
// itself, and those in scenes/ are about what organizers do with it, a subject to a file.
import io
import server/scenarios { power_loss, send_sigterm, set_disk_fault, start, write_bytes }
import ./lax
import ./layout { Layout }
import ./samples { layout_of }
import ./scenes/plans { counted_crowds }
import ./scenes/steps { ask, is_reply, listen, send, set_up, sign_in }

with scenarios

const organizers = "TOKENS=ann:ann-0123456789abcdef,bo:bo-0123456789abcdef,cy:cy-0123456789abcdef"

// Starts the server, with ann and bo signed in on connections of those names.
pub fn with_server(scenario: fn()) {
  scenarios.run(main, settings: ["--listen", "127.0.0.1:8090", organizers], () => {
    for organizer in ["ann", "bo"] { sign_in(organizer) }
    scenario()
  })
}

// Starts the server on a plan that another build saved.
pub fn with_saved(saved: Layout, scenario: fn(scenarios.Checkpoint)) {
  settings: List<Str> = ["--listen", "127.0.0.1:8090", organizers]
  scenarios.run(
    () => {
      lax.save(saved)
      main()
    },
    autostart: false,
    settings: settings,
    () => {
      since = scenarios.checkpoint()
      start([])
      scenario(since)
    },
  )
}

fn expect_no_start(saved: Layout, problem: Str) {
  with_saved(saved, since => {
    expect since.exit_codes() == [1] and since.was_logged(problem)
  })
}

// ## Connections

test "a stranger can neither see the plan nor change it" {
  with_server(() => {
    (line, answer) = each(
      ("show", "error say-hello\n"),
      ("hello ann", "error bad-token\n"),
      ("hello", "error say-hello\n"),
    )
    reply = write_bytes("stranger", "{line}\nplace stall s 1 1 1 1\nshow\n", 1s)
    expect reply.bytes() == answer
    expect reply.is_closed()
    expect send("ann", "show").starts_with("plan 0\n")
  })
}

test "a mistake in a command keeps the connection, and a line that's no command closes it" {
  with_server(() => {
    expect send("ann", "place stall tacos 1 1") == "error bad-line usage"
    reply = write_bytes("ann", "EHLO\nplace stall tacos 1 1 1 1\n", 1s)
    expect reply.bytes() == "error bad-line unknown\n"
    expect reply.is_closed()
    expect send("bo", "show").starts_with("plan 0\n")
  })
}

test "a line may be 1,024 bytes long, and a longer one ends its connection and its drag" {
  with_server(() => {
    expect ask("bo", "drag place stall k 1 1 1 1") == "ok 1"
    _ = (listen("ann"), listen("bo"))
    line = "place stall x 9 9 1 1"
    if each(true, false) {
      expect ask("bo", line.pad_end(1024)) == "ok 1"
    } else {
      reply = write_bytes("bo", "{line.pad_end(1025)}\n", 1s)
      expect reply.bytes() == "bye too-long\n" and reply.is_closed()
      expect listen("ann") == "outline-gone 1\n"
    }
  })
}

// ## Starting

test "the server won't start with a name that isn't one word" {
  settings = ["--listen", "127.0.0.1:8090", "TOKENS=ann lee:0123456789abcdef"]
  scenarios.run(main, autostart: false, settings: settings.map(it => it[..]), () => {
    since = scenarios.checkpoint()
    start([])
    expect since.exit_codes() == [2]
  })
}

test "the server won't start with a saved plan that isn't safe, and says what's wrong with it" {
  (kind, problem) = each(("crowd", "cuts-off east far"), ("aid", "blocks-lane far"))
  walled =
    layout_of(["place gate east 99 0 1 6", "place {kind} far 0 0 5 5", "place fence f 50 0 1 60"])
  expect_no_start(walled, problem)
}

test "the server won't start with a saved plan that's overcrowded, whatever its limit" {
  limit = each("clear-limit none", "clear-limit 179")
  expect_no_start(layout_of(counted_crowds + ["people a 501", limit]), "overcrowded a")
}

test "with DATA_THERE=1, the server won't start an empty plan in place of a folder that's gone" {
  with_server(() => {
    set_up(["place stall k 5 5 2 2"])
    start(["DATA_THERE=1"])
    expect send("second", "hello bo-0123456789abcdef").starts_with("plan 1\n")

    send_sigterm()
    io.remove_tree("data")
    since = scenarios.checkpoint()
    start(["DATA_THERE=1"])
    expect since.exit_codes() == [2] and since.was_logged("DATA_THERE")

    start(["DATA_THERE="])
    expect send("third", "hello bo-0123456789abcdef").starts_with("plan 0\n")
  })
}

// ## Saving

test "a thing that was placed is still there after a power failure" {
  with_server(() => {
    expect ask("ann", "place stall tacos 10 20 4 3") == "ok 1"
    power_loss()
    start([])
    sign_in("cy")
    expect send("cy", "show")
      == "plan 1\nfield 100 60\nlane-width 4\nflow-rate 66\nthing stall tacos 10 20 4 3 ann\nend\nok"
  })
}

test "a change that can't be saved isn't shown to anyone" {
  with_server(() => {
    set_disk_fault(:full)
    expect send("ann", "place stall tacos 1 1 1 1") == "error not-saved"
    expect listen("bo") == ""
    set_disk_fault(:ok)
    expect ask("ann", "place stall tacos 1 1 1 1") == "ok 1"
  })
}

test "whatever fails, a confirmed change is kept, and what's shown is what's saved" {
  with_server(() => {
    set_up(["place stall tacos 1 1 1 1"])
    reply = simulate(() => ask("ann", "move tacos 5 5"))

    sign_in("cy")
    expect ask("cy", "place stall beer 9 9 1 1").starts_with("ok ")
    shown = send("cy", "show")
    expect shown.contains("tacos 5 5") or (shown.contains("tacos 1 1") and reply != "ok 2")
    if reply == "error not-saved" { expect shown.contains("tacos 1 1") }

    power_loss()
    start([])
    expect send("later", "hello cy-0123456789abcdef") == shown + " cy"
  })
}

// ## Stopping

test "a shutdown doesn't wait for those who are watching" {
  with_server(() => {
    since = scenarios.checkpoint()
    send_sigterm()
    expect since.exit_codes() == [0] and scenarios.checkpoint().at - since.at < 1000
    expect listen("ann") == "bye shutdown\n"
  })
}

test "a shutdown answers the changes that are under way, however slow the disk is" {
  with_server(() => {
    (delay, replies) = each((2s, ["ok 1", "ok 2"]), (30s, ["error maybe-saved", "error not-saved"]))
    set_disk_fault(:slow(delay))
    names = ["ann", "bo"]
    for who in names { _ = write_bytes(who, "flow-rate 50\n", 100ms) }
    sign_in("cy")
    _ = ask("cy", "drag place stall tacos 1 1 1 1")

    since = scenarios.checkpoint()
    send_sigterm()
    expect since.exit_codes() == [0]
    for i, who in names { expect listen(who).lines().filter(is_reply) == [replies[i]] }
  })
}
