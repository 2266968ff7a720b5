// Resizing the field, which carries the gates on its east and south edges.
import tasks
import server/scenarios { power_loss, start }
import ../main { with_server }
import ../reading { expect_lines, lines_with }
import ./plans { crowd_with_three_gates }
import ./steps { ask, expect_refused, listen, news_of_bo, send, set_up, sign_in }

with scenarios

test "a wider field takes its east gate along, and nothing else" {
  with_server(() => {
    set_up(crowd_with_three_gates)
    expect ask("bo", "field 50 20") == "ok 6"
    expect_lines(listen("ann"), ["change 6 bo", "field 50 20", "thing gate east 49 5 1 10 bo"])
    expect lines_with(send("ann", "show"), "thing ") == [
      "thing crowd a 2 5 10 6 ann",
      "thing gate east 49 5 1 10 bo",
      "thing gate north 25 0 4 1 ann",
      "thing gate south 25 19 5 1 ann",
    ]
  })
}

test "both edges' gates are carried in one change, which survives a restart and can be undone" {
  with_server(() => {
    set_up(crowd_with_three_gates)
    expect ask("bo", "field 50 30") == "ok 6"
    news = listen("ann")
    carried: List<Str> = [
      "thing gate east 49 5 1 10 bo",
      "thing gate south 25 29 5 1 bo",
      "walk a 33",
    ]
    expect lines_with(news, "change ") == ["change 6 bo"]
    expect_lines(news, carried)

    shown = send("ann", "show")
    power_loss()
    start([])
    expect send("later", "hello bo-0123456789abcdef") == shown + " bo"
    expect_lines(send("later", "show"), carried)
    expect_lines(send("later", "field 40 20"), [
      "thing gate east 39 5 1 10 bo",
      "thing gate south 25 19 5 1 bo",
      "walk a 32",
    ])
  })
}

test "a gate in the corner goes both ways, and one that only touches an edge stays" {
  with_server(() => {
    set_up([
      "field 10 10",
      "place gate corner 9 9 1 1",
      "place gate top 6 0 4 1",
      "place gate side 0 6 1 4",
    ])
    expect ask("bo", "field 14 12") == "ok 5"
    expect lines_with(send("bo", "show"), "thing ") == [
      "thing gate corner 13 11 1 1 bo",
      "thing gate side 0 6 1 4 ann",
      "thing gate top 6 0 4 1 ann",
    ]
  })
}

test "a north gate that a smaller field leaves in the corner then goes with the east edge" {
  with_server(() => {
    set_up(["field 40 20", "place gate n 29 0 1 1"])
    expect send("bo", "field 30 20")
      == "change 3 bo\nfield 30 20\nlane-width 4\nflow-rate 66\nend\nok 3"
    expect_lines(send("bo", "field 40 20"), ["thing gate n 39 0 1 1 bo", "ok 4"])
  })
}

test "walks, narrowest points and times are measured to where a gate was carried" {
  with_server(() => {
    set_up(["field 40 20", "place gate east 39 5 1 10", "place crowd a 2 5 10 6", "people a 300"])
    expect_lines(news_of_bo("field 60 20"), [
      "walk a 57",
      "narrowest a 10 at 59 5 1 10 east:bo",
      "clear 28 width 10 for a",
      "bottleneck 10 at 59 5 1 10 east:bo",
      "clear-without east never",
    ])
  })
}

test "a resize that's refused changes nothing, and nor does one to the same size" {
  with_server(() => {
    set_up(crowd_with_three_gates)
    shown = send("bo", "show")
    expect ask("bo", "field 50 12") == "error outside east"
    expect send("bo", "show") == shown
    expect send("bo", "field 40 20") == "change 6 bo\nend\nok 6"
    expect send("bo", "show") == shown.replace("plan 5\n", "plan 6\n")
  })
}

test "no gate is carried to where it would be cut off, block a lane or break the limit" {
  with_server(() => {
    // The east gate would be right behind the fence.
    (lines, reason) = each(
      ("place fence f 33 0 1 18", "cuts-off east a with f:ann"),
      (
        "place fence f 33 7 1 6\nplace aid post 15 0 2 2\nlane-width 6",
        "blocks-lane post with f:ann",
      ),
      ("place fence f 33 5 1 10\npeople a 300\nclear-limit 31", "too-slow south 46"),
    )
    set_up(crowd_with_three_gates + lines.lines())
    shown = send("ann", "show")
    expect_refused("field 35 18", reason)
    expect send("ann", "show") == shown
  })
}

test "of a resize and a stall that want the same ground at once, only one gets it" {
  with_server(() => {
    set_up(crowd_with_three_gates)
    replies = simulate(only: [], () => {
      tasks.all(() => ask("ann", "place stall beer 34 7 1 1"), () => ask("bo", "field 35 18"))
    })

    expect replies == ("ok 6", "error overlaps beer") or replies == ("error overlaps east", "ok 6")
    gates: List<Str> = if replies.1 == "ok 6" {
      ["thing gate east 34 5 1 10 bo", "thing gate south 25 17 5 1 bo"]
    } else {
      ["thing gate east 39 5 1 10 ann", "thing gate south 25 19 5 1 ann"]
    }

    expect_lines(send("ann", "show"), gates)
  })
}

test "whatever fails, a resize is saved with all its gates or not at all" {
  with_server(() => {
    set_up(crowd_with_three_gates)
    reply = simulate(() => ask("bo", "field 50 30"))
    power_loss()
    start([])
    sign_in("cy")
    shown = send("cy", "show")
    if shown.starts_with("plan 6\n") {
      expect reply != "error not-saved"
      expect_lines(shown, [
        "field 50 30",
        "thing gate east 49 5 1 10 bo",
        "thing gate south 25 29 5 1 bo",
      ])
    } else {
      expect reply != "ok 6"
      expect_lines(shown, [
        "field 40 20",
        "thing gate east 39 5 1 10 ann",
        "thing gate south 25 19 5 1 ann",
      ])
    }
  })
}
