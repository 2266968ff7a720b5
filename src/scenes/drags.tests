// Outlines, previews and drops.
import tasks
import server/scenarios { close, set_disk_fault, wait, write_bytes }
import ../main { with_server }
import ../reading { expect_lines, lines_with }
import ./plans { crowd_with_one_gate, crowd_with_three_gates, wall_with_two_gaps }
import ./steps { ask, expect_refused, listen, news_of_bo, send, set_up, sign_in }

with scenarios

test "others see a drag as an outline, and nothing moves until it's dropped" {
  with_server(() => {
    set_up(["place stall tacos 1 1 4 3"])
    for x in [5, 6] { expect ask("ann", "drag move tacos {x} 1") == "ok 1" }
    expect lines_with(listen("bo"), "outline")
      == ["outline 1 ann stall tacos 5 1 4 3", "outline 1 ann stall tacos 6 1 4 3"]

    greeting = send("cy", "hello cy-0123456789abcdef")
    expect greeting.contains(
      "thing stall tacos 1 1 4 3 ann\nend\noutline 1 ann stall tacos 6 1 4 3\n"
    )

    expect ask("ann", "drop") == "ok 2"
    expect listen("bo") == "change 2 ann\nthing stall tacos 6 1 4 3 ann\nend\noutline-gone 1\n"
    expect ask("ann", "drop") == "error not-dragging"
  })
}

test "an outline goes when its drag is canceled or its connection is lost" {
  with_server(() => {
    expect ask("ann", "drag place fence f 0 0 9 1") == "ok 1"
    if each(true, false) { expect ask("ann", "cancel") == "ok" } else { close("ann") }
    expect lines_with(listen("bo"), "outline")
      == ["outline 1 ann fence f 0 0 9 1", "outline-gone 1"]
    expect send("bo", "show") == "plan 0\nfield 100 60\nlane-width 4\nflow-rate 66\nend\nok"
  })
}

test "an outline reserves no ground, and a drop is judged by what's there by then" {
  with_server(() => {
    expect ask("ann", "drag move tacos 5 5") == "error missing tacos"
    expect ask("ann", "drag place stall tacos 5 5 2 2") == "ok 1"
    expect ask("bo", "place stall beer 6 6 2 2") == "ok 1"
    expect ask("ann", "drop") == "error overlaps beer"
    expect lines_with(listen("bo"), "outline") == ["outline-gone 1"]
  })
}

test "`drag move` takes its thing's own size, may pick up another, and goes on after a mistake" {
  with_server(() => {
    set_up(["place stall k 5 5 2 2", "place fence f 20 5 4 1"])
    for (line, outline) in [
      ("drag move k 10 10 3 3", "outline 1 bo stall k 10 10 3 3"),
      ("drag move k 11 10", "outline 1 bo stall k 11 10 2 2"),
      ("drag move f 30 30", "outline 1 bo fence f 30 30 4 1"),
    ] {
      expect_lines(send("bo", line), [outline, "ok 1"])
    }

    expect ask("bo", "drag move zz 1 1") == "error missing zz"
    expect_lines(send("bo", "drop"), ["thing fence f 30 30 4 1 bo", "ok 3"])
    expect_lines(send("bo", "show"), ["thing stall k 5 5 2 2 ann"])
  })
}

test "a new thing's outline can be moved on, and keeps its size unless one is given" {
  with_server(() => {
    set_up(["field 40 20"])
    expect ask("bo", "drag place stall beer 10 0 2 2") == "ok 1"
    expect_lines(send("bo", "drag move beer 20 0"), ["outline 1 bo stall beer 20 0 2 2", "ok 1"])
    for rect in ["20 0 3 3", "25 0"] { expect ask("bo", "drag move beer {rect}") == "ok 1" }
    expect_lines(send("bo", "drop"), ["thing stall beer 25 0 3 3 bo", "ok 2"])
  })
}

test "a preview shows what a drop would do, and the drop then does just that" {
  with_server(() => {
    set_up(wall_with_two_gaps)
    _ = ask("ann", "drag place stall tacos 10 0 1 1")
    effect = listen("bo")
        .strip_prefix("outline 1 ann stall tacos 10 0 1 1\npreview 1 4 tacos 10 0 1 1\n")
      else ""
    expect effect.contains("narrowed main from 4 to 3 by ann\n")
    expect send("bo", "show").contains("flow main 264 width 4\n")

    expect ask("ann", "drop") == "ok 5"
    expect listen("bo") == "change 5 ann\n{effect}outline-gone 1\n"
  })
}

test "a harmless preview turns into a warning when someone else's move is accepted" {
  with_server(() => {
    set_up(wall_with_two_gaps)
    _ = ask("ann", "drag place stall tacos 10 0 1 2")
    expect not listen("ann").contains("refused")

    expect ask("bo", "place stall beer 10 8 1 2") == "ok 5"
    warning = "preview 1 5 tacos 10 0 1 2\nrefused ann cuts-off east main with beer:bo\nend\n"
    expect listen("ann").ends_with(warning)
    expect send("cy", "hello cy-0123456789abcdef").ends_with("{warning}ok cy")
    expect ask("ann", "drop") == "error cuts-off east main with beer:bo"
  })
}

test "a drop is announced under its author's name, even if they leave while it's being saved" {
  with_server(() => {
    sign_in("cy")
    _ = ask("ann", "drag place stall tacos 1 1 1 1")
    set_disk_fault(:slow(10s))
    _ = write_bytes("ann", "drop\n", 100ms)
    close("ann")

    // The server finds out as it sends her these.
    for x in 5..9 { _ = ask("bo", "drag place stall beer {x} 5 1 1") }
    _ = write_bytes("bo", "drop\n", 100ms)
    _ = listen("cy")
    wait(30s)
    expect listen("cy")
      == "change 1 ann\nthing stall tacos 1 1 1 1 ann\nend\noutline-gone 1\n"
        + "change 2 bo\nthing stall beer 8 5 1 1 bo\nend\noutline-gone 2\n"
  })
}

test "of two drops that together block a lane, exactly one is accepted" {
  with_server(() => {
    set_up([
      "field 30 12",
      "place gate east 29 4 1 4",
      "place aid post 0 0 2 2",
      "place fence wall 15 4 1 4",
    ])
    _ = ask("ann", "drag place stall tacos 15 0 1 1")
    _ = ask("bo", "drag place stall beer 15 11 1 1")
    (anns, bos) =
      simulate(only: [], () => tasks.all(() => ask("ann", "drop"), () => ask("bo", "drop")))
    expect (anns == "ok 5" and bos == "error blocks-lane post with tacos:ann")
      or (bos == "ok 5" and anns == "error blocks-lane post with beer:bo")
  })
}

test "putting a thing back where it was takes no blame for it, but resizing it does" {
  with_server(() => {
    set_up(crowd_with_one_gate + ["place fence w 20 2 1 18"])
    for x in [21, 20] { expect ask("bo", "drag move w {x} 2") == "ok 1" }
    _ = listen("ann")
    expect ask("bo", "drop") == "ok 5"
    expect listen("ann") == "change 5 bo\nend\noutline-gone 1\n"
    expect send("bo", each("move w 20 2", "move w 20 2 1 18")) == "change 6 bo\nend\nok 6"
    expect_lines(send("ann", "show"), ["narrowest a 2 at 20 0 1 2 w:ann"])
    expect_refused("place stall x 20 0 1 2", "cuts-off e a with w:ann")
    expect_lines(news_of_bo("move w 20 2 1 17"), ["thing fence w 20 2 1 17 bo"])
  })
}

// ## When someone else changes what's being dragged

test "a drag goes on if someone else only moves its thing" {
  with_server(() => {
    set_up(["place stall k 5 5 2 2"])
    expect ask("bo", "drag move k 10 10") == "ok 1"
    set_up(["move k 20 20 5 5"])
    expect ask("bo", "drop") == "ok 3"
    expect send("ann", "show").contains("thing stall k 10 10 2 2 bo\n")
  })
}

test "a drag goes on when its gate is carried, and its outline stays where it was" {
  with_server(() => {
    set_up(crowd_with_three_gates)
    expect ask("ann", "drag move east 39 2") == "ok 1"
    _ = listen("ann")
    expect ask("bo", "field 50 20") == "ok 6"
    expect listen("ann").ends_with("preview 1 6 east 39 2 1 10\nrefused ann off-edge east\nend\n")
    expect ask("ann", "drag move east 49 2") == "ok 1"
    expect_lines(send("ann", "drop"), ["ok 7", "thing gate east 49 2 1 10 ann"])
  })
}

test "a drag never passes to a newer thing that has the same name" {
  with_server(() => {
    set_up(["place stall k 5 5 2 2"])
    expect ask("bo", "drag move k 10 10") == "ok 1"
    kind = each("aid", "stall")
    set_up(["place gate g 0 0 9 1", "remove k"])
    expect ask("ann", "place {kind} k 20 20 5 5") == "ok 4"
    expect listen("bo").ends_with("preview 1 4 k 10 10 2 2\nrefused bo missing k\nend\n")

    if each(true, false) { expect ask("bo", "drag move k 11 11") == "error missing k" }
    expect ask("bo", "drop") == "error missing k"
    expect send("bo", "show").contains("thing {kind} k 20 20 5 5 ann\n")

    // The newer thing can be dragged like any other.
    expect ask("bo", "drag move k 10 10") == "ok 2"
    expect ask("bo", "drop") == "ok 5"
    expect send("bo", "show").contains("thing {kind} k 10 10 5 5 bo\n")
  })
}

test "a drop that races with its thing's replacement leaves the newer thing alone" {
  with_server(() => {
    sign_in("cy")
    set_up(["place gate g 0 0 9 1", "place stall k 5 5 2 2"])
    expect ask("bo", "drag move k 10 10") == "ok 1"
    (removal, placing, drop) = simulate(only: [], () => {
      tasks.all(
        () => ask("ann", "remove k"),
        () => ask("cy", "place aid k 20 20 5 5"),
        () => ask("bo", "drop"),
      )
    })

    expect drop == if removal == "ok 3" { "error missing k" } else { "ok 3" }
    lines = lines_with(send("ann", "show"), " k ")
    if placing == "error exists k" {
      expect lines.is_empty()
    } else {
      expect lines.first() == "thing aid k 20 20 5 5 cy"
    }
  })
}

test "a new thing's drag never picks up someone else's that has taken its name" {
  with_server(() => {
    set_up(["field 40 20"])
    expect ask("ann", "drag place stall tea 10 0 2 2") == "ok 1"
    expect ask("bo", "place fence tea 0 10 5 1") == "ok 2"
    _ = listen("bo")
    expect ask("ann", "drag move tea 20 0") == "ok 1"
    expect listen("bo")
      == "outline 1 ann stall tea 20 0 2 2\npreview 1 2 tea 20 0 2 2\nrefused ann exists tea\nend\n"
    expect ask("ann", "drop") == "error exists tea"
    expect lines_with(send("ann", "show"), "thing ") == ["thing fence tea 0 10 5 1 bo"]
  })
}
