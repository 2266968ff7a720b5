// Who is named for narrowing a way out or a gate.
import server/scenarios { close, set_disk_fault, wait, write_bytes }
import ../main { with_server }
import ../reading { expect_lines, lines_with }
import ./plans {
  crowd_behind_a_gap, crowd_with_three_gates, crowds_sharing_a_gap, wall_with_two_gaps,
}
import ./steps { ask, listen, news_of_bo, send, set_up, sign_in }

with scenarios

test "everyone hears at once whose change narrowed an exit" {
  with_server(() => {
    set_up(wall_with_two_gaps + ["target main flow 200"])
    bos = send("bo", "place stall beer 10 8 1 2")
    anns = listen("ann")
    expect anns == """
      change 6 bo
      thing stall beer 10 8 1 2 bo
      thing gate east 19 2 1 6 ann
      flow east 132 width 2
      narrowest east 2 at 10 0 1 2 wall:ann
      thing crowd main 3 3 4 4 ann
      flow main 132 width 2 target 200 missed
      walk main 22
      narrowest main 2 at 10 0 1 2 wall:ann
      narrowed main from 4 to 2 by bo
      narrowed east from 4 to 2 by bo
      end

      """
    expect bos == anns + "ok 6"
  })
}

test "a smaller field brings its gates in, and everyone hears who narrowed the way out" {
  with_server(() => {
    set_up(crowd_with_three_gates)
    expect_lines(news_of_bo("field 35 18"), [
      "thing gate east 34 5 1 10 bo",
      "thing gate south 25 17 5 1 bo",
      "walk a 31",
      "narrowed a from 19 to 17 by bo",
    ])
  })
}

// ## Everyone's way out

test "everyone hears who halved a gap that two crowds share, though neither alone needs more" {
  with_server(() => {
    set_up(crowds_sharing_a_gap)
    preview = news_of_bo("drag place stall bar 20 7 2 8")
    expect ask("bo", "place stall bar 20 7 2 8") == "ok 8"
    for news in [preview, listen("ann")] {
      expect lines_with(news, "narrowed") == ["narrowed-all from 16 to 8 by bo"]
    }

    expect ask("bo", "cancel") == "ok"
    expect lines_with(news_of_bo("move bar 20 7 2 10"), "narrowed") == [
      "narrowed a from 8 to 6 by bo",
      "narrowed b from 8 to 6 by bo",
      "narrowed e from 8 to 6 by bo",
      "narrowed e2 from 8 to 6 by bo",
      "narrowed-all from 8 to 6 by bo",
    ]
    expect lines_with(send("ann", "show"), "narrowed") == []
    expect lines_with(news_of_bo("remove bar"), "narrowed") == []
  })
}

test "everyone's way out isn't narrowed by a change to a crowd area, or when there's only one" {
  with_server(() => {
    set_up(crowds_sharing_a_gap)
    expect lines_with(news_of_bo("move b 2 22 1 1"), "narrowed") == ["narrowed b from 8 to 1 by bo"]
    expect lines_with(news_of_bo("remove b"), "narrowed") == []
    block = news_of_bo("place stall bar 20 7 2 10")
    expect_lines(block, ["narrowed a from 8 to 6 by bo"])
    expect lines_with(block, "narrowed-all") == []
  })
}

// ## A gate's opening

test "everyone hears who halved a gate, though a gap further in is narrower still" {
  with_server(() => {
    set_up(crowd_behind_a_gap)
    block = news_of_bo("move east 39 5 1 5")
    expect block.contains("\nflow east 264 width 4\n")
    expect lines_with(block, "narrowed") == ["narrowed-gate east from 10 to 5 by bo"]
    expect lines_with(news_of_bo("move east 39 5 1 10"), "narrowed") == []
  })
}

test "a stall narrows a gate only if it touches it" {
  with_server(() => {
    set_up(crowd_behind_a_gap)
    block = news_of_bo("place stall beer 37 7 2 3")
    expect lines_with(block, "narrowed") == ["narrowed-gate east from 10 to 7 by bo"]
    for line in ["move beer 36 7", "remove beer", "place stall beer 36 7 2 3"] {
      expect lines_with(news_of_bo(line), "narrowed") == []
    }
  })
}

test "a gate is narrowed even with no crowd area, but not by being placed or removed" {
  with_server(() => {
    set_up(["field 40 20"])
    expect lines_with(news_of_bo("place gate east 39 5 1 10"), "narrowed") == []

    // Its first cell can still be reached from the north.
    expect lines_with(news_of_bo("place stall beer 37 5 2 3"), "narrowed")
      == ["narrowed-gate east from 10 to 8 by bo"]
    expect lines_with(news_of_bo("remove east"), "narrowed") == []
  })
}

test "a gate that's carried up to a stall is narrowed by whoever resized the field" {
  with_server(() => {
    set_up(crowd_with_three_gates + ["place stall beer 32 7 2 3"])
    expect lines_with(news_of_bo("field 35 20"), "narrowed-gate")
      == ["narrowed-gate east from 10 to 7 by bo"]
  })
}

test "each of those who narrow a gate at once is named, however slow the disk, even if they leave" {
  with_server(() => {
    set_up(crowd_behind_a_gap)
    sign_in("cy")
    delay = each(1s, 10s, 100s)
    set_disk_fault(:slow(delay))
    _ = write_bytes("ann", "move east 39 5 1 8\n", 100ms)
    _ = write_bytes("bo", "move east 39 5 1 6\n", 100ms)
    if each(false, true) { close("ann") }
    wait(delay * 4)

    // On the slowest disk, the store doesn't finish the second save until the disk recovers.
    set_disk_fault(:ok)
    wait(delay * 2)
    expect lines_with(listen("cy"), "narrowed")
      == ["narrowed-gate east from 10 to 8 by ann", "narrowed-gate east from 8 to 6 by bo"]
  })
}
