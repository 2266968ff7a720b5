// Placing and moving things, and drawing them on the map.
import tasks
import server/scenarios
import ../main { with_server }
import ../reading { expect_lines }
import ./plans { wall_with_two_gaps }
import ./steps { ask, listen, send, set_up }

with scenarios

test "a thing bears the name of whoever put it where it is" {
  with_server(() => {
    _ = send("ann", "place stall tacos 10 20 4 3")
    _ = send("bo", "move tacos 11 20")
    expect send("ann", "show").contains("thing stall tacos 11 20 4 3 bo\n")
  })
}

test "when two organizers take the same ground at once, only one gets it" {
  with_server(() => {
    names = ["ann", "bo"]
    replies =
      simulate(only: [], () => tasks.map(names, who => ask(who, "place stall {who} 5 5 2 2")))
    expect replies == ["ok 1", "error overlaps ann"] or replies == ["error overlaps bo", "ok 1"]
  })
}

test "of two moves that together cut off an exit, exactly one is accepted" {
  with_server(() => {
    set_up(wall_with_two_gaps + ["place stall tacos 0 0 2 2", "place stall beer 0 8 2 2"])
    (anns, bos) = simulate(only: [], () => {
      tasks.all(() => ask("ann", "move tacos 10 0"), () => ask("bo", "move beer 10 8"))
    })

    expect (anns == "ok 7" and bos == "error cuts-off east main with tacos:ann")
      or (bos == "ok 7" and anns == "error cuts-off east main with beer:bo")
    plan = send("ann", "show")
    expect plan.contains("tacos 10 0") == anns.ends_with("ok 7")
    expect plan.contains("beer 10 8") == bos.ends_with("ok 7")
  })
}

test "everyone hears whose change would have blocked a lane, but not of a mere overlap" {
  with_server(() => {
    set_up(["place gate east 99 10 1 6", "place aid post 0 0 3 3", "place fence wall 50 0 1 54"])
    expect ask("bo", "place stall beer 50 53 2 3") == "error overlaps wall"
    expect ask("bo", "place stall beer 50 54 2 3") == "error blocks-lane post with wall:ann"
    expect listen("ann") == "refused bo blocks-lane post with wall:ann\n"
  })
}

test "the map is of the latest plan" {
  with_server(() => {
    set_up(["field 3 2", "place fence f 1 0 2 1"])
    expect send("ann", "map") == "map 2\n|.##|\n|...|\nend\nok"
  })
}

test "the map draws a gate over the narrowest point that's in it" {
  with_server(() => {
    set_up(["field 6 3", "place gate e 5 0 1 2", "place crowd a 0 0 2 3"])
    expect_lines(send("bo", "show"), ["narrowest a 2 at 5 0 1 2 e:ann"])
    expect send("bo", "map") == "map 3\n|cc...G|\n|cc...G|\n|cc....|\nend\nok"
  })
}
