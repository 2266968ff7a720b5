// Head counts, and the times to clear that they give.
import server/scenarios
import ../main { with_server }
import ../reading { expect_lines, lines_with, times_and_bottlenecks_in, times_in, word }
import ./plans {
  counted_crowds, counted_crowds_times, crowd_with_one_gate, crowds_with_two_gates,
  way_out_past_a_gate,
}
import ./steps { ask, expect_refused, listen, news_of_bo, send, set_up }

with scenarios

test "a head count has to fit its area, and stays when the area moves" {
  with_server(() => {
    set_up(counted_crowds)
    for line in ["people a 501", "move a 2 0 10 9"] {
      expect ask("bo", line) == "error overcrowded a"
      expect listen("ann") == "refused bo overcrowded a\n"
    }

    expect ask("bo", "people east 5") == "error not-a-crowd east"
    expect ask("bo", "people zz 5") == "error missing zz"
    for line in ["people a 0", "clear-limit 86401"] {
      expect ask("bo", line) == "error bad-line number"
    }

    expect listen("ann") == ""

    block = news_of_bo("move a 1 0")
    expect block.contains("\nthing crowd a 1 0 10 10 bo\npeople a 500\nflow a ")
    expect lines_with(block, "clear") == []
    expect news_of_bo("people a none").contains("\nthing crowd a 1 0 10 10 bo\nflow a ")
  })
}

test "a preview warns that an area would be overcrowded, and the drop is refused" {
  with_server(() => {
    set_up(counted_crowds)
    expect news_of_bo("drag move a 2 0 10 9").ends_with("\nrefused bo overcrowded a\nend\n")
    expect ask("bo", "drop") == "error overcrowded a"
  })
}

// ## The time to clear

test "the field is timed with all its gates, and without the one that matters most" {
  with_server(() => {
    set_up(crowds_with_two_gates)
    block = news_of_bo("people a 500")
    expect lines_with(block, "people") == ["people a 500"]
    expect times_in(block) == ["clear 31 width 15 for a", "clear-without east 91 width 5 for a"]
    expect news_of_bo("people b 490").ends_with("\n{counted_crowds_times.join("\n")}\nend\n")
    expect times_and_bottlenecks_in(news_of_bo("target a flow 66")) == []
    expect times_in(news_of_bo("flow-rate 82"))
      == ["clear 49 width 15 for a b", "clear-without east 145 width 5 for a b"]
  })
}

test "the time to clear comes before `narrowed` lines, and goes with the last head count" {
  with_server(() => {
    set_up(crowds_with_two_gates + ["people a 500"])
    firsts = news_of_bo("move north 25 0 4 1").lines().map(line => word(line, 0))
    expect firsts.find_last_where(it => it == "bottleneck").map(at => at + 1)
      == firsts.find("narrowed")
    expect firsts.has("clear")

    expect news_of_bo(each("people a none", "remove a")).ends_with("\nclear none\nend\n")
    expect lines_with(send("ann", "show"), "clear") == []
  })
}

test "the slowest group may be behind a gap, and a tie goes to the one with more areas" {
  with_server(() => {
    set_up(crowds_with_two_gates + ["place fence n 20 0 1 8", "place fence s 20 12 1 8"])
    set_up(["place crowd c 26 10 8 8", "people a 200", "people b 200", "people c 99"])
    (clear, gap) = ("clear 91 width 4 for a b", "bottleneck 4 at 20 8 1 4 n:ann s:ann")
    expect times_and_bottlenecks_in(send("ann", "show"))
      == [clear, gap, "clear-without east 91 width 4 for a b", gap]
    expect times_in(news_of_bo("people c 100"))
      == [clear, "clear-without east 91 width 5 for a b c"]
    expect times_in(news_of_bo("people c 101"))
      == [clear, "clear-without east 92 width 5 for a b c"]
  })
}

test "a long area that's partly fenced in is timed as a whole, and shows longer once it's split" {
  with_server(() => {
    set_up([
      "field 60 30",
      "place gate south 10 29 40 1",
      "place stage stage 10 0 40 6",
      "place fence barrier 15 10 30 1",
      "place crowd pit 10 6 40 4",
    ])
    whole = news_of_bo("people pit 640")
    expect times_in(whole)[0] == "clear 37 width 16 for pit"

    set_up(["people pit 480", "move pit 15 6 30 4"])
    set_up(["place crowd left 10 6 5 4", "place crowd right 45 6 5 4"])
    set_up(["people left 80", "people right 80"])
    expect times_in(send("ann", "show"))[0] == "clear 55 width 8 for pit"
  })
}

test "all 32 areas can be one group" {
  set_time_limit(120s)
  with_server(() => {
    names = List.filled_by(32, i => "c{i.zero_pad(2)}")
    set_up(["field 200 40", "place gate p 10 39 10 1", "place gate q 150 39 6 1"])
    var block = ""
    for i, name in names {
      set_up(["place crowd {name} {4 + 6 * i} 5 5 10"])
      block = news_of_bo("people {name} 250")
    }

    all = names.join(" ")
    expect times_in(block)
      == ["clear 455 width 16 for {all}", "clear-without p 1213 width 6 for {all}"]
  })
}

// ## The lost gate

test "a gate that can be reached only through another is no way out when that one is lost" {
  with_server(() => {
    set_up(crowd_with_one_gate + ["place gate e2 39 15 1 5", "people a 60", "clear-limit 60"])
    expect_refused("place fence f 38 15 1 5", "too-slow e never")
    set_up(["clear-limit none"])
    news = send("bo", "place fence f 38 15 1 5")
    expect_lines(news, ["clear 6 width 10 for a"])
    expect news.contains("\nclear-without e never\nnarrowed ") and news.ends_with("\nok 8")
  })
}

test "a lost gate narrows the way past it, as a fence would" {
  with_server(() => {
    set_up(way_out_past_a_gate)
    block = news_of_bo("people a 300")
    expect_lines(block, ["clear 55 width 5 for a"])
    expect block.ends_with(
      "\nclear-without e 137 width 2 for a\nbottleneck 2 at 37 10 2 1 e:ann w:ann\nend\n"
    )
    expect_refused("clear-limit 136", "too-slow e 137")
    expect ask("bo", "clear-limit 137") == "ok 7"
  })
}
