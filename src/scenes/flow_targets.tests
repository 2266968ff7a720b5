// Flow targets, which are judged with everyone leaving at once.
import server/scenarios { power_loss, start }
import ../main { with_server }
import ../reading { lines_with, verdicts_in }
import ./plans { crowd_behind_a_gap, crowds_sharing_a_gate }
import ./steps { news_of_bo, send, set_up, sign_in }

with scenarios

test "two crowds aren't each promised the same gate" {
  with_server(() => {
    set_up(crowds_sharing_a_gate + ["target a flow 600"])
    block = news_of_bo("target b flow 600")
    expect lines_with(block, " target ") == [
      "flow a 660 width 10 target 600 missed-together",
      "flow b 660 width 10 target 600 missed-together",
    ]
    expect lines_with(news_of_bo("target b flow none"), " target ")
      == ["flow a 660 width 10 target 600 met"]
  })
}

test "a crowd's need is rounded up to whole metres, at the flow rate" {
  with_server(() => {
    set_up(crowds_sharing_a_gate + ["target a flow 330", "target b flow 330"])
    expect verdicts_in(send("ann", "show")) == ["a met", "b met"]
    expect verdicts_in(news_of_bo("target b flow 331"))
      == ["a missed-together", "b missed-together"]
    expect verdicts_in(news_of_bo("flow-rate 83")) == ["a met", "b met"]
  })
}

test "a crowd that misses its target alone still competes for room, also after a restart" {
  with_server(() => {
    target = each(700, Int.max_value())
    set_up(crowds_sharing_a_gate + ["target b flow 66"])
    block = news_of_bo("target a flow {target}")
    expect verdicts_in(block) == ["a missed", "b missed-together"]
    power_loss()
    start([])
    sign_in("cy")
    expect verdicts_in(send("cy", "show")) == ["a missed", "b missed-together"]
  })
}

test "a crowd beyond the gap meets its target, until the gate is too narrow for all" {
  with_server(() => {
    set_up(crowd_behind_a_gap + ["place crowd b 2 10 10 10", "place crowd c 28 0 6 4"])
    set_up(["target a flow 198", "target b flow 198", "target c flow 396"])
    expect verdicts_in(send("ann", "show")) == ["a missed-together", "b missed-together", "c met"]
    expect verdicts_in(news_of_bo("target c flow 397")) == ["c missed-together"]
    expect verdicts_in(send("ann", "show"))
      == ["a missed-together", "b missed-together", "c missed-together"]
  })
}

test "a preview warns that a narrower gate won't do for both crowds, and the drop is accepted" {
  with_server(() => {
    set_up(crowds_sharing_a_gate + ["target a flow 330", "target b flow 330"])
    preview = news_of_bo("drag move east 39 5 1 9")
    for block in [preview, news_of_bo("drop")] {
      expect lines_with(block, " target ") == [
        "flow a 594 width 9 target 330 missed-together",
        "flow b 594 width 9 target 330 missed-together",
      ]
      expect lines_with(block, "narrowed") == [
        "narrowed a from 10 to 9 by bo",
        "narrowed b from 10 to 9 by bo",
        "narrowed east from 10 to 9 by bo",
        "narrowed-all from 10 to 9 by bo",
        "narrowed-gate east from 10 to 9 by bo",
      ]
    }
  })
}
