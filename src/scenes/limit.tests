// The licence's limit on the time to clear.
import tasks
import server/scenarios { close, power_loss, start }
import ../main { with_saved, with_server }
import ../reading { expect_lines, lines_with, times_and_bottlenecks_in, times_in }
import ../samples { layout_of }
import ./plans { counted_crowds, counted_crowds_times, crowds_with_two_gates, way_out_past_a_gate }
import ./steps { ask, expect_refused, listen, news_of_bo, send, set_up, sign_in }

with scenarios

const settings_lines = "field 40 20\nlane-width 4\nflow-rate 66\n"

test "a limit binds every change until it's lifted, also after a restart" {
  with_server(() => {
    set_up(counted_crowds)
    expect_refused("clear-limit 179", "too-slow east 180")
    expect news_of_bo("clear-limit 180") == "change 8 bo\n{settings_lines}clear-limit 180\nend\n"

    power_loss()
    for name in ["ann", "bo"] { close(name) }
    start([])
    for name in ["ann", "bo"] { sign_in(name) }
    plan = send("ann", "show")
    expect plan.starts_with("plan 8\n{settings_lines}clear-limit 180\nthing ")
    expect lines_with(plan, "people") == ["people a 500", "people b 490"]
    expect plan.ends_with("\n{counted_crowds_times.join("\n")}\nend\nok")

    expect_refused("people b 491", "too-slow east 181")
    expect_refused("flow-rate 65", "too-slow east 183")
    expect_refused("remove north", "too-slow east never")
    expect_refused("people a 501", "overcrowded a")
    expect_refused("place fence f 20 0 1 20", "cuts-off east a")
    expect news_of_bo("clear-limit none") == "change 9 bo\n{settings_lines}clear-limit none\nend\n"
    expect times_in(news_of_bo("remove north"))
      == ["clear 90 width 10 for a b", "clear-without east never"]
  })
}

test "a field with one gate is within a limit only while it has no head counts" {
  with_server(() => {
    set_up(crowds_with_two_gates + ["remove north"])
    expect times_in(news_of_bo("people a 330"))
      == ["clear 30 width 10 for a", "clear-without east never"]
    expect_refused("clear-limit 600", "too-slow east never")
    expect times_in(news_of_bo("people a none")) == ["clear none"]
    set_up(["clear-limit 600"])
    expect_refused("people a 1", "too-slow east never")
  })
}

test "a preview that keeps the limit turns into a refusal when someone else uses up the room" {
  with_server(() => {
    set_up(counted_crowds + ["clear-limit 225"])
    times: List<Text> = ["clear 65 width 14 for a b", "clear-without east 225 width 4 for a b"]
    expect ask("ann", "drag place stall x 26 1 1 1") == "ok 1"
    expect times_in(listen("bo")) == times

    news = news_of_bo("place stall y 28 1 1 1")
    expect times_in(news.cut_text("change 9 bo").1 else "") == times
    expect news.ends_with("preview 1 9 x 26 1 1 1\nrefused ann too-slow east 300\nend\n")
    _ = listen("bo")
    expect ask("ann", "drop") == "error too-slow east 300"
    expect listen("bo") == "refused ann too-slow east 300\noutline-gone 1\n"
  })
}

test "of two changes that together break the limit, exactly one is accepted" {
  with_server(() => {
    set_up(counted_crowds + ["clear-limit 225"])
    (line, reason) =
      each(("place stall y 28 1 1 1", "too-slow east 300"), ("people b 491", "too-slow east 226"))
    (anns, bos) = simulate(only: [], () => {
      tasks.all(() => ask("ann", "place stall x 26 1 1 1"), () => ask("bo", line))
    })

    expect [anns, bos].sorted() == ["error {reason}", "ok 9"]
  })
}

test "the limit passes a long area as a whole, though its dead end alone would break it" {
  with_server(() => {
    set_up([
      "field 60 30",
      "place gate e 59 0 1 30",
      "place gate s 0 29 50 1",
      "place crowd pit 0 0 50 2",
      "place fence bar 0 2 40 1",
      "people pit 500",
      "clear-limit 60",
    ])
    expect_lines(send("bo", "show"), [
      "clear 42 width 11 for pit",
      "clear-without e 42 width 11 for pit",
    ])
    expect ask("bo", "people pit 400") == "ok 8"
    expect ask("bo", "move pit 0 0 40 2") == "error too-slow e 182"
  })
}

test "a lane needn't survive a lost gate, and its width alters no flow or time" {
  with_server(() => {
    set_up([
      "field 40 20",
      "place gate e 39 5 1 4",
      "place gate s 20 19 3 1",
      "place aid p 0 0 2 2",
      "place crowd a 2 10 5 5",
      "people a 50",
    ])
    shown = send("bo", "show")
    expect_lines(shown, ["clear-without e 16 width 3 for a"])
    expect shown.contains("\nlane p 38 ")
    expect ask("bo", "clear-limit 16") == "ok 7"
    expect ask("bo", "remove e") == "error blocks-lane p"
    expect ask("bo", "remove s") == "error too-slow e never"

    news = send("bo", "lane-width 3")
    expect news.contains("\nlane p 34 ") and news.ends_with("\nok 8")
    expect lines_with(news, "flow ") == [] and times_and_bottlenecks_in(news) == []
  })
}

// ## A saved plan that's over its limit

test "a saved plan that's over its limit opens, and takes only a change that ends that" {
  (line, reason) =
    each(("flow-rate 65", "too-slow east 183"), ("remove north", "too-slow east never"))
  with_saved(layout_of(counted_crowds + ["clear-limit 180", line]), since => {
    expect since.was_logged("over its limit of 180 s") and since.was_logged(reason)
    for name in ["ann", "bo"] { sign_in(name) }
    shown = send("ann", "show")
    expect shown.starts_with("plan 9\n") and shown.contains("\nclear-limit 180\n")
    for other in [
      "place stall x 15 0 1 1",
      "move a 2 0",
      "target a walk 50",
      "target a flow 50",
      "lane-width 5",
      "clear-limit 182",
    ] {
      expect_refused(other, reason)
    }

    expect send("ann", "show") == shown
    expect ask("bo", each("clear-limit none", "place gate west 0 0 1 20")) == "ok 10"
  })
}

test "a plan that kept its limit only by crossing the lost gate opens, and can be mended" {
  with_saved(layout_of(way_out_past_a_gate + ["people a 300", "clear-limit 100"]), since => {
    expect since.was_logged("over its limit")
    for name in ["ann", "bo"] { sign_in(name) }
    expect_lines(send("ann", "show"), [
      "plan 7",
      "clear-limit 100",
      "clear-without e 137 width 2 for a",
    ])
    for line in ["place stall x 0 18 1 1", "target a walk 50"] {
      expect_refused(line, "too-slow e 137")
    }

    (line, told) = each(
      ("move w 0 10 36 1", "clear-without e 91 width 3 for a"),
      ("clear-limit none", "clear-limit none"),
      ("clear-limit 137", "clear-limit 137"),
    )
    expect_lines(send("bo", line), [told, "ok 8"])
  })
}

test "nothing is logged of a saved plan that's just within its limit" {
  with_saved(layout_of(counted_crowds + ["clear-limit 180"]), since => {
    sign_in("ann")
    expect not since.was_logged("over its limit")
  })
}
