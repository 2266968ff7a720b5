import random
import ./geometry { Rect }
import ./samples { survey_of }

fn empty_room() -> Room { Room { survey: Frozen.of(survey_of([])) } }

test "the feed drops its oldest news, and says so to a reader who needed it" {
  var hall = empty_room(), tx = Tx.for_test()
  for news in ["a", "b"] { hall.announce(edit tx, news) }
  expect hall.news_since(0) == "ab" and hall.news_since(1) == "b" and hall.news_since(2) == ""

  quarter = max_feed_size / 4
  for size in [quarter - 1, quarter, quarter, quarter] { hall.announce(edit tx, "c".repeat(size)) }
  expect hall.news_since(0) is none
  expect hall.news_since(1)?.size == max_feed_size

  hall.announce(edit tx, "d".repeat(max_feed_size + 1))
  expect hall.news_since(2) is none
  expect hall.news_since(3)?.size == 3 * quarter + max_feed_size + 1
}

// A few items can be announced before a connection's task gets its turn.
test "a reader who is three items behind misses nothing, however long any item is" {
  var hall = empty_room(), tx = Tx.for_test(), rng = random.new(1), items = List<Text>()
  for i in 0..100 {
    items.push("{i}" + "x".repeat(rng.below(max_feed_size << 1) >> (4 * rng.below(4))))
    hall.announce(edit tx, items[i])
    latest = items.last_items(3)
    expect (i, hall.news_since(hall.feed_end - latest.size) == latest.join("")) == (i, true)
  }
}

test "after a survey with no news, every reader needs the whole plan" {
  var hall = empty_room(), tx = Tx.for_test()
  hall.announce(edit tx, "a")
  hall.show_survey(edit tx, hall.survey, none)
  expect hall.news_since(1) is none and hall.news_since(hall.feed_end) == ""
}

fn outline_at(x: Int) -> Outline {
  Outline {
    organizer: "ann",
    name: "s",
    kind: :stall,
    rect: Rect { x, y: 0, width: 1, height: 1 },
    added: none,
  }
}

test "a reader who keeps up hears whose drop it was, even if its news is over 1 MiB" {
  var hall = empty_room(), tx = Tx.for_test()
  id = hall.begin_drag(edit tx, outline_at(0))
  place = hall.feed_end
  change = "change 1 ann\n" + "narrowest main 1 at 0 0 1 1 s:ann\n".repeat(40_000) + "end\n"
  hall.show_survey(edit tx, hall.survey, change)
  hall.end_drag(edit tx, id)
  expect hall.news_since(place) == change + "outline-gone 1\n"
}

test "a drag that never pauses still gets previews, and doesn't starve another" {
  var hall = empty_room(), tx = Tx.for_test()
  busy = hall.begin_drag(edit tx, outline_at(0))
  other = hall.begin_drag(edit tx, outline_at(9))
  expect hall.next_to_preview() == (busy, outline_at(0))

  hall.move_drag(edit tx, busy, outline_at(1))
  place = hall.feed_end
  hall.show_preview(edit tx, busy, Preview { outline: outline_at(0), revision: 0, news: "late" })
  expect hall.news_since(place) == "late"
  expect hall.next_to_preview() == (other, outline_at(9))

  hall.show_preview(edit tx, other, Preview { outline: outline_at(9), revision: 0, news: "" })
  expect hall.next_to_preview() == (busy, outline_at(1))
}

test "a preview of an older plan, or of a drag that has ended, isn't shown" {
  var hall = empty_room(), tx = Tx.for_test()
  id = hall.begin_drag(edit tx, outline_at(0))
  if each(true, false) {
    hall.end_drag(edit tx, id)
  } else {
    hall.show_survey(edit tx, Frozen.of(survey_of(["field 9 9"])), "")
  }

  place = hall.feed_end
  hall.show_preview(edit tx, id, Preview { outline: outline_at(0), revision: 0, news: "stale" })
  expect hall.feed_end == place
}
