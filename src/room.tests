import ./samples { survey_of }

fn empty_room() -> Room { Room { survey: Frozen.of(survey_of([])) } }

test "the feed drops its oldest news, and says so to a reader who needed it" {
  var hall = empty_room(), tx = Tx.for_test()
  for news in ["a", "b"] { hall.announce(edit tx, news) }
  expect hall.news_since(0) == "ab" and hall.news_since(1) == "b" and hall.news_since(2) == ""

  hall.announce(edit tx, "c".repeat(max_feed_size - 1))
  expect hall.news_since(0) is none
  expect hall.news_since(1)?.size == max_feed_size

  hall.announce(edit tx, "d".repeat(max_feed_size + 1))
  expect hall.news_since(2) is none
  expect hall.news_since(3)?.size == max_feed_size + 1
}

test "after a survey with no news, every reader needs the whole plan" {
  var hall = empty_room(), tx = Tx.for_test()
  hall.announce(edit tx, "a")
  hall.show_survey(edit tx, hall.survey, none)
  expect hall.news_since(1) is none and hall.news_since(hall.feed_end) == ""
}
