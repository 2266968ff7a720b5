// What the connected organizers share: the latest survey, and a feed of news. None of it is saved.
//
// There's one feed for everyone, so all hear the same news in the same order. Each connection keeps
// its own place in it, so a slow one holds nobody up.
import shared_state { Queue, SharedState, Tx, Visitor }
import tasks
import ./survey { Survey }

// Older news is dropped. A client that still needed it is sent the whole plan instead.
const max_feed_size = 1 << 20

pub const news_added = tasks.Notify.new()

pub shared port Shared = SharedState<Room>

pub type Room {
  pub readonly survey: Frozen<Survey>,
  pub readonly feed_end: Int = 0,  // how many items there have ever been
  feed: Queue<Text> = Queue(),
  feed_size: Int = 0,  // in bytes
}

fn Room.visit_tables(edit self, edit visitor: Visitor) { @feed.visit(edit visitor) }

pub fn new(take first_survey: Survey) -> SharedState<Room> {
  shared_state.new(Room { survey: Frozen.of(first_survey) }, Room.visit_tables)
}

fn Room.announce(edit self, edit tx: Tx, news: Str) {
  while @feed_size + news.size > max_feed_size and @feed.pop_front() is some(oldest) {
    @feed_size -= oldest.size
  }

  @feed.push_back(news)
  @feed_size += news.size
  @feed_end += 1
  tx.wake_all(news_added)
}

// Returns all the news from this place in the feed on, or none if some of it has been dropped.
pub fn Room.news_since(self, place: Int) -> Text? {
  feed_start = @feed_end - @feed.size()
  var news = ""
  for index in place - feed_start..@feed.size() { news.add(try @feed.get(index)) }
  news
}

pub fn Room.show_survey(edit self, edit tx: Tx, latest: Frozen<Survey>, news: Str) {
  @survey = latest
  @announce(edit tx, news)
}
