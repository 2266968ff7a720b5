// What the connected organizers share: the latest survey, the drags under way, and a feed of news.
// None of it is saved.
//
// There's one feed for everyone, so all hear the same news in the same order. Each connection keeps
// its own place in it, so a slow one holds nobody up.
import shared_state { Queue, SharedState, Table, Tx, Visitor }
import tasks
import ./drags { Outline, Preview }
import ./safety
import ./survey { Survey }
import ./wording

// Older news is dropped. A client that still needed it is sent the whole plan instead.
const max_feed_size = 1 << 20

// One block can be longer than the whole feed, and mustn't push out news that nobody has had time
// to read.
fn counted_size(news: Str) -> Int { min(news.size, max_feed_size / 4) }

pub const news_added = tasks.Notify.new()

pub shared port Shared = SharedState<Room>

pub type Room {
  pub readonly survey: Frozen<Survey>,
  pub readonly feed_end: Int = 0,  // how many items there have ever been
  feed: Queue<Text> = Queue(),
  feed_size: Int = 0,  // the sum of its items' counted sizes
  drags: Table<Int, Drag> = Table(),
  drags_begun: Int = 0,
}

// Drags take turns at being previewed. `waiting_since` is a place in the feed.
data Drag {
  outline: Outline,
  waiting_since: Int,
  preview: Preview? = none,
  is_dropped: Bool = false,
}

fn Room.visit_tables(edit self, edit visitor: Visitor) {
  @feed.visit(edit visitor)
  @drags.visit(edit visitor)
}

pub fn new(take first_survey: Survey) -> SharedState<Room> {
  proved require safety.is_safe_but_for_the_limit(first_survey.plan.layout)

  shared_state.new(Room { survey: Frozen.of(first_survey) }, Room.visit_tables)
}

pub fn Room.announce(edit self, edit tx: Tx, news: Str) {
  while @feed_size + counted_size(news) > max_feed_size and @feed.pop_front() is some(oldest) {
    @feed_size -= counted_size(oldest)
  }

  @feed.push_back(news)
  @feed_size += counted_size(news)
  @feed_end += 1
  tx.wake_all(news_added)
}

// Returns all the news from this place in the feed on, or none if some of it has been dropped.
pub fn Room.news_since(self, place: Int) -> Text? {
  feed_start = @feed_end - @feed.size()
  var news = ""
  for index in place - feed_start..@feed.size() { news.add(try @feed.get(index)) }
  news
}

// Without news of how the survey differs from the last, everyone is sent the whole plan.
pub fn Room.show_survey(edit self, edit tx: Tx, latest: Frozen<Survey>, news: Text?) {
  @survey = latest
  @announce(edit tx, news else "")
  if news is none {
    @feed.retain(_ => false)
    @feed_size = 0
  }
}

// ## Drags

// Returns the new drag's id.
pub fn Room.begin_drag(edit self, edit tx: Tx, outline: Outline) -> Int {
  @drags_begun += 1
  @move_drag(edit tx, @drags_begun, outline)
  @drags_begun
}

pub fn Room.move_drag(edit self, edit tx: Tx, id: Int, outline: Outline) {
  @drags.get_or_insert(id, Drag { outline, waiting_since: @feed_end }).outline = outline
  @announce(edit tx, wording.outline_line(id, outline))
}

pub fn Room.outline(self, id: Int) -> Outline { @drags.at(id).outline }

pub fn Room.end_drag(edit self, edit tx: Tx, id: Int) {
  if not @drags.has(id) { return }
  @drags.remove(id)
  @announce(edit tx, wording.outline_gone_line(id))
}

// Returns the outline, which stays in view while its change is made. It gets no more previews,
// since they'd find the thing in its own way.
pub fn Room.drop_drag(edit self, id: Int) -> Outline {
  edit drag = @drags.at_to_edit(id)
  drag.is_dropped = true
  drag.outline
}

// Of the drags whose previews are out of date, the one that has waited longest.
pub fn Room.next_to_preview(self) -> (Int, Outline)? {
  revision = @survey.layout().revision
  stale = @drags.keys_where((_, drag) => {
    not drag.is_dropped
      and not (drag.preview is some(last)
        and last.outline == drag.outline
        and last.revision == revision)
  })

  id = try stale.min_by(id => @drags.at(id).waiting_since)
  (id, @drags.at(id).outline)
}

// A preview is dropped if its drag has ended or the plan has changed. It's still shown if the
// outline has only moved on, or a drag that never paused would never get one.
pub fn Room.show_preview(edit self, edit tx: Tx, id: Int, preview: Preview) {
  if not @drags.has(id) or preview.revision != @survey.layout().revision { return }
  @announce(edit tx, preview.news)
  @drags.put(id, Drag { ..@drags.at(id), waiting_since: @feed_end, preview })
}

// What a newcomer has to be told of the drags under way.
pub fn Room.drag_lines(self) -> Text {
  var text = ""
  for id in @drags.keys().sorted() {
    drag = @drags.at(id)
    text.add(wording.outline_line(id, drag.outline))
    if drag.preview is some(last) and last.revision == @survey.layout().revision {
      text.add(last.news)
    }
  }

  text
}
