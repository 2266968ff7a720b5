// One signed-in connection: what it has heard so far, what it's dragging, and what it's answered.
import shared_state
import tasks
import server/listener { Connection, EndReason }
import ./changes
import ./drags
import ./layout { Change, Placement }
import ./picture
import ./protocol { Request }
import ./room { Shared }
import ./survey { Survey }
import ./things { Name }
import ./wording

pub type Session { organizer: Name, place_in_feed: Int, drag: Drag? = none }

// However the drag ends, even with its connection, its outline goes.
unique type Drag { id: Int } cleanup end_drag(id)

fn end_drag(id: Int) {
  shared_state.change(Shared, (hall, tx) => hall.end_drag(edit tx, id))
}

pub fn Session.new(organizer: Name) -> Session {
  Session { organizer, place_in_feed: shared_state.read(Shared, hall => hall.feed_end) }
}

pub fn Session.has_news(self) -> Bool {
  place = @place_in_feed
  shared_state.read(Shared, hall => hall.feed_end > place)
}

// Returns what the client hasn't heard yet, or the whole plan if it has fallen too far behind.
pub fn Session.news(edit self) -> Text { @take_news() else whole_plan() }

pub fn Session.news_and_plan(edit self) -> Text {
  news = @take_news() else ""
  news + whole_plan()  // Nothing here waits, so the plan is the one that the news led up to.
}

fn Session.take_news(edit self) -> Text? {
  place = @place_in_feed
  (news, feed_end) = shared_state.read(Shared, hall => (hall.news_since(place), hall.feed_end))
  @place_in_feed = feed_end
  news
}

fn latest_survey() -> Frozen<Survey> { shared_state.read(Shared, hall => hall.survey) }

fn whole_plan() -> Text {
  (latest, drag_lines) = shared_state.read(Shared, hall => (hall.survey, hall.drag_lines()))
  wording.whole_plan(latest) + drag_lines
}

// Returns the news that hasn't been sent yet, including any that the request caused, and then the
// reply.
pub fn Session.answer(edit self, edit connection: Connection, request: Request) -> Text {
  reply = match request {
    :show => return "{@news_and_plan()}ok\n"
    :map => return "{@news()}{picture.draw(latest_survey())}ok\n"
    :change(change) => {
      organizer = @organizer
      @send_news_during(edit connection, () => make_change(change, organizer))
    }
    :drag(placement) => @drag_to(placement)
    :drop => @drop(edit connection)
    :cancel => {
      @drag = none
      "ok"
    }
  }

  "{@news()}{reply}\n"
}

shared port Work = Progress { finish, is_finished }

type Progress { is_done: Bool = false }

fn Progress.is_finished(self) -> Bool { @is_done }

fn Progress.finish(edit self) {
  @is_done = true
  room.news_added.wake_all()
}

// A change may wait for seconds, behind others or for the disk. Neither task here may cancel the
// other: that would cut a send short, or give up a change's turn before it has been announced.
fn Session.send_news_during(
  edit self,
  edit connection: Connection,
  work: concurrent fn() -> Text,
) -> Text {
  with Work = Progress {} {
    (lost, reply) = tasks.all(
      () => @send_news_until_finished(edit connection),
      () => {
        text = work()
        Work.finish()
        text
      },
    )

    if lost is some(reason) { fail reason }
    reply
  }
}

// Returns why the connection was lost, if it was.
fn Session.send_news_until_finished(edit self, edit connection: Connection) -> EndReason? {
  while room.news_added.wait_until(() => Work.is_finished() or @has_news())
      and not Work.is_finished() {
    @send_news_now(edit connection) catch reason { return reason }
  }

  none
}

fn Session.send_news_now(edit self, edit connection: Connection) {
  connection.send(@news())
  connection.flush()

  // A read tells the listener that this output is whole, so a shutdown won't reset the connection.
  // Unlike `mark_idle`, it still has the shutdown wait for the change.
  _ = connection.read_exact(0)
}

fn make_change(change: Change, organizer: Name) -> Text {
  match changes.make(change, organizer) {
    :saved(revision) => "ok {revision}"
    :refused(explanation) => "error {wording.explanation_words(explanation)}"
    :not_saved => "error not-saved"
    :maybe_saved => "error maybe-saved"
  }
}

fn Session.drag_to(edit self, placement: Placement) -> Text {
  latest = latest_survey()
  previous = (@drag?.id).map(id => shared_state.read(Shared, hall => hall.outline(id)))
  outline = drags.outline_of(placement, previous, @organizer, latest.layout()) catch refusal {
    return "error {wording.refusal_words(refusal)}"
  }

  if @drag?.id is some(id) {
    shared_state.change(Shared, (hall, tx) => hall.move_drag(edit tx, id, outline))
    return "ok {id}"
  }

  id = shared_state.change(Shared, (hall, tx) => hall.begin_drag(edit tx, outline))
  @drag = Drag { id }
  "ok {id}"
}

// The drag ends whether or not its change is accepted.
fn Session.drop(edit self, edit connection: Connection) -> Text {
  id = @drag?.id else return "error not-dragging"
  outline = shared_state.change(Shared, (hall, _) => hall.drop_drag(id))
  reply = @send_news_during(edit connection, () => {
    text = make_change(outline.drop(), outline.organizer)
    end_drag(id)  // Others shouldn't have to wait for this client to read its news.
    text
  })

  @drag = none
  reply
}
