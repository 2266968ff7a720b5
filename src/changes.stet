// Saves each change, measures its effect and tells everyone.
import cores
import error
import semaphore
import shared_state
import tasks
import server/rules
import ./conflicts { Explanation }
import ./layout { Change, Layout }
import ./refusal { Refusal }
import ./room { Shared }
import ./state { database }
import ./things { Name }
import ./wording

// One change is saved and announced before the next begins, so each effect has one author.
pub shared port Turn = semaphore.Semaphore

pub type Outcome = saved(revision: Int) | refused(Explanation) | not_saved | maybe_saved

// Returns once the change is on disk and in the feed. The store runs changes one after another, so
// each is judged with all that came before it, and not against what its author happened to see.
pub fn make(change: Change, organizer: Name) -> Outcome {
  semaphore.with_permit(Turn, () => {
    outcome = save(change, organizer)
    if outcome is :saved(revision) {
      // If this is canceled, the change has been saved all the same.
      _ = room.news_added.wait_until(() => shown_revision() >= revision)
    }

    outcome
  }) catch tasks.CancelReason(_) {
    :not_saved
  }
}

fn save(change: Change, organizer: Name) -> Outcome {
  // Checking a limit can take seconds, and nothing else runs during a change to the store.
  current = database.state().plan
  latest = shared_state.read(Shared, hall => hall.survey)
  rehearsal = cores.compute(() => current.rehearse(change, organizer, latest)) catch refusal {
    return :refused(report_refusal(current.layout, change, organizer, refusal))
  }

  if rehearsal is none { return :not_saved }
  revision = database.change(
    rules.no_caller(),
    (state, _) => state.plan.apply(change, organizer, rehearsal),
  ) catch e {
    match e {
      Refusal(refusal) =>
        return :refused(report_refusal(database.state().plan.layout, change, organizer, refusal))
      error.Error(failure) => {
        Log.line("can't save a change: {failure}")
        return if failure.had_no_effect() { :not_saved } else { :maybe_saved }
      }
    }
  }

  :saved(revision)
}

// Everyone hears of a change that would have been unsafe, since it may take two teams to settle.
fn report_refusal(
  current: Layout,
  change: Change,
  organizer: Name,
  refusal: Refusal,
) -> Explanation {
  explanation = cores.compute(() => conflicts.explain(current, change, organizer, refusal))
    else Explanation { refusal, conflict: none }
  if refusal.is_about_safety() {
    news = wording.refused_line(organizer, explanation)
    shared_state.change(Shared, (hall, tx) => hall.announce(edit tx, news))
  }

  explanation
}

fn shown_revision() -> Int {
  shared_state.read(Shared, hall => hall.survey.layout().revision)
}

// Runs in the background. It follows the store, and not the connections, so it announces a change
// even if its author's task was stopped, or never learned that the save had worked.
pub fn announce_all() {
  while not tasks.is_canceled() {
    before = shared_state.read(Shared, hall => hall.survey)
    revision = before.layout().revision
    watch = database.watch(state => state.plan.layout.revision != revision) catch _ {
      panic("watching a field that's in memory can't fail")
    }

    if not watch.key.wait_until(() => watch.is_due()) { return }
    saved = database.state()
    if saved.plan.layout.revision == revision { continue }

    after = Frozen.of(before.next(saved.plan))
    news = wording.change_news(before, after)
    shared_state.change(Shared, (hall, tx) => hall.show_survey(edit tx, after, news))
  }
}
