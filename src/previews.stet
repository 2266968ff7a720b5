// Works out what each drag would do if it were dropped.
//
// An outline can move faster than the field can be measured. So outlines are announced at once,
// and previews follow one at a time, each for wherever its outline is by then.
import cores
import shared_state
import tasks
import ./conflicts { Explanation }
import ./drags { Outline, Preview }
import ./room { Shared }
import ./safety { SafeLayout }
import ./survey { Survey }
import ./wording

// Runs in the background.
pub fn announce_all() {
  while not tasks.is_canceled() {
    if not room.news_added.wait_until(() => next_drag() is not none) { return }
    (id, outline) = next_drag() else continue
    current = shared_state.read(Shared, hall => hall.survey)
    effect = effect_of(outline, current) else return
    revision = current.layout().revision
    preview = Preview {
      outline,
      revision,
      news: wording.preview_news(id, outline, revision, effect),
    }

    shared_state.change(Shared, (hall, tx) => hall.show_preview(edit tx, id, preview))
  }
}

fn next_drag() -> (Int, Outline)? { shared_state.read(Shared, hall => hall.next_to_preview()) }

type Trial = accepted(SafeLayout) | refused(Explanation)

// Makes the drop on a copy of the plan, by the same code as a real one.
fn try_drop(outline: Outline, take plan: SafeLayout) -> Trial {
  _ = plan.apply(outline.drop(), outline.organizer) catch refusal {
    return :refused(conflicts.explain(plan.layout, outline.drop(), outline.organizer, refusal))
  }

  :accepted(plan)
}

// Returns none if the server is stopping.
fn effect_of(outline: Outline, current: Survey) -> Text? {
  match try cores.compute(() => try_drop(outline, current.plan)) {
    :accepted(plan) => wording.differences(current, survey.of(plan), outline.organizer)
    :refused(explanation) => wording.refused_line(outline.organizer, explanation)
  }
}
