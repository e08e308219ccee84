// What sending a volume's blocker to the next issue would free. Anyone can look, and a managing
// editor can do it.
import calls { Seen }
import widgets/toasts
import ../../src/board { Board, Entry, Freed }
import ../../src/hold_over { HoldOver, HoldOverPreview }
import ../../src/plan { Outlook }
import ./preview_parts { FreedList, outcome }

// Returns none unless this issue has its volume's blocker.
pub fn hold_over_from(issue: Board, outlook: Outlook?) -> HoldOver? {
  if outlook?.blocker?.issue_id == issue.id { outlook?.hold_over } else { none }
}

pub fn hold_over_preview(issue: Board, outlook: Outlook?) -> HoldOverPreview? {
  if hold_over_from(issue, outlook) is some(:possible(preview)) { preview } else { none }
}

pub view HoldOverSummary(hold_over: HoldOver) {
  <p>
    match hold_over {
      :possible(preview) => {
        "Holding it over to {preview.target_name} would free "
        <strong>"{preview.freed_here.size + preview.freed_in_target.size}"</strong> "."
      }
      :no_next_issue => "It can't be held over, since this volume has no next issue."
      :only_article => "It can't be held over, since it's its issue's only article."
    }
  </p>
}

// `target_front` has the next issue's articles that the preview names.
pub view HoldOverForm(
  issue: Board,
  preview: HoldOverPreview,
  seen: Seen<HoldOverPreview?>,
  target_front: [Entry],
  on.close,
) {
  live entries: List<Entry> = issue.entries + target_front
  live next = @entries.first_where(it => it.id == preview.next_blocker_id)

  action hold_over() {
    skip if running

    done = "Held {preview.blocker.details.code} over to {preview.target_name}."
    await Server.hold_over.send(seen)
    toasts.show(done, kind: :success)
    await on.close()
  }

  <hgroup>
    <h2>
      "If "
      <span class="code">{preview.blocker.details.code}</span>
      " is held over to {preview.target_name}"
    </h2>
    <p>{outcome(preview.blocker_id, preview.freed_here + preview.freed_in_target, @next)}</p>
  </hgroup>
  <form on.submit={hold_over()}>
    <FreedIn name={issue.name} freed={preview.freed_here} entries={@entries}/>
    <FreedIn name={preview.target_name} freed={preview.freed_in_target} entries={@entries}/>
    <p class="muted">"It would go last there. Each issue is still released in its turn."</p>
    <footer>
      <button type="button" on.click={on.close()}>"Close"</button>
      if issue.may_manage { <button class="primary">"Hold it over"</button> }
    </footer>
  </form>
}

view FreedIn(name: Str, freed: [Freed], entries: [Entry]) {
  if freed.is_empty() { return }

  <div>
    <small class="muted">"In {name}"</small>
    <FreedList freed={freed} entries={entries}/>
  </div>
}
