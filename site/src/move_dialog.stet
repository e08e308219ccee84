// What moving the blocker to the end would free. Anyone can look, and a managing editor can do it.
// If it blocks the volume too, the preview of holding it over is beside this one.
import calls { Seen }
import widgets/dialog { Dialog }
import widgets/toasts
import ../../src/board { Board, HoldUp, MovePreview }
import ../../src/order
import ../../src/plan { Outlook }
import ./article_parts { find_entry }
import ./hold_over_preview { HoldOverForm, hold_over_preview }
import ./page_strip { PageStrip }
import ./preview_parts { FreedList, outcome }

pub view MoveDialog(issue: Board, outlook: Outlook?, on.close) {
  live hold_over = hold_over_preview(issue, outlook)
  live is_paired = @hold_over is not none

  // Someone else's change can take a form away, and another can bring it back for a new blocker.
  // A form's own decision would start afresh then, and its first press would move that blocker.
  live moving = calls.deciding_on(issue.hold_up?.if_moved)
  live holding_over = calls.deciding_on(@hold_over)

  <Dialog
    class={if @is_paired { "roomy paired" } else { "roomy" }}
    aria-label="Move preview"
    on.close={on.close()}
  >
    // Don't remove this hidden button. After a change, `deciding_on` stops the next press of each
    // button that the dialog has had, going by its label, but lets a new one through. So without
    // this, a "Hold it over" that appeared in the open dialog would act on its first press, even
    // though the blocker was no longer the one that the dialog was opened for.
    if issue.may_manage and not @is_paired { <button hidden>"Hold it over"</button> }
    if issue.hold_up is some(hold_up) {
      <div class="choices">
        <div class="choice to-end">
          <MoveToEndForm
            issue={issue}
            hold_up={hold_up}
            seen={@moving.seen}
            has_close={not @is_paired}
            on.close={on.close()}
          />
        </div>
        if @hold_over is some(preview) {
          <div class="choice held-over">
            <HoldOverForm
              issue={issue}
              preview={preview}
              seen={@holding_over.seen}
              target_front={outlook?.target_front else []}
              on.close={on.close()}
            />
          </div>
        }
      </div>
    } else {
      <h2>"Every count is firm now, so nothing needs to move."</h2>
      <footer><button on.click={on.close()}>"Close"</button></footer>
    }
  </Dialog>
}

view MoveToEndForm(
  issue: Board,
  hold_up: HoldUp,
  seen: Seen<MovePreview?>,
  has_close: Bool,
  on.close,
) {
  live preview = hold_up.if_moved
  live next = find_entry(issue, @preview.next_blocker_id else "")
  live imagined = Server.board.if_blocker_moved(issue.id)

  action move() {
    skip if running

    code = copy hold_up.blocker.details.code
    await Server.order.move_blocker_to_end(issue.id, seen)
    toasts.show("Moved {code} to the end.", kind: :success)
    await on.close()
  }

  <hgroup>
    <h2>"If " <span class="code">{hold_up.blocker.details.code}</span> " goes to the end"</h2>
    <p>
      {outcome(@preview.blocker_id, @preview.freed, @next, is_on_hold: issue.hold is not none)}
      if @next is none { " {issue.hold?.reason() else "Nothing else is in the way."}" }
    </p>
  </hgroup>
  <form on.submit={move()}>
    <div class="comparison">
      <small class="muted">"Now"</small>
      <PageStrip entries={issue.entries} is_small={true}/>
      <small class="muted">"After"</small>
      <PageStrip entries={@imagined else []} is_small={true}/>
    </div>
    if not @preview.freed.is_empty() {
      <FreedList
        freed={@preview.freed}
        entries={issue.entries}
        is_on_hold={issue.hold is not none}
      />
    }
    <footer>
      if has_close {
        <button type="button" on.click={on.close()}>"Close"</button>
      }
      if issue.may_manage { <button class="primary">"Move it to the end"</button> }
    </footer>
  </form>
}
