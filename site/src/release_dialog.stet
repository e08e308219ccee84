// The preview of a release, from which the managing editor makes page numbers final.
import widgets/dialog { AlertDialog }
import widgets/toasts
import ../../share/terms
import ../../src/board { Board }
import ../../src/issue_details { Allotment }
import ../../src/releases
import ./gap_warnings { GapWarnings }
import ./preview_parts { PreviewLine }

pub view ReleaseDialog(issue: Board, on.close) {
  // The board follows other people's changes. The preview mustn't, or numbers could be released
  // that nobody has looked at.
  var shown = copy issue
  var count: Int = issue.releasable.size

  live ready = @shown.entries.filter(entry => entry.standing is :ready)
  live chosen: List<Allotment> = @shown.releasable[..@count]
  live span = terms.join(@chosen.map(line => line.span))
  live objection = Server.releases.objection(issue.id, @chosen)

  // While the release is being saved, the server would object that it has been made.
  live problem = if release.running { none } else { @objection else none }

  fn show_latest() {
    if issue.releasable.is_empty() { return on.close() }
    @shown = issue
    @count = min(@count, issue.releasable.size)
  }

  action release() {
    skip if running

    pages = @span else return
    await Server.releases.release(issue.id, @chosen) catch error {
      // There's no need for a notice too, if the dialog is already giving this reason.
      if (@objection else none) == error.message { return }
      fail error
    }

    toasts.show("Released {pages.phrase()}.", kind: :success)
    await on.close()
  }

  <AlertDialog class="roomy" aria-label="Release preview" on.close={on.close()}>
    <hgroup>
      <h2>"Release page numbers in {@shown.name}"</h2>
      <p>"This can't be undone. Once released, an article can't be moved or resized."</p>
    </hgroup>
    <form data-never-store="" on.submit={release()}>
      if @ready.size > 1 {
        <label>
          "Release up to and including"
          <select value={edit @count}>
            for i, entry in @ready {
              <option value={i + 1}>
                "{entry.details.code}, ending on page {entry.span.last}"
              </option>
            }
          </select>
        </label>
      }
      <ul class="list preview" class.outdated={@problem is not none}>
        for entry in @ready[..@count] { <PreviewLine entry={entry} span={entry.span}/> }
      </ul>
      if @problem is none { <WhatCloses issue={issue}/> }
      <GapWarnings issue={issue}/>
      if @problem is some(problem) {
        <div class="alert danger row" role="alert">
          <span class="grow">{problem}</span>
          if @shown.releasable != issue.releasable {
            <button type="button" class="small" on.click={show_latest()}>
              "Update the preview"
            </button>
          }
        </div>
      }
      <footer>
        <button type="button" on.click={on.close()}>"Cancel"</button>
        <button class="primary" disabled={@problem is not none}>
          "Release {@span?.phrase() else "nothing"}"
        </button>
      </footer>
    </form>
  </AlertDialog>
}

// This follows the board, since another issue can come in front of this one without stopping the
// release.
view WhatCloses(issue: Board) {
  live details = issue.details

  if @details.number > 1 and issue.entries.all(entry => entry.standing is not :released) {
    <p class="alert">
      if issue.closes is some(name) { "This closes {name}, so no more articles can go in it. " }
      "No issue of Vol. {@details.volume} can then be given a number below {@details.number}."
    </p>
  }
}
