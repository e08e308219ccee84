// A whole volume: how far it can be numbered, and its issues in order.
import ../../share/terms
import ../../src/board { Board }
import ../../src/plan { IssueWaiting }
import ./dates { PressCountdown }
import ./hold_up { VolumeHoldUpPanel }
import ./labels { marked, waiting_label }
import ./layout { Shell }
import ./move_dialog { MoveDialog }
import ./page_strip { PageStrip, StripLegend }

view VolumeScreen(number: Int) at "/volumes/{number}" in Shell {
  live volume = await Server.plan.of_volume(number)
  live entries = @volume.boards.flat_map(issue => issue.entries)
  var previewed_id: Text? = none
  live previewed = @volume.boards.first_where(it => it.id == @previewed_id)

  // If its issue leaves the volume and comes back, the dialog mustn't reopen on another blocker.
  task close_preview {
    run while @previewed is none

    @previewed_id = none
  }

  <title>"Vol. {number}"</title>
  <header>
    <hgroup>
      <h1>"Vol. {number}"</h1>
      <p>
        "{@volume.boards.size.with_noun("issue", "issues")} · {@entries.size.with_noun("article", "articles")}"
      </p>
    </hgroup>
  </header>
  if @volume.outlook is some(outlook) {
    <VolumeHoldUpPanel
      outlook={outlook}
      boards={@volume.boards}
      on.preview_move={@previewed_id = outlook.blocker?.issue_id}
    />
  } else {
    <p class="alert">
      "An issue has released pages while a lower number isn't fully released. Until it is, only each board has figures."
    </p>
  }
  for at, issue in @volume.boards {
    <VolumeIssue issue={issue} waiting={@volume.outlook?.waiting.get(at)}/>
  }
  <StripLegend entries={@entries}/>
  if @previewed is some(issue) {
    <MoveDialog issue={issue} outlook={@volume.outlook} on.close={@previewed_id = none}/>
  }
}

view VolumeIssue(issue: Board, waiting: IssueWaiting?) {
  <div class="card stack volume-issue">
    <div class="row">
      <h2><a href="/issues/{issue.id}">"No. {issue.details.number}"</a></h2>
      <span class="folio">{pages_of(issue)}</span>
      <PressCountdown issue={issue}/>
      if waiting is some(behind) and behind.firm > 0 {
        <span class="waits end">{waiting_label(behind.firm, behind.finished)}</span>
      }
    </div>
    if not issue.entries.is_empty() {
      <PageStrip entries={issue.entries} is_on_hold={issue.hold is not none}/>
    }
    if issue.hold is some(hold) { <small class="muted">{hold.reason()}</small> }
  </div>
}

fn pages_of(issue: Board) -> Text {
  span = terms.join(issue.entries.map(entry => entry.span)) else return "No articles yet"
  marked(span.label(), issue.hold is not none or issue.hold_up is not none)
}
