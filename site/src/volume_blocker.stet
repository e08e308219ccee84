// What a board adds about its volume's blocker. Its own figures are only about its own issue.
import ../../src/board { Board }
import ../../src/plan { Outlook }
import ./article_parts { waiting_label }

pub view VolumeBlockerNote(issue: Board, outlook: Outlook) {
  live later = outlook.waiting.filter(it => it.number > issue.details.number)
  live firm = @later.sum(it => it.firm)

  blocker = outlook.blocker else return
  code = blocker.article?.details.code

  if blocker.issue_id == issue.id and not @later.is_empty() {
    waiting = if @firm == 0 {
      "no firm article waits"
    } else {
      waiting_label(@firm, @later.sum(it => it.finished))
    }

    <p class="alert volume-blocker">
      "{code else "This empty issue"} holds up the volume. In later issues, {waiting}."
    </p>
  } else if blocker.number < issue.details.number {
    <p class="alert volume-blocker">
      <span>
        "Vol. {issue.details.volume} is held up by "
        <a href="/issues/{blocker.issue_id}">
          if code is some(name) {
            "{name}, in No. {blocker.number}"
          } else {
            "No. {blocker.number}, which is empty"
          }
        </a>
        "."
      </span>
    </p>
  }
}
