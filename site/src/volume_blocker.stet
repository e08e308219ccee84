// What a board says about the rest of its volume. Its own figures are only about its own issue.
import ../../src/board { Board }
import ../../src/plan { IssueWaiting, Outlook, VolumeBlocker }
import ./labels { waiting_label }

// The issue that this one waits for needn't be the blocker's, so the notice gives both.
pub view VolumeNotice(issue: Board, outlook: Outlook?) {
  live later = outlook?.waiting.filter(it => it.number > issue.details.number) else []
  live is_blocking = outlook?.blocker?.issue_id == issue.id and not @later.is_empty()
  live is_blocked = outlook?.blocker is some(blocker) and blocker.number < issue.details.number

  if issue.hold is none and not @is_blocking and not @is_blocked { return }

  <p class="alert">
    <span>
      if issue.hold is some(hold) { <span class="hold">{hold.reason()}</span> " " }
      if outlook?.blocker is some(blocker) {
        if @is_blocking {
          <WhatWaits blocker={blocker} later={@later}/>
        } else if @is_blocked {
          <HeldUpBy blocker={blocker} volume={issue.details.volume}/>
        }
      }
    </span>
  </p>
}

view WhatWaits(blocker: VolumeBlocker, later: [IssueWaiting]) {
  firm = later.sum(it => it.firm)
  waiting = if firm == 0 {
    "no firm article waits"
  } else {
    waiting_label(firm, later.sum(it => it.finished))
  }

  <span class="volume-blocker">
    "{blocker.article?.details.code else "This empty issue"} holds up the volume. In later issues, {waiting}."
  </span>
}

view HeldUpBy(blocker: VolumeBlocker, volume: Int) {
  <span class="volume-blocker">
    "Vol. {volume} is held up by "
    <a href="/issues/{blocker.issue_id}">
      if blocker.article is some(article) {
        "{article.details.code}, in No. {blocker.number}"
      } else {
        "No. {blocker.number}, which is empty"
      }
    </a>
    "."
  </span>
}
