// The three answers, for an issue or a volume: how far numbering can go, what's blocking it, and
// what waits behind.
import icons { Icon }
import time
import ../../share/terms { Standing }
import ../../src/board { Board, Entry, HoldUp }
import ../../src/hold_over { HoldOver }
import ../../src/plan { Outlook, VolumeBlocker }
import ./dates { FirmBy }
import ./hold_over_preview { HoldOverSummary, hold_over_from }
import ./labels { count_label }

// ## For an issue

pub view HoldUpPanel(issue: Board, outlook: Outlook?, on.preview_move) {
  <div class="answers">
    <IssueReach entries={issue.entries}/>
    if issue.hold_up is some(hold_up) {
      <BlockingArticle
        blocker={hold_up.blocker}
        press_date={issue.details.press_date}
      ></BlockingArticle>
      <WaitingInIssue
        hold_up={hold_up}
        hold_over={hold_over_from(issue, outlook)}
        on.preview_move={on.preview_move()}
      />
    } else if issue.hold is some(hold) {
      <BlockerCard tone={:held} is_wide={true}>
        <p class="figure">
          match hold {
            :earlier_issue(name) | :overlap(name) => "{name}"
            :too_late => "Its first page"
          }
        </p>
        <p>"Every count in this issue is firm."</p>
      </BlockerCard>
    } else {
      <NoBlocker is_all_released={issue.releasable.is_empty()}/>
    }
  </div>
}

view IssueReach(entries: [Entry]) {
  live released = entries.count(entry => entry.standing is :released)
  live ready = entries.count(entry => entry.standing is :ready)
  live last = entries.last_where(entry => entry.standing is :released | :ready)

  <ReachCard last_page={@last?.span.last}>
    <p>"That covers {@released + @ready} of {entries.size.with_noun("article", "articles")}."</p>
    <p class="muted">"{@released} released, {@ready} ready to release"</p>
  </ReachCard>
}

view WaitingInIssue(hold_up: HoldUp, hold_over: HoldOver?, on.preview_move) {
  live unfinished = hold_up.waiting - hold_up.finished
  live freed = hold_up.if_moved.freed.size

  <WaitingCard>
    <p class="figure">{hold_up.finished.with_noun("finished article", "finished articles")}</p>
    if @unfinished > 0 {
      <p>
        "And {@unfinished} still in production, with {if @unfinished == 1 { "a firm count" } else { "firm counts" }}."
      </p>
    }
    if hold_up.waiting > 0 {
      <p>"Moving it to the end would free " <strong>"{@freed} of {hold_up.waiting}"</strong> "."</p>
    }
    <MoveOffer hold_up={hold_up} hold_over={hold_over} on.preview_move={on.preview_move()}/>
  </WaitingCard>
}

// ## For a volume

pub view VolumeHoldUpPanel(outlook: Outlook, boards: [Board], on.preview_move) {
  live hold_up = boards.first_where(it => it.id == outlook.blocker?.issue_id)?.hold_up
  live firm = outlook.waiting.sum(it => it.firm)
  live finished = outlook.waiting.sum(it => it.finished)
  live too_late = boards.first_where(it => it.hold is some(:too_late) and not it.entries.is_empty())

  <div class="answers">
    <ReachCard last_page={outlook.last_page}>
      <p class="muted">"By releasing issue after issue"</p>
    </ReachCard>
    if outlook.blocker is some(blocker) {
      <BlockerOfVolume blocker={blocker}/>
    } else if @too_late is some(issue) {
      <BlockerCard tone={:held}>
        <p class="figure">{issue.name}</p>
        <p>"It would start after page 999,999."</p>
      </BlockerCard>
    } else {
      <NoBlocker/>
    }
    if outlook.blocker is not none or @too_late is not none {
      <WaitingCard>
        <p class="figure">{@firm.with_noun("firm article", "firm articles")}</p>
        <p>"{@finished.with_noun("finished article", "finished articles")} among them."</p>
        if @hold_up is some(own) and outlook.hold_over is not none {
          <p>
            "Moving it to its issue's end would free "
            <strong>"{own.if_moved.freed.size}"</strong> "."
          </p>
          <MoveOffer
            hold_up={own}
            hold_over={outlook.hold_over}
            on.preview_move={on.preview_move()}
          />
        }
      </WaitingCard>
    }
  </div>
}

view BlockerOfVolume(blocker: VolumeBlocker) {
  if blocker.article is some(article) {
    <BlockingArticle blocker={article} press_date={blocker.press_date}>
      <p>"In " <a href="/issues/{blocker.issue_id}">{blocker.issue_name}</a></p>
    </BlockingArticle>
  } else {
    <BlockerCard tone={:blocking}>
      <p class="figure"><a href="/issues/{blocker.issue_id}">{blocker.issue_name}</a></p>
      <p>"It has no articles, so it has to be filled or deleted."</p>
    </BlockerCard>
  }
}

// ## The cards that both use

view ReachCard(last_page: Size?, children: view()) {
  <div class="answer reach is-ready">
    <h2>"Numbering can go to"</h2>
    <p class="figure">
      if last_page is some(page) { "Page {page}" } else { <span class="muted">"No page yet"</span> }
    </p>
    children()
  </div>
}

// It has the color of the standing `tone`. A wide one takes the place of the WaitingCard too.
view BlockerCard(tone: Standing, children: view(), is_wide: Bool = false) {
  <div class="answer blocker is-{tone.name}" class.clear={is_wide}>
    <h2>"Held up by"</h2>
    children()
  </div>
}

view BlockingArticle(blocker: Entry, press_date: time.Date?, children: view()) {
  live report = blocker.report

  <BlockerCard tone={:blocking}>
    <div class="row">
      <p class="figure">{blocker.details.code}</p>
      <FirmBy day={@report.firm_by} press_date={press_date}/>
    </div>
    <p><strong>{blocker.details.title}</strong></p>
    <p class="muted">
      "{count_label(@report)} · {@report.stage.label} · {blocker.editor else "No editor"}"
    </p>
    if not @report.note.is_blank() { <p><em>{@report.note}</em></p> }
    children()
  </BlockerCard>
}

view NoBlocker(is_all_released: Bool = false) {
  <BlockerCard tone={:ready} is_wide={true}>
    <p class="figure">"Nothing"</p>
    <p>
      if is_all_released {
        "Every article has its final page numbers."
      } else {
        "Every count is firm."
      }
    </p>
  </BlockerCard>
}

view WaitingCard(children: view()) {
  <div class="answer waiting is-waiting">
    <h2>"Waiting behind it"</h2>
    children()
  </div>
}

view MoveOffer(hold_up: HoldUp, hold_over: HoldOver?, on.preview_move) {
  if hold_over is some(offer) { <HoldOverSummary hold_over={offer}/> }
  if hold_up.waiting > 0 or hold_over is some(:possible(_)) {
    <button class="no-print" on.click={on.preview_move()}>
      <Icon name={icons.arrow_down_to_line}/>"Preview the move"
    </button>
  }
}
