// The three answers, for an issue or a volume: how far numbering can go, what's blocking it, and
// what waits behind.
import icons { Icon }
import time
import ../../src/board { Board, Entry, HoldUp }
import ../../src/hold_over { HoldOver }
import ../../src/plan { Outlook }
import ./article_parts { count_label }
import ./dates { FirmBy }
import ./hold_over_preview { HoldOverSummary, hold_over_from }

pub view HoldUpPanel(issue: Board, outlook: Outlook?, on.preview_move) {
  <div class="answers">
    <Reach entries={issue.entries}/>
    if issue.hold_up is some(hold_up) {
      <Blocker blocker={hold_up.blocker} press_date={issue.details.press_date}></Blocker>
      <Waiting
        hold_up={hold_up}
        hold_over={hold_over_from(issue, outlook)}
        on.preview_move={on.preview_move()}
      />
    } else if issue.hold is some(hold) {
      <div class="answer blocker clear is-held">
        <h2>"Held up by"</h2>
        <p class="figure">
          match hold {
            :earlier_issue(name) | :overlap(name) => "{name}"
            :too_late => "Its first page"
          }
        </p>
        <p>"Every count in this issue is firm."</p>
      </div>
    } else {
      <div class="answer blocker clear is-ready">
        <h2>"Held up by"</h2>
        <p class="figure">"Nothing"</p>
        <p>
          if issue.releasable.is_empty() {
            "Every article has its final page numbers."
          } else {
            "Every count is firm."
          }
        </p>
      </div>
    }
  </div>
}

view Reach(entries: [Entry]) {
  live released = entries.count(entry => entry.standing is :released)
  live ready = entries.count(entry => entry.standing is :ready)

  <div class="answer reach is-ready">
    <h2>"Numbering can go to"</h2>
    <p class="figure">
      if entries.last_where(entry => entry.standing is :released | :ready) is some(last) {
        "Page {last.span.last}"
      } else {
        <span class="muted">"No page yet"</span>
      }
    </p>
    <p>"That covers {@released + @ready} of {entries.size.with_noun("article", "articles")}."</p>
    <p class="muted">"{@released} released, {@ready} ready to release"</p>
  </div>
}

view Blocker(blocker: Entry, press_date: time.Date?, children: view()) {
  live report = blocker.report

  <div class="answer blocker is-blocking">
    <h2>"Held up by"</h2>
    <div class="row">
      <p class="figure">{blocker.details.code}</p>
      <FirmBy day={@report.firm_by} press_date={press_date}/>
    </div>
    <p><strong>{blocker.details.title}</strong></p>
    <p class="muted">
      "{count_label(@report)} · {@report.stage.label} · {blocker.editor else "No editor"}"
    </p>
    if not @report.note.is_blank() { <p><em>{@report.note}</em></p> }
    children()
  </div>
}

view Waiting(hold_up: HoldUp, hold_over: HoldOver?, on.preview_move) {
  live unfinished = hold_up.waiting - hold_up.finished
  live freed = hold_up.if_moved.freed.size

  <div class="answer waiting is-waiting">
    <h2>"Waiting behind it"</h2>
    <p class="figure">{hold_up.finished.with_noun("finished article", "finished articles")}</p>
    if @unfinished > 0 {
      <p>
        "And {@unfinished} still in production, with {if @unfinished == 1 { "a firm count" } else { "firm counts" }}."
      </p>
    }
    if hold_up.waiting > 0 {
      <p>"Moving it to the end would free " <strong>"{@freed} of {hold_up.waiting}"</strong> "."</p>
    }
    if hold_over is some(offer) { <HoldOverSummary hold_over={offer}/> }
    if hold_up.waiting > 0 or hold_over is some(:possible(_)) {
      <PreviewButton on.click={on.preview_move()}/>
    }
  </div>
}

view PreviewButton(...button) {
  <button class="no-print" ...><Icon name={icons.arrow_down_to_line}/>"Preview the move"</button>
}

pub view VolumeHoldUpPanel(outlook: Outlook, boards: [Board], on.preview_move) {
  live hold_up = boards.first_where(it => it.id == outlook.blocker?.issue_id)?.hold_up
  live firm = outlook.waiting.sum(it => it.firm)
  live finished = outlook.waiting.sum(it => it.finished)
  live too_late = boards.first_where(it => it.hold is some(:too_late) and not it.entries.is_empty())

  <div class="answers">
    <div class="answer reach is-ready">
      <h2>"Numbering can go to"</h2>
      <p class="figure">
        if outlook.last_page is some(page) {
          "Page {page}"
        } else {
          <span class="muted">"No page yet"</span>
        }
      </p>
      <p class="muted">"By releasing issue after issue"</p>
    </div>
    if outlook.blocker is some(blocker) {
      if blocker.article is some(article) {
        <Blocker blocker={article} press_date={blocker.press_date}>
          <p>"In " <a href="/issues/{blocker.issue_id}">{blocker.issue_name}</a></p>
        </Blocker>
      } else {
        <div class="answer blocker is-blocking">
          <h2>"Held up by"</h2>
          <p class="figure"><a href="/issues/{blocker.issue_id}">{blocker.issue_name}</a></p>
          <p>"It has no articles, so it has to be filled or deleted."</p>
        </div>
      }
    } else if @too_late is some(issue) {
      <div class="answer blocker is-held">
        <h2>"Held up by"</h2>
        <p class="figure">{issue.name}</p>
        <p>"It would start after page 999,999."</p>
      </div>
    } else {
      <div class="answer blocker clear is-ready">
        <h2>"Held up by"</h2>
        <p class="figure">"Nothing"</p>
        <p>"Every count is firm."</p>
      </div>
    }
    if outlook.blocker is not none or @too_late is not none {
      <div class="answer waiting is-waiting">
        <h2>"Waiting behind it"</h2>
        <p class="figure">{@firm.with_noun("firm article", "firm articles")}</p>
        <p>"{@finished.with_noun("finished article", "finished articles")} among them."</p>
        if @hold_up is some(own) and outlook.hold_over is some(hold_over) {
          <p>
            "Moving it to its issue's end would free "
            <strong>"{own.if_moved.freed.size}"</strong> "."
          </p>
          <HoldOverSummary hold_over={hold_over}/>
          if own.waiting > 0 or hold_over is :possible(_) {
            <PreviewButton on.click={on.preview_move()}/>
          }
        }
      </div>
    }
  </div>
}
