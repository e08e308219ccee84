// An issue's articles, in the order that they'll be printed.
import ../../src/board { Board, Entry }
import ./article_parts { StageMeter, StandingBadge, count_label, pages_label }
import ./board_screen { OpenDialog }

pub view RunningOrder(issue: Board, on.open: OpenDialog) {
  <ul class="order" aria-label="Running order">
    for entry in issue.entries {
      <li><EntryRow entry={entry} on.open={on.open(value)}/></li>
    }
  </ul>
}

view EntryRow(entry: Entry, on.open: OpenDialog) {
  live details = entry.details

  <div class="entry is-{entry.standing.name}">
    <span class="pages">{pages_label(entry)}</span>
    <div class="about">
      <strong>{@details.title}</strong>
      <small class="muted">
        <span class="code">{@details.code}</span>
        " · {@details.kind.label} · {entry.editor else "No editor"}"
      </small>
      if not entry.report.note.is_blank() { <small class="note">{entry.report.note}</small> }
    </div>
    <StageMeter stage={entry.report.stage}/>
    <span class="count" class.muted={not entry.report.is_firm}>{count_label(entry.report)}</span>
    <span class="where"><StandingBadge standing={entry.standing}/></span>
    <div class="buttons no-print">
      if entry.may_report {
        <button
          class="small"
          aria-label="Report on {@details.code}"
          on.click={on.open(:report(entry.id))}
        >
          "Report"
        </button>
      }
    </div>
  </div>
}
