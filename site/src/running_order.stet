// An issue's articles, in the order that they'll be printed.
import icons { Icon }
import extra/sortable { Sortable }
import ../../src/board { Board, Entry }
import ../../src/order
import ./article_parts { StageMeter, StandingBadge }
import ./board_dialogs { OpenDialog }
import ./dates { FirmBy }
import ./entry_menu { EntryMenu }
import ./labels { count_label, pages_label }

pub view RunningOrder(issue: Board, on.open: OpenDialog) {
  live fixed = issue.entries.filter(entry => entry.standing is :released or not issue.may_manage)

  // A dropped row stays where it was put while the move is being saved.
  live movable = with_moves(
    issue.entries[@fixed.size..],
    Server.order.move.pending.map(call => (call.args.id, call.args.before)),
  )

  <div class="orders">
    if not @fixed.is_empty() {
      <ul class="order" aria-label={if issue.may_manage { "Released" } else { "Running order" }}>
        for entry in @fixed {
          <li>
            <span class="lock">
              if entry.standing is :released { <Icon name={icons.lock}/> }
            </span>
            <EntryRow issue={issue} entry={entry} on.open={on.open(value)}/>
          </li>
        }
      </ul>
    }
    if not @movable.is_empty() {
      <Sortable
        class="order"
        label="Running order"
        items={@movable}
        id={entry => entry.id}
        name={entry => entry.details.code}
        by_handle_only={true}
        on.move={Server.order.move(issue.id, value.id, value.before)}
      >
        view row(entry) {
          <EntryRow issue={issue} entry={entry} on.open={on.open(value)}/>
        }
      </Sortable>
    }
  </div>
}

// Each move is an article's id, and that of the one that it goes before.
fn with_moves(entries: [Entry], moves: [(Text, Text?)]) -> List<Entry> {
  var moved: List<Entry> = entries
  for (id, before) in moves {
    from = moved.find_where(it => it.id == id) else continue
    entry = moved.remove(from)
    moved.insert(moved.find_where(it => it.id == before) else moved.size, entry)
  }

  moved
}

view EntryRow(issue: Board, entry: Entry, on.open: OpenDialog) {
  live details = entry.details

  <div class="entry is-{entry.standing.name}">
    <span class="pages">{pages_label(entry)}</span>
    <div class="about">
      <strong>{@details.title}</strong>
      <small class="muted">
        <span class="code">{@details.code}</span>
        " · {@details.kind.label} · {entry.editor else "No editor"}"
      </small>
      if not entry.report.note.is_blank() { <small class="note">{entry.report.note}</small> }
      if entry.standing is :estimated and entry.report.firm_by is some(day) {
        <div><FirmBy day={day} press_date={issue.details.press_date}/></div>
      }
    </div>
    <StageMeter stage={entry.report.stage}/>
    <span class="count" class.muted={not entry.report.is_firm}>{count_label(entry.report)}</span>
    <span class="where"><StandingBadge standing={entry.standing}/></span>
    <div class="buttons no-print">
      if entry.may_report {
        <button
          class="small"
          aria-label="Report on {@details.code}"
          on.click={on.open(:article(entry.id, :report))}
        >
          "Report"
        </button>
      }
      if issue.may_manage {
        <EntryMenu issue={issue} entry={entry} on.open={on.open(value)}/>
      }
    </div>
  </div>
}
