// What the previews of a release and of the two moves have in common.
import ../../share/terms { Span }
import ../../src/board { Entry, Freed }
import ./labels { count_label, marked }

// An article in a preview, with the pages that it would get.
pub view PreviewLine(entry: Entry, span: Span, is_on_hold: Bool = false) {
  <li>
    <div>
      {entry.details.title}
      <small>
        <span class="code">{entry.details.code}</span>
        " · {entry.report.stage.label} · {count_label(entry.report)}"
      </small>
    </div>
    <strong class="folio">{marked(span.label(), is_on_hold)}</strong>
  </li>
}

// `entries` has the articles that are `freed`.
pub view FreedList(freed: [Freed], entries: [Entry], is_on_hold: Bool = false) {
  <ul class="list preview">
    for line in freed {
      entry = entries.first_where(it => it.id == line.id) else continue
      <PreviewLine entry={entry} span={line.span} is_on_hold={is_on_hold}/>
    }
  </ul>
}

// Says what moving the blocker would free, and which article would block `next`, if any would.
pub fn outcome(blocker_id: Str, freed: [Freed], next: Entry?, is_on_hold: Bool = false) -> Text {
  count = freed.size.with_noun("article", "articles")
  gain = match freed.last() {
    some(_) if is_on_hold => "That frees {count}, which would still be on hold."
    some(last) => "That frees {count}, and numbering can go to page {last.span.last}."
    none => "That frees nothing yet."
  }

  blocking = next else return gain
  again = if blocking.id == blocker_id { " again" } else { "" }
  "{gain} The next to block would be {blocking.details.code}{again}."
}
