// The table of contents, for the printer and the indexers. It has only released articles, so that a
// provisional page number can't get out this way.
import browser
import csv
import fields
import icons { Icon }
import extra/data_table
import ../../share/terms { Span }
import ../../src/board { Board }

data Line { code: Text, kind: Text, title: Text, authors: Text, first: Size, last: Size }

Line is fields.Fields

pub view Contents(issue: Board) {
  live lines = released_lines(issue)
  live left_out = issue.entries.size - @lines.size
  live columns = [
    data_table.column("title", "Article", cell_class: "wrap"),
    data_table.column("kind", "Kind", width: 150),
    data_table.column("code", "Manuscript", width: 190),
    data_table.column("first", "Pages", width: 140),
  ]
  live table =
    data_table.table(@lines, line => line.code, @columns, default_sort: "first", is_paged: false)

  <div class="stack">
    <div class="row">
      <p class="grow muted">
        "Only final page numbers are listed."
        if @left_out > 0 {
          " That leaves out {@left_out.with_noun("article", "articles")}."
        }
      </p>
      <button class="end no-print" disabled={@lines.is_empty()} on.click={download(issue)}>
        <Icon name={icons.download}/>"Download CSV"
      </button>
    </div>
    <data_table.Table
      table={@table}
      label="Table of contents"
      class="contents"
      empty="Nothing has been released yet."
    >
      view cell(line, field) {
        match field {
          "title" => <div class="two-lines">
            <strong>{line.title}</strong><small class="muted">{line.authors}</small>
          </div>
          "first" => <span class="folio">
            {Span { first: line.first, last: line.last }.label()}
          </span>
          else => "{@table.cell_text(line, field)}"
        }
      }
    </data_table.Table>
  </div>
}

fn released_lines(issue: Board) -> List<Line> {
  issue.entries.filter(entry => entry.standing is :released).map(entry => Line {
    code: entry.details.code,
    kind: entry.details.kind.label,
    title: entry.details.title,
    authors: entry.details.authors,
    first: entry.span.first,
    last: entry.span.last,
  })
}

fn download(issue: Board) {
  var sheet = csv.Writer.for_people(',', [:words, :words, :words, :words])
  sheet.write_row(["Manuscript", "Kind", "Title", "Authors", "First page", "Last page"])
  for line in released_lines(issue) {
    sheet.write_row([line.code, line.kind, line.title, line.authors, "{line.first}", "{line.last}"])
  }

  // Without the byte-order mark, Excel garbles subscripts and accents.
  text: Text = "\u{feff}{sheet.take_text()}"
  Files.download(File([text], "contents-{issue.details.volume}-{issue.details.number}.csv"))
}
