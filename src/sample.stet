// Three made-up issues, which a managing editor can load to try the app.
import calls
import csv
import time
import server/backend { Tx, User }
import ../share/roles { Role }
import ../share/terms { Kind, Stage }
import ./article { Article, ArticleDetails, Authors, Code, Note, PageCount, Report, Title }
import ./issue { Issue }
import ./issue_details { IssueDetails, Serial }
import ./state { State }

// Released pages can't be deleted, so the sample is in a volume that most journals are past.
const volume = 1
const start_page = 165
const papers_csv: Str = embed "sample.csv"

// `number` is its issue's. Its count is firm unless there's a `doubt` about it.
data Paper {
  number: Int,
  code: Code,
  kind: Kind,
  stage: Stage,
  pages: PageCount,
  title: Title,
  authors: Authors,
  doubt: Note?,
}

Paper is csv.Csv

export mutation load(user: User, edit db: State, edit tx: Tx) {
  state.check_manages(tx)
  if not db.all_issues(user).is_empty() {
    fail calls.invalid("The sample can only be loaded while there are no issues.")
  }

  add_issue(edit db, edit tx, number: 2, days_to_press: -18, released: 4)
  add_issue(edit db, edit tx, number: 3, days_to_press: 10, released: 2)
  add_issue(edit db, edit tx, number: 4, days_to_press: 38, released: 0)
}

fn add_issue(edit db: State, edit tx: Tx, number: Serial, days_to_press: Int, released: Size) {
  papers = csv.decode<Paper>(papers_csv, ',') catch _ { panic("the sample is well formed") }
  editors = production_editors(tx)
  today = time.date(tx.now)
  first_page = start_page + papers.filter(it => it.number < number).sum(it => it.pages)
  var added = Issue(IssueDetails { volume, number, press_date: today.plus_days(days_to_press) })
  for i, paper in papers {
    editor_id = editors.get(i % max(editors.size, 1))
    if paper.number == number {
      added.append(paper.to_article("sample-{i}", editor_id, today))
    }
  }

  _ = added.release(first_page, added.releasable(first_page)[..released])
  _ = db.add_issue(edit tx, added, start_page, "loaded this sample issue")
}

fn production_editors(tx: Tx) -> List<Text> {
  tx.members.list().items
    .filter(it => it.role == Role.production_editor.rank and not it.disabled)
    .map(it => it.id)
}

fn Paper.to_article(self, id: Str, editor_id: Text?, today: time.Date) -> Article {
  is_firm = @doubt is none
  firm_by = if is_firm { none } else { today.plus_days(@pages / 2) }
  Article {
    id,
    details: ArticleDetails {
      code: @code,
      title: @title,
      authors: @authors,
      kind: @kind,
      editor_id,
    },
    report: Report { stage: @stage, pages: @pages, is_firm, firm_by, note: @doubt else "" },
  }
}
