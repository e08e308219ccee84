// Three made-up issues, which a managing editor can load to try the app.
import calls
import csv
import time
import server/backend { Tx, User }
import ../share/roles { Role }
import ../share/terms { Kind, Stage }
import ./article { Article, ArticleDetails, Authors, Code, Note, PageCount, Report, Title }
import ./issue { Issue, IssueDetails }
import ./state { State }

// Released pages can't be deleted, so the sample is in a volume that most journals are past.
const volume = 1
const papers_csv: Str = embed "sample.csv"

// `number` is its issue's. Its count is firm unless there's a `doubt` about it.
data Paper {
  number: Int,
  code: Code,
  kind: Kind,
  stage: Stage,
  pages: PageCount,
  title: Title,
  authors: Authors,
  doubt: Note?,
}

Paper is csv.Csv

data Plan { number: Int, days_to_press: Int, released: Size }

const plans = [
  Plan { number: 2, days_to_press: -18, released: 4 },
  Plan { number: 3, days_to_press: 10, released: 2 },
  Plan { number: 4, days_to_press: 38, released: 0 },
]

export mutation load(user: User, edit db: State, edit tx: Tx) {
  state.check_manages(tx)
  if not db.all_issues(user).is_empty() {
    fail calls.invalid("The sample can only be loaded while there are no issues.")
  }

  papers = csv.decode<Paper>(papers_csv, ',') catch _ { panic("the sample is well formed") }
  editors = production_editors(tx)
  today = time.date(tx.now)
  var first_page = 165
  for plan in plans {
    press_date = today.plus_days(plan.days_to_press)
    var added = Issue(IssueDetails { volume, number: plan.number, first_page, press_date })
    for i, paper in papers {
      if paper.number != plan.number { continue }
      added.append(paper.to_article(tx.new_id(), editors.get(i % max(editors.size, 1)), today))
      first_page += paper.pages
    }

    _ = added.release(added.releasable()[..plan.released])
    _ = db.add_issue(edit tx, added, "loaded this sample issue")
  }
}

fn production_editors(tx: Tx) -> List<Text> {
  tx.members.list().items
    .filter(it => it.role == Role.production_editor.rank and not it.disabled)
    .map(it => it.id)
}

fn Paper.to_article(self, id: Str, editor_id: Text?, today: time.Date) -> Article {
  is_firm = @doubt is none
  firm_by = if is_firm { none } else { today.plus_days(@pages / 2) }
  Article {
    id,
    details: ArticleDetails {
      code: @code,
      title: @title,
      authors: @authors,
      kind: @kind,
      editor_id,
    },
    report: Report { stage: @stage, pages: @pages, is_firm, firm_by, note: @doubt else "" },
  }
}
