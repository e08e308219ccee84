// Adding articles to an issue, and reporting on them.
import calls { Edit }
import unicode
import server/backend { Tx, User }
import ./article { Article, ArticleDetails, PageCount, Report }
import ./state { State }

pub data NewArticle { details: ArticleDetails, pages: PageCount }

// An article joins the end of the running order, with an estimated count.
export mutation add(
  user: User,
  edit db: State,
  edit tx: Tx,
  issue_id: Text,
  added: NewArticle,
) -> Text {
  var saved = db.issue_to_manage(tx, issue_id)
  id = tx.new_id()
  check_code_is_free(db, user, id, added.details.code)
  check_editor(tx, added.details.editor_id)
  saved.append(Article { id, details: added.details, report: Report { pages: added.pages } })
  db.save_issue(
    edit tx,
    issue_id,
    saved,
    "added {added.details.code}, at about {added.pages.with_noun("page", "pages")}",
  )
  id
}

export mutation report(
  edit db: State,
  edit tx: Tx,
  issue_id: Text,
  id: Text,
  change: Edit<Report>,
) -> Report {
  var (saved, position) = db.article_to_report_on(tx, issue_id, id)
  was = copy saved.articles[position].report
  var reported = change.over(was)
  if reported.is_firm { reported.firm_by = none }
  if reported == was { return was }

  saved.report(position, reported)
  code = copy saved.articles[position].details.code
  db.save_issue(edit tx, issue_id, saved, "reported on {code}: {differences(was, reported)}")
  reported
}

fn differences(was: Report, now: Report) -> Text {
  var parts = List<Text>()
  if now.stage != was.stage { parts.push("{was.stage.label} → {now.stage.label}") }
  if now.pages != was.pages {
    parts.push("{was.pages} → {now.pages.with_noun("page", "pages")}")
  }

  if now.is_firm != was.is_firm {
    parts.push(if now.is_firm { "count is firm" } else { "count is no longer firm" })
  }

  if now.firm_by != was.firm_by and not now.is_firm {
    parts.push(if now.firm_by is some(day) { "expected firm by {day}" } else { "date removed" })
  }

  if now.note != was.note {
    parts.push(if now.note.is_blank() { "note removed" } else { "“{now.note}”" })
  }

  parts.join(", ")
}

// A manuscript that was entered twice would be printed twice.
fn check_code_is_free(db: State, user: User, id: Str, code: Str) {
  wanted = unicode.name_key(code)
  for (_, other) in db.all_issues(user) {
    if other.articles.any(it => it.id != id and unicode.name_key(it.details.code) == wanted) {
      fail calls.invalid("{code} is already in {other.details.name()}.")
    }
  }
}

fn check_editor(tx: Tx, editor_id: Text?) {
  id = editor_id else return
  if tx.members.get(id) is some(member) and state.may_be_assigned(member) { return }
  fail calls.invalid("That person isn't an editor any more. Choose someone else.")
}
