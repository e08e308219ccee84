// Reporting an article's stage and page count.
import calls { Edit }
import server/backend { Tx }
import ./article { Report }
import ./state { State }

export mutation save(
  edit db: State,
  edit tx: Tx,
  issue_id: Text,
  id: Text,
  change: Edit<Report>,
) -> Report {
  claim if succeeds {
    (old db).saved_issue(issue_id) is some(earlier)
      and db.saved_issue(issue_id) is some(later)
      and earlier.find(id) is some(at)
      and later.differs_only_at(earlier, at)
      and later.articles[at] == earlier.articles[at].with_report(result)
  }

  claim db.changed_only_issue(old db, issue_id)

  var (saved, position) = db.article_to_report_on(tx, issue_id, id)
  was = copy saved.articles[position].report
  var reported = change.over(was)
  if reported.is_firm { reported.firm_by = none }
  if reported == was { return was }

  saved.report(position, reported)
  code = copy saved.articles[position].details.code
  db.save_issue(edit tx, issue_id, saved, "reported on {code}: {differences(was, reported)}")
  reported
}

fn differences(was: Report, now: Report) -> Text {
  var parts = List<Text>()
  if now.stage != was.stage { parts.push("{was.stage.label} → {now.stage.label}") }
  if now.pages != was.pages {
    parts.push("{was.pages} → {now.pages.with_noun("page", "pages")}")
  }

  if now.is_firm != was.is_firm {
    parts.push(if now.is_firm { "count is firm" } else { "count is no longer firm" })
  }

  if now.firm_by != was.firm_by and not now.is_firm {
    parts.push(if now.firm_by is some(day) { "expected firm by {day}" } else { "date removed" })
  }

  if now.note != was.note {
    parts.push(if now.note.is_blank() { "note removed" } else { "“{now.note}”" })
  }

  parts.join(", ")
}
