// Releasing page numbers. The page sends back the preview that it showed, and that is released
// exactly or not at all.
import calls
import server/backend { Tx, User }
import ./issue { Issue }
import ./issue_details { Allotment }
import ./state { State }

export mutation release(
  user: User,
  edit db: State,
  edit tx: Tx,
  issue_id: Text,
  preview: List<Allotment>,
) {
  claim if succeeds {
    (old db).saved_issue(issue_id) is some(was)
      and db.saved_issue(issue_id) is some(now)
      and now.released == was.released + preview.map(line => line.span)
      and now.articles == was.articles
      and now.details == was.details
      and every i, line in preview {
        was.articles[was.released.size + i].id == line.id
          and was.articles[was.released.size + i].details.code == line.code
          and was.articles[was.released.size + i].count_revision == line.count_revision
          and now.details.volume == line.volume
          and now.details.number == line.number
      }
  }

  // The pages are those that the issue had from its place in the volume.
  claim if succeeds {
    (old db).volume_of(user, issue_id) is (volume, at)
      and db.saved_issue(issue_id)?.released.first()?.first == volume.issues[at].first_page
  }

  claim db.changed_only_issue(old db, issue_id)

  state.check_manages(tx)
  saved = after_release(db, user, issue_id, preview)
  lines = preview.map(line => "{line.code} as {line.span.phrase()}")
  db.save_issue(edit tx, issue_id, saved, "released {lines.join(", ")}")
}

// Says why this preview would now be refused, so that the page can warn before anyone presses.
export query objection(user: User, db: State, issue_id: Text, preview: List<Allotment>) -> Text? {
  _ = db.issue(user, issue_id)  // An issue that has gone is an error, and not an objection.
  _ = after_release(db, user, issue_id, preview) catch refusal { return refusal.message }
  none
}

fn after_release(db: State, user: User, id: Str, preview: [Allotment]) -> Issue {
  claim if succeeds { db.has_room_for(id, result) }
  claim if succeeds and db.saved_issue(id) is some(was) and not was.has_release() {
    result.has_release() and db.is_turn_of(was.details, result.released[0].first)
  }

  (volume, at) = db.volume_of(user, id)
  placed = volume.issues[at]
  var saved = copy placed.saved
  if preview.is_empty() { fail calls.invalid("There's nothing to release.") }
  if volume.wait_for_turn(placed) is some(hold) { fail calls.invalid(hold.reason()) }
  proof state.turn_comes_in_order(db, volume, at)
  if not saved.release(placed.first_page, preview) {
    fail calls.invalid(what_changed(saved, preview))
  }

  if db.issue_in_the_way(user, id, saved) is some(other) and other.released_span() is some(taken) {
    fail calls.invalid(
      "That would overlap {other.details.name()}, which has released {taken.phrase()}."
    )
  }

  saved
}

fn what_changed(saved: Issue, preview: [Allotment]) -> Text {
  for line in preview {
    if (line.volume, line.number) != (saved.details.volume, saved.details.number) {
      return "This issue was made {saved.details.name()} after this preview was shown."
    }

    position = saved.position_of(line.id) catch _ {
      return "An article in this preview has left the issue."
    }

    current = saved.articles[position]
    code = current.details.code
    if saved.is_released(position) { return "{code} has already been released." }
    if code != line.code {
      return "{line.code} was changed to {code} after this preview was shown."
    }

    if not current.is_firm() { return "The page count of {code} is no longer firm." }
    if current.count_revision != line.count_revision {
      return "The page count of {code} was changed after this preview was shown. It's now {current.report.pages}."
    }
  }

  "The running order or the first page was changed after this preview was shown."
}
