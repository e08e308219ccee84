// Changing an issue's running order.
import calls { Seen }
import server/backend { Tx, User }
import ./board { MovePreview }
import ./issue
import ./state { State }

// Puts an article just before another, or else last. Naming the neighbor, and not a position, keeps
// the meaning if the order has changed since the page was drawn.
export mutation move(edit db: State, edit tx: Tx, issue_id: Text, id: Text, before: Text?) {
  claim if succeeds {
    (old db).saved_issue(issue_id) is some(was)
      and db.saved_issue(issue_id) is some(now)
      and now.details == was.details
      and now.released == was.released
      and was.find(id) is some(origin)
      and any at in 0..now.articles.size {
        now.articles[at] == was.articles[origin]
          and issue.without(now.articles, at) == issue.without(was.articles, origin)
          and (before == id or now.articles.get(at + 1)?.id == before)
      }
  }

  claim db.changed_only_issue(old db, issue_id)

  var saved = db.issue_to_manage(tx, issue_id)
  from = saved.position_of(id)
  gap = if before is some(neighbor) { saved.position_of(neighbor) } else { saved.articles.size }
  to = if gap > from { gap - 1 } else { gap }
  if to == from { return }

  saved.move(from, to)
  code = copy saved.articles[to].details.code
  db.save_issue(edit tx, issue_id, saved, "moved {code} from place {from + 1} to {to + 1}")
}

// `seen` is optional for the same reason as in `hold_over.send`, whose dialog this shares.
export mutation move_blocker_to_end(
  user: User,
  edit db: State,
  edit tx: Tx,
  issue_id: Text,
  seen: Seen<MovePreview?>,
) {
  claim if succeeds {
    (old db).saved_issue(issue_id) is some(was)
      and (old db).volume_of(user, issue_id) is (shown, place)
      and seen.value is some(sent)
      and board.previews_move(shown.issues[place], sent)
      and was.blocker() is some(at)
      and db.saved_issue(issue_id)?.articles == issue.without(was.articles, at) + [was.articles[at]]
  }

  claim db.changed_only_issue(old db, issue_id)
  claim db.changed_only_articles(old db, issue_id)
  claim db.saved_issue(issue_id) == (old db).saved_issue(issue_id)
    or db.has_more_history_than(old db, issue_id)

  var saved = db.issue_to_manage(tx, issue_id)
  (volume, place) = db.volume_of(user, issue_id)
  preview = board.move_preview(volume.issues[place])
    else fail calls.invalid("Every count is firm now, so nothing needs to move.")
  seen.check_unchanged(preview, message: board.preview_has_changed)
  if saved.articles.last()?.id == preview.blocker_id { return }

  code = copy saved.articles[saved.position_of(preview.blocker_id)].details.code
  freed = preview.freed.size.with_noun("article", "articles")
  saved.move_blocker_to_end()
  db.save_issue(edit tx, issue_id, saved, "moved {code} to the end, which freed {freed}")
}
