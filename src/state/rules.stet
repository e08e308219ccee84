// A function for each of `State.rules`, which says which are proved. Each compares the state before
// a change with the state after it.
part of state

// ## Names and roles

fn may_set_names(before: State, after: State, tx: Tx) -> Bool {
  tx.role >= Role.managing_editor.rank
    or after.names.all_changes(before.names, (member_id, _, _) => member_id == tx.user_id)
}

// Older builds let two people have one name, so this is about the names that change.
fn new_names_are_free(before: State, after: State) -> Bool {
  after.names.all_changes(before.names, (member_id, was, now) => {
    name = now else return true
    was == name or not after.is_name_of_another(member_id, name)
  })
}

fn stays_within_role(before: State, after: State, tx: Tx) -> Bool {
  if tx.role >= Role.managing_editor.rank { return true }

  only_reports = after.issues.all_changes(before.issues, (_, was, now) => {
    was is some(earlier)
      and now is some(later)
      and differs_only_in_reports(earlier, later, tx.user_id)
      and tx.role >= Role.production_editor.rank
  })

  only_reports
    and after.first_pages.all_changes(before.first_pages, (_, _, _) => false)
    and after.removals.all_changes(before.removals, (_, _, _) => false)
}

// Whether all that has changed is the reports on articles that no other editor has.
fn differs_only_in_reports(before: Issue, after: Issue, editor_id: Str) -> Bool {
  after.details == before.details
    and after.released == before.released
    and after.articles.size == before.articles.size
    and every i in 0..before.articles.size {
      is_same_or_reported(before.articles[i], after.articles[i], editor_id)
    }
}

fn is_same_or_reported(before: Article, after: Article, editor_id: Str) -> Bool {
  if before.details.editor_id is some(owner) and owner != editor_id { return after == before }
  after.id == before.id and after.details == before.details
}

// ## Articles

// Issue's own claims don't stop a whole row from being replaced or removed.
fn released_articles_stay(before: State, after: State) -> Bool {
  after.issues.all_changes(before.issues, (_, was, now) => {
    earlier = was else return true
    if now is some(later) {
      issue.keeps_released(earlier, later)
    } else {
      earlier.released.is_empty()
    }
  })
}

// An article that's new to an issue is compared with itself in the issue that it came from.
fn revisions_rise(before: State, after: State) -> Bool {
  after.issues.all_changes(before.issues, (_, was, now) => {
    later = now else return true
    revisions_follow(was, later.articles)
      and after.issues.all_changes(
        before.issues,
        (_, source, _) => revisions_follow(source, arrivals(was, later)),
      )
  })
}

fn revisions_follow(was: Issue?, articles: [Article]) -> Bool {
  earlier = was else return true
  articles.all(now => {
    earlier.articles.all(it => it.id != now.id or now.revision_follows(it))
  })
}

fn arrivals(was: Issue?, now: Issue) -> List<Article> {
  claim every it in result {
    now.articles.has(it) and not (was is some(earlier) and earlier.has(it.id))
  }

  now.articles.filter(it => not (was is some(earlier) and earlier.has(it.id)))
}

// So an article that's put back has just the details, report and revision that it left with.
fn removed_articles_stay(before: State, after: State) -> Bool {
  after.removals.all_changes(before.removals, (id, was, now) => match (was, now) {
    (none, some(listed)) =>
      listed.article.id == id and before.has_article(listed) and not after.has_article(listed)
    (some(listed), none) => after.has_article(listed) or not after.issues.has(listed.issue_id)
    else => was == now
  })
}

// Whether the article is in the issue that it's listed under, just as it's listed.
fn State.has_article(self, listed: Removal) -> Bool {
  @issues.get(listed.issue_id) is some(saved) and saved.articles.has(listed.article)
}

// ## The history

fn is_recorded(before: State, after: State) -> Bool {
  after.issues.all_changes(
    before.issues,
    (id, _, _) => after.events.count_under(id) > before.events.count_under(id),
  )
}

fn history_is_honest(before: State, after: State, tx: Tx) -> Bool {
  after.events.all_old_rows(before.events, _ => false)
    and after.events.all_new_values(before.events, event => event.user_id, id => id == tx.user_id)
}

// ## Articles that join an issue

fn arrivals_are_in_one_issue(before: State, after: State) -> Bool {
  after.issues.all_changes(before.issues, (_, was, now) => {
    later = now else return true
    arrivals(was, later).all(arrived => after.issues_with(arrived.id) == 1)
  })
}

fn State.issues_with(self, article_id: Str) -> Int {
  @issues.all().values().count(it => it.has(article_id))
}

fn arrivals_are_unlisted(before: State, after: State) -> Bool {
  after.issues.all_changes(before.issues, (_, was, now) => {
    later = now else return true
    arrivals(was, later).all(arrived => not after.removals.has(arrived.id))
  })
}

// ## First pages

// A first page can change with its row, or with which issue is the lowest.
fn first_pages_only_change_by_edit(before: State, after: State) -> Bool {
  is_kept_in_table = after.first_pages.all_changes(
    before.first_pages,
    (volume, _, _) => is_same_or_edited(before, after, volume),
  )
  is_kept_by_issues = after.issues.all_changes(before.issues, (_, was, now) => {
    touched = [was?.details.volume, now?.details.volume].filter_map(volume => volume)
    was?.details == now?.details or touched.all(volume => is_same_or_edited(before, after, volume))
  })

  is_kept_in_table and is_kept_by_issues
}

// Whether a volume's first page stayed, or else its lowest issue has no release and has a new line
// in its history.
fn is_same_or_edited(before: State, after: State, volume: Int) -> Bool {
  (_, was_lowest) = before.lowest_issue(volume) else return true
  (id, lowest) = after.lowest_issue(volume) else return true
  after.saved_or_old_first_page(lowest) == before.saved_or_old_first_page(was_lowest)
    or (not lowest.has_release() and after.events.count_under(id) > before.events.count_under(id))
}
