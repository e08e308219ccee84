// Adding, editing and removing an issue's articles, and putting them back.
import calls { Edit, Seen }
import unicode
import server/backend { Tx, User }
import ./account
import ./article { Article, ArticleDetails, Code, PageCount, Report }
import ./issue
import ./state { Removal, State }

pub data NewArticle { details: ArticleDetails, pages: PageCount }

// An article joins the end of the running order, with an estimated count.
export mutation add(
  user: User,
  edit db: State,
  edit tx: Tx,
  issue_id: Text,
  added: NewArticle,
) -> Text {
  claim if succeeds {
    (old db).saved_issue(issue_id) is some(was)
      and Code.of(unicode.trim(added.details.code)) is some(code)
      and is_plain(code)
      and db.saved_issue(issue_id)?.articles
        == was.articles + [
          Article {
            id: result,
            details: ArticleDetails { ..added.details, code },
            report: Report { pages: added.pages },
          },
        ]
  }

  claim db.changed_only_issue(old db, issue_id)
  claim db.changed_only_articles(old db, issue_id)

  var saved = db.issue_to_manage(tx, issue_id)
  db.check_is_open(user, saved.details)
  id = tx.new_id()
  details = ArticleDetails { ..added.details, code: plain_code(added.details.code) }
  check_code_is_free(db, user, id, details.code)
  check_editor(tx, details.editor_id)
  saved.append(Article { id, details, report: Report { pages: added.pages } })
  db.save_issue(
    edit tx,
    issue_id,
    saved,
    "added {details.code}, at about {added.pages.with_noun("page", "pages")}",
  )
  id
}

export mutation update(
  user: User,
  edit db: State,
  edit tx: Tx,
  issue_id: Text,
  id: Text,
  change: Edit<ArticleDetails>,
) -> ArticleDetails {
  claim if succeeds {
    (old db).saved_issue(issue_id) is some(earlier)
      and db.saved_issue(issue_id) is some(later)
      and earlier.find(id) is some(at)
      and later.differs_only_at(earlier, at)
      and later.articles[at] == Article { ..earlier.articles[at], details: result }
      and (result.code == earlier.articles[at].details.code or is_plain(result.code))
  }

  claim db.changed_only_issue(old db, issue_id)

  var saved = db.issue_to_manage(tx, issue_id)
  position = saved.position_of(id)
  was = copy saved.articles[position].details
  var details = change.over(was)
  if details.code != was.code { details.code = plain_code(details.code) }
  if details == was { return was }

  saved.describe_article(position, details)
  check_code_is_free(db, user, id, details.code)
  if details.editor_id != was.editor_id { check_editor(tx, details.editor_id) }
  summary = edit_summary(db, was, details, saved.is_released(position))
  db.save_issue(edit tx, issue_id, saved, summary)
  details
}

fn edit_summary(db: State, was: ArticleDetails, now: ArticleDetails, is_released: Bool) -> Text {
  var summary = "edited {was.code}"
  if now.code != was.code { summary += " (now {now.code})" }

  // A released article may have been cited, so what it used to be called is kept.
  if is_released {
    if now.title != was.title { summary += ", title “{was.title}” → “{now.title}”" }
    if now.authors != was.authors { summary += ", authors “{was.authors}” → “{now.authors}”" }
  }

  if now.editor_id == was.editor_id { return summary }
  match now.editor_id {
    some(id) => "{summary}, and gave it to {account.name_of(db, id)}"
    none => "{summary}, and left it with no editor"
  }
}

// What someone was looking at when they decided that an article should leave its issue.
pub data ShownArticle { details: ArticleDetails, report: Report }

pub fn as_shown(leaving: Article) -> ShownArticle {
  ShownArticle { details: leaving.details, report: leaving.report }
}

// For a manuscript that has been withdrawn. It joins its issue's list of removed articles. The
// article's own row asks for this, so `seen` always has an article, as `transfer`'s needn't.
export mutation remove(
  edit db: State,
  edit tx: Tx,
  issue_id: Text,
  id: Text,
  seen: Seen<ShownArticle>,
) {
  claim if succeeds {
    (old db).saved_issue(issue_id) is some(was)
      and was.find(id) is some(at)
      and db.saved_issue(issue_id)?.articles == issue.without(was.articles, at)
  }

  claim if succeeds {
    (old db).saved_issue(issue_id) is some(was)
      and was.find(id) is some(at)
      and db.saved_removal(id) is some(listed)
      and listed.issue_id == issue_id
      and listed.article == was.articles[at]
      and listed.follower_id == was.articles.get(at + 1)?.id
  }

  claim if succeeds { is_as_shown(old db, issue_id, id, seen.value) }
  claim db.changed_only_issue(old db, issue_id) and db.changed_only_removal(old db, id)
  claim db.changed_only_articles(old db, issue_id)

  var saved = db.issue_to_manage(tx, issue_id)
  position = saved.position_of(id)
  removed = saved.remove(position)
  seen.check_unchanged(as_shown(removed))
  follower_id = saved.articles.get(position)?.id
  db.list_removal(Removal { issue_id, article: removed, follower_id, stamp: tx.new_id() })
  db.save_issue(
    edit tx,
    issue_id,
    saved,
    "removed {removed.details.code}, “{removed.details.title}”",
  )
}

// Its editor isn't checked, since an article stays with one who has left until it's reassigned.
export mutation put_back(user: User, edit db: State, edit tx: Tx, issue_id: Text, id: Text) {
  // It leaves the list, and is just before its follower or else last. The others keep their order.
  claim if succeeds {
    (old db).saved_removal(id) is some(listed)
      and listed.issue_id == issue_id
      and db.saved_removal(id) is none
      and (old db).saved_issue(issue_id) is some(was)
      and db.saved_issue(issue_id)?.articles == was.order_with(listed.article, listed.follower_id)
  }

  claim db.changed_only_issue(old db, issue_id) and db.changed_only_removal(old db, id)
  claim db.changed_only_articles(old db, issue_id)

  var saved = db.issue_to_manage(tx, issue_id)
  removal = db.removal_to_manage(tx, issue_id, id)
  code = removal.article.details.code
  db.check_is_open(user, saved.details)
  check_code_is_free(db, user, id, code)
  position = saved.put_back(removal.article, removal.follower_id)
  db.unlist_removal(id)
  db.save_issue(edit tx, issue_id, saved, "put {code} back, at place {position + 1}")
}

// Moves an article to the end of another issue. `target_name` is what that was called when it was
// chosen, which a page from an older build doesn't send.
//
// `seen` is optional because the dialog stays open while its article is out of the issue, and
// decides on none meanwhile. If it only decided while there was an article, it would forget what
// had been shown, and would move one that came back changed.
export mutation transfer(
  user: User,
  edit db: State,
  edit tx: Tx,
  issue_id: Text,
  id: Text,
  seen: Seen<ShownArticle?>,
  target_id: Text,
  target_name: Text? = none,
) {
  // It leaves the one and joins the other, just as it was. No other article or issue changes.
  claim if succeeds { is_transferred(old db, db, id, issue_id, target_id) }
  claim if succeeds {
    seen.value is some(sent) and is_as_shown(old db, issue_id, id, sent)
  }

  claim db.changed_only_articles(old db, issue_id) and db.changed_only_articles(old db, target_id)
  claim if succeeds and target_name is not none {
    (old db).saved_issue(target_id)?.details.name() == target_name
  }

  name = db.issue_to_manage(tx, target_id).details.name()
  if target_name is some(chosen) and chosen != name {
    fail calls.invalid("{chosen} has become {name}, so nothing was moved.")
      .with_code("target_renumbered")
  }

  if seen.value is none { fail calls.invalid("There's nothing to move.") }
  moved = move_between(user, edit db, edit tx, issue_id, id, target_id)

  // A refusal saves nothing. This one is last, since pressing again can't get past the others.
  seen.check_unchanged(as_shown(moved))
}

// Returns the article that was moved. It's for the caller to check that it's as it was shown.
pub fn move_between(
  user: User,
  edit db: State,
  edit tx: Tx,
  issue_id: Str,
  id: Str,
  target_id: Str,
) -> Article {
  claim if succeeds {
    db.has_more_history_than(old db, issue_id) and db.has_more_history_than(old db, target_id)
  }

  var source = db.issue_to_manage(tx, issue_id), target = db.issue_to_manage(tx, target_id)
  if target_id == issue_id { fail calls.invalid("It's in that issue already.") }

  db.check_is_open(user, target.details)
  moved = source.remove(source.position_of(id))
  target.append(moved)
  summary = "moved {moved.details.code} from {source.details.name()} to {target.details.name()}"
  db.save_issue(edit tx, issue_id, source, summary)
  db.save_issue(edit tx, target_id, target, summary)
  moved
}

pub spec fn is_as_shown(db: State, issue_id: Str, id: Str, shown: ShownArticle) -> Bool {
  db.saved_issue(issue_id) is some(saved)
    and saved.find(id) is some(at)
    and saved.articles[at].details == shown.details
    and saved.articles[at].report == shown.report
}

pub spec fn is_transferred(
  before: State,
  after: State,
  id: Str,
  source_id: Str,
  target_id: Str,
) -> Bool {
  source = before.saved_issue(source_id) else return false
  target = before.saved_issue(target_id) else return false
  position = source.find(id) else return false
  after.saved_issue(source_id)?.articles == issue.without(source.articles, position)
    and after.saved_issue(target_id)?.articles == target.articles + [source.articles[position]]
    and every other: Text {
      other == source_id
        or other == target_id
        or after.saved_issue(other) == before.saved_issue(other)
    }
}

// Returns a new or changed ID as it's saved. Other characters could make two IDs look the same.
fn plain_code(typed: Str) -> Code {
  if Code.of(unicode.trim(typed)) is some(code) and is_plain(code) { return code }
  fail calls.invalid(
    "A manuscript ID can only have A to Z, a to z, 0 to 9, hyphens (-), full stops, slashes and underscores."
  )
}

fn is_plain(code: Str) -> Bool {
  code.bytes.all(c => c is 'A'..='Z' | 'a'..='z' | '0'..='9' | '-' | '.' | '/' | '_')
}

// A manuscript that was entered twice would be printed twice.
fn check_code_is_free(db: State, user: User, id: Str, code: Str) {
  wanted = unicode.name_key(code)
  for (_, other) in db.all_issues(user) {
    if other.articles.any(it => it.id != id and unicode.name_key(it.details.code) == wanted) {
      fail calls.invalid("{code} is already in {other.details.name()}.")
    }
  }
}

fn check_editor(tx: Tx, editor_id: Text?) {
  id = editor_id else return
  if tx.members.get(id) is some(member) and state.may_be_assigned(member) { return }
  fail calls.invalid("That person isn't an editor any more. Choose someone else.")
}
