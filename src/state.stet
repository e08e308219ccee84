// What the server saves, and the list of rules that every change has to follow.
part access  // who may see and do what
part state/changes
part state/first_pages
part state/lookups
part state/specs
part proofs/state

import calls
import unicode
import server/backend { User }
import server/members
import server/saved_state { Tx }
import server/store
import ../share/roles { Role }
import ./article { Article }
import ./issue { Issue }
import ./issue_details { FirstPage, IssueDetails }
import ./volumes { Volume }

pub type UserName = Text
  where not it.is_blank() and it.char_count() <= 100, "Enter a name of up to 100 characters."

pub data IssueIndexes { volume: store.Index<Int>, number: store.Index<(Int, Int)> }

pub IssueIndexes is store.Indexes<Text, Issue> {
  fn add_keys(edit self, _id: Text, saved: Issue) {
    @volume.add(saved.details.volume)
    @number.add_unique((saved.details.volume, saved.details.number))
  }
}

// An article as it was when it was removed, and the one that followed it then. A later removal has
// a higher `stamp`.
pub data Removal { issue_id: Text, article: Article, follower_id: Text?, stamp: Text }

pub data RemovalIndexes { issue: store.Index<Text> }

pub RemovalIndexes is store.Indexes<Text, Removal> {
  fn add_keys(edit self, _id: Text, removal: Removal) { @issue.add(removal.issue_id) }
}

type Removals = store.Table<Text, Removal, store.InMemory, RemovalIndexes>

// One line of an issue's history. `summary` follows the person's name, as in "moved A to the end".
pub data Event { at: Moment, user_id: Text, summary: Text }

pub type State {
  // By user id. These are shown to others, and email addresses aren't.
  pub names: store.Table<Text, UserName> = store.Table(),

  // Other modules can only read these through access.stet.
  issues: store.Table<Text, Issue, store.InMemory, IssueIndexes> = store.Table(),  // by id
  events: store.Table<(Text, Text), Event> = store.Table(),  // by issue id, and then oldest first
  first_pages: store.Table<Int, FirstPage> = store.Table(),  // by volume

  // By article id. These aren't in their issues' rows, so that no page or figure can count them.
  removals: Removals = store.Table(),
}

pub State is store.Tables

pub const database = saved_state.Database<State>.new()

// Users sign in with an email address that they've shown is theirs. Their session is in a cookie.
pub const store_options: saved_state.Options = saved_state.Options {
  members: members.Options {
    token_transport: :cookie,
    names: :confirmed_emails,
    // This lets one managing editor remove another who has left.
    top_role: Role.managing_editor.rank,
  },
}

pub State is saved_state.Stored {
  keeps_members = true
  keeps_jobs = true
  staff_role = Role.managing_editor.rank  // The lowest rank for an export that takes `Staff`.

  // This runs after every change, whichever mutation made it. If a rule is broken, nothing is
  // saved.
  fn rules(before: State, after: State, edit tx: Tx) {
    State { names, issues, events, first_pages, removals } = after
    is_managing = tx.role >= Role.managing_editor.rank

    only_own_name = names.all_changes(before.names, (member_id, _, _) => member_id == tx.user_id)
    kept_names = tx.keeps_rule(
      "only a managing editor can set someone else's name",
      only_own_name or is_managing,
    )
    proved require kept_names

    // Older builds let two people have one name, so this is about the names that change.
    are_distinct = names.all_changes(before.names, (member_id, was, now) => {
      name = now else return true
      was == name or not after.is_name_of_another(member_id, name)
    })

    kept_distinct = tx.keeps_rule("nobody is given another account's name", are_distinct)
    proved require kept_distinct

    only_reports = issues.all_changes(before.issues, (_, was, now) => {
      was is some(earlier)
        and now is some(later)
        and differs_only_in_reports(earlier, later, tx.user_id)
        and tx.role >= Role.production_editor.rank
    })

    kept_roles = tx.keeps_rule(
      "a production editor only reports, and a viewer changes nothing",
      is_managing
        or (only_reports
          and first_pages.all_changes(before.first_pages, (_, _, _) => false)
          and removals.all_changes(before.removals, (_, _, _) => false)),
    )
    proved require kept_roles

    // Issue's own claims don't stop a whole row from being replaced or removed.
    stays_released = issues.all_changes(before.issues, (_, was, now) => {
      earlier = was else return true
      if now is some(later) {
        issue.keeps_released(earlier, later)
      } else {
        earlier.released.is_empty()
      }
    })

    kept_released =
      tx.keeps_rule("a released article keeps its ID, place, length and pages", stays_released)
    proved require kept_released

    // An article that's new to an issue is compared with itself in the issue that it came from.
    revisions_rise = issues.all_changes(before.issues, (_, was, now) => {
      later = now else return true
      revisions_follow(was, later.articles)
        and issues.all_changes(
          before.issues,
          (_, source, _) => revisions_follow(source, arrivals(was, later)),
        )
    })

    kept_revisions = tx.keeps_rule(
      "a count's revision never falls, and rises when the count changes",
      revisions_rise,
    )
    proved require kept_revisions

    // So an article that's put back has just the details, report and revision that it left with.
    returns_unchanged = removals.all_changes(before.removals, (id, was, now) => match (was, now) {
      (none, some(listed)) =>
        listed.article.id == id and before.holds(listed) and not after.holds(listed)
      (some(listed), none) => after.holds(listed) or not issues.has(listed.issue_id)
      else => was == now
    })

    kept_removals =
      tx.keeps_rule("a removed article is kept, and put back, as it was", returns_unchanged)
    proved require kept_removals

    is_recorded = issues.all_changes(
      before.issues,
      (id, _, _) => events.count_under(id) > before.events.count_under(id),
    )
    kept_record = tx.keeps_rule("every change to an issue is in its history", is_recorded)
    proved require kept_record

    is_honest = events.all_old_rows(before.events, _ => false)
      and events.all_new_values(before.events, event => event.user_id, id => id == tx.user_id)
    kept_history = tx.keeps_rule("the history is only added to, in one's own name", is_honest)
    proved require kept_history

    // These three are checked on every change, and aren't proved.
    is_in_one_issue = issues.all_changes(before.issues, (_, was, now) => {
      later = now else return true
      arrivals(was, later).all(arrived => after.issues_with(arrived.id) == 1)
    })

    tx.guard_rule("no article is in two issues", is_in_one_issue)

    has_left_list = issues.all_changes(before.issues, (_, was, now) => {
      later = now else return true
      arrivals(was, later).all(arrived => not removals.has(arrived.id))
    })

    tx.guard_rule("no article joins an issue while it's listed as removed", has_left_list)

    is_kept_in_table = first_pages.all_changes(
      before.first_pages,
      (volume, _, _) => keeps_first_page(before, after, volume),
    )
    is_kept_by_issues = issues.all_changes(before.issues, (_, was, now) => {
      touched = [was?.details.volume, now?.details.volume].filter_map(volume => volume)
      was?.details == now?.details or touched.all(volume => keeps_first_page(before, after, volume))
    })

    tx.guard_rule(
      "a volume's first page only changes by an edit of its lowest issue",
      is_kept_in_table and is_kept_by_issues,
    )

    // No page of a volume is released in two issues. `invariants` has the guard for this one.
    if not tx.skips_proof {
      proved require if before.is_valid() { after.is_valid() }
    }

    // A volume gets no gap between its issues, as `volumes_keep_running_on` shows. An older build
    // may have saved one, so these are about the change, and aren't invariants.
    if not tx.skips_proof {
      proved require first_releases_follow_on(before, after)
      proved require closed_numbers_stay_closed(before, after)
    }
  }

  fn invariants(before: State, after: State, edit checks: saved_state.Checks) {
    are_apart = after.issues.all_changes(before.issues, (id, _, now) => {
      changed = now else return true
      after.issue_overlapping(id, changed) is none
    })

    checks.guard_rule("no page of a volume is released in two issues", are_apart)
  }
}

// Whether all that has changed is the reports on articles that no other editor has.
fn differs_only_in_reports(before: Issue, after: Issue, editor_id: Str) -> Bool {
  after.details == before.details
    and after.released == before.released
    and after.articles.size == before.articles.size
    and every i in 0..before.articles.size {
      is_same_or_reported(before.articles[i], after.articles[i], editor_id)
    }
}

fn is_same_or_reported(before: Article, after: Article, editor_id: Str) -> Bool {
  if before.details.editor_id is some(owner) and owner != editor_id { return after == before }
  after.id == before.id and after.details == before.details
}

fn revisions_follow(was: Issue?, articles: [Article]) -> Bool {
  earlier = was else return true
  articles.all(now => {
    earlier.articles.all(it => it.id != now.id or now.revision_follows(it))
  })
}

fn arrivals(was: Issue?, now: Issue) -> List<Article> {
  claim every it in result {
    now.articles.has(it) and not (was is some(earlier) and earlier.has(it.id))
  }

  now.articles.filter(it => not (was is some(earlier) and earlier.has(it.id)))
}

// Whether the article is in the issue that it's listed under, just as it's listed.
fn State.holds(self, listed: Removal) -> Bool {
  @issues.get(listed.issue_id) is some(saved) and saved.articles.has(listed.article)
}

fn State.issues_with(self, article_id: Str) -> Int {
  @issues.all().values().count(it => it.has(article_id))
}
