// What the server saves, and the list of rules that every change has to follow.
part access  // who may see and do what
part state/changes
part state/first_pages
part state/lookups
part state/rules
part state/specs
part proofs/state

import calls
import unicode
import server/backend { User }
import server/members
import server/saved_state { Tx }
import server/store
import ../share/roles { Role }
import ./article { Article }
import ./issue { Issue }
import ./issue_details { FirstPage, IssueDetails }
import ./volumes { Volume }

pub type UserName = Text
  where not it.is_blank() and it.char_count() <= 100, "Enter a name of up to 100 characters."

pub data IssueIndexes { volume: store.Index<Int>, number: store.Index<(Int, Int)> }

pub IssueIndexes is store.Indexes<Text, Issue> {
  fn add_keys(edit self, _id: Text, saved: Issue) {
    @volume.add(saved.details.volume)
    @number.add_unique((saved.details.volume, saved.details.number))
  }
}

// An article as it was when it was removed, and the one that followed it then. A later removal has
// a higher `stamp`.
pub data Removal { issue_id: Text, article: Article, follower_id: Text?, stamp: Text }

pub data RemovalIndexes { issue: store.Index<Text> }

pub RemovalIndexes is store.Indexes<Text, Removal> {
  fn add_keys(edit self, _id: Text, removal: Removal) { @issue.add(removal.issue_id) }
}

type Removals = store.Table<Text, Removal, store.InMemory, RemovalIndexes>

// One line of an issue's history. `summary` follows the person's name, as in "moved A to the end".
pub data Event { at: Moment, user_id: Text, summary: Text }

pub type State {
  // By user id. These are shown to others, and email addresses aren't.
  pub names: store.Table<Text, UserName> = store.Table(),

  // Other modules can only read these through access.stet.
  issues: store.Table<Text, Issue, store.InMemory, IssueIndexes> = store.Table(),  // by id
  events: store.Table<(Text, Text), Event> = store.Table(),  // by issue id, and then oldest first
  first_pages: store.Table<Int, FirstPage> = store.Table(),  // by volume

  // By article id. These aren't in their issues' rows, so that no page or figure can count them.
  removals: Removals = store.Table(),
}

pub State is store.Tables

pub const database = saved_state.Database<State>.new()

// Users sign in with an email address that they've shown is theirs. Their session is in a cookie.
pub const store_options: saved_state.Options = saved_state.Options {
  members: members.Options {
    token_transport: :cookie,
    names: :confirmed_emails,
    // This lets one managing editor remove another who has left.
    top_role: Role.managing_editor.rank,
  },
}

pub State is saved_state.Stored {
  keeps_members = true
  keeps_jobs = true
  staff_role = Role.managing_editor.rank  // The lowest rank for an export that takes `Staff`.

  // This runs after every change, whichever mutation made it. If a rule is broken, nothing is
  // saved. state/rules.stet has the function for each, in the same order.
  fn rules(before: State, after: State, edit tx: Tx) {
    // A new table won't compile until it's listed here, so that its rules aren't forgotten.
    State { names: _, issues: _, events: _, first_pages: _, removals: _ } = after

    // ## Checked on every change, and proved of every mutation

    kept_names = tx.keeps_rule(
      "only a managing editor can set someone else's name",
      may_set_names(before, after, tx),
    )
    proved require kept_names

    kept_distinct =
      tx.keeps_rule("nobody is given another account's name", new_names_are_free(before, after))
    proved require kept_distinct

    kept_roles = tx.keeps_rule(
      "a production editor only reports, and a viewer changes nothing",
      stays_within_role(before, after, tx),
    )
    proved require kept_roles

    kept_released = tx.keeps_rule(
      "a released article keeps its ID, place, length and pages",
      released_articles_stay(before, after),
    )
    proved require kept_released

    kept_revisions = tx.keeps_rule(
      "a count's revision never falls, and rises when the count changes",
      revisions_rise(before, after),
    )
    proved require kept_revisions

    kept_removals = tx.keeps_rule(
      "a removed article is kept, and put back, as it was",
      removed_articles_stay(before, after),
    )
    proved require kept_removals

    kept_record =
      tx.keeps_rule("every change to an issue is in its history", is_recorded(before, after))
    proved require kept_record

    kept_history = tx.keeps_rule(
      "the history is only added to, in one's own name",
      history_is_honest(before, after, tx),
    )
    proved require kept_history

    // ## Checked on every change, and not proved

    tx.guard_rule("no article is in two issues", arrivals_are_in_one_issue(before, after))
    tx.guard_rule(
      "no article joins an issue while it's listed as removed",
      arrivals_are_unlisted(before, after),
    )
    tx.guard_rule(
      "a volume's first page only changes by an edit of its lowest issue",
      first_pages_only_change_by_edit(before, after),
    )

    // ## Proved of every mutation, from the definitions in state/specs.stet

    if not tx.skips_proof {
      // No page of a volume is released in two issues. `invariants` checks this one too.
      proved require if before.is_valid() { after.is_valid() }

      // A volume gets no gap between its issues, as `volumes_keep_running_on` shows. An older build
      // may have saved one, so these are about the change, and aren't invariants.
      proved require first_releases_follow_on(before, after)
      proved require closed_numbers_stay_closed(before, after)
    }
  }

  // This also runs at a start, on the rows that another build saved.
  fn invariants(before: State, after: State, edit checks: saved_state.Checks) {
    are_apart = after.issues.all_changes(before.issues, (id, _, now) => {
      changed = now else return true
      after.issue_overlapping(id, changed) is none
    })

    checks.guard_rule("no page of a volume is released in two issues", are_apart)
  }
}
