// These tests break each rule in `State.rules` on purpose. The mutations never do, so nothing else
// would notice if a rule were weakened or removed.
import ./account
import ./article { ArticleDetails, Report }
import ./issue { issue_of }

// Returns the first rule that a change breaks. The tests name it, or one rule could hide the loss
// of another.
//
// It starts from an issue whose first article is released, and whose last is Pia's.
// The change comes with a line in the history, unless `make_edit` removes that.
fn broken_by(user_id: Str, role: Role, make_edit: fn(edit State)) -> Text? {
  var before = State {}, saved = issue_of("4 5? 6", released: 1), last = copy saved.articles[2]
  (last.id, last.details.editor_id) = ("D", "pia")
  saved.append(last)
  before.issues.put("3", saved)
  before.events.put(("3", "old"), event_by("mo"))
  var after = copy before, tx = saved_state.fake_tx(user_id, Moment.epoch(), role.rank)
  for id in ["3", "4"] { after.events.put((id, "new"), event_by(user_id)) }
  make_edit(edit after)
  saved_state.run_rules(before, after, edit tx)
  tx.broken_rule.map(rule => "{rule}")
}

fn broken_by_manager(make_edit: fn(edit State)) -> Text? {
  broken_by("mo", :managing_editor, make_edit)
}

fn broken_by_change(
  user_id: Str,
  role: Role,
  change: fn(edit Issue) fails calls.CallError,
) -> Text? {
  broken_by(user_id, role, current => {
    var saved = current.issues.get("3") else panic("it's there from the start")
    change(edit saved) catch e { panic("{e}") }
    current.issues.put("3", saved)
  })
}

// Fills a new store with these issues, each under its name. Only a managing editor may save one, so
// this does it as the first is added.
pub fn save_as_older_build(saved: [Issue]) {
  with saved_state.Store = database.open(store_options) {
    rank = Role.managing_editor.rank
    members.add_admin_from_env_with(
      "ADMIN_EMAIL",
      "ADMIN_PASSWORD",
      database,
      rank,
      (draft, admin) => {
        draft.tx.skip_proof()
        draft.state.names.insert(admin.id, "Managing editor")
        for it in saved {
          draft.state.save_issue(edit draft.tx, it.details.name(), it, "set it up")
        }
      },
    )
  }
}

fn event_by(user_id: Str) -> Event {
  Event { at: Moment.epoch(), user_id, summary: "did something" }
}

test "only a managing editor can set someone else's name" {
  expect broken_by("ann", :viewer, it => it.names.put("ann", "Ann")) is none
  expect broken_by("bo", :production_editor, it => it.names.put("ann", "Ann"))
    == "only a managing editor can set someone else's name"
  expect broken_by_manager(it => it.names.put("ann", "Ann")) is none
}

test "nobody is given another account's name" {
  for (name, is_taken) in [("Pia", true), (" pIA\u{a0}", true), ("Pia K.", false)] {
    broken = broken_by_manager(current => {
      current.names.put("pia", "Pia")
      current.names.put("raj", name)
    })

    expect broken == (if is_taken { some("nobody is given another account's name") } else { none })
  }
}

test "two people who were saved with one name can each keep it, or take another" {
  var db = State {}
  for id in ["pia", "raj"] { db.names.put(id, "Pia") }
  account.set_name(edit db, "raj", "Pia")
  account.set_name(edit db, "raj", "Raj")
  expect account.set_name(edit db, "raj", "Pia") fails _
}

const roles_rule = "a production editor only reports, and a viewer changes nothing"

test "only a managing editor can add an issue" {
  added = issue_of("", number: 4)
  expect broken_by("ann", each(:viewer, :production_editor), it => it.issues.put("4", added))
    == roles_rule
  expect broken_by_manager(it => it.issues.put("4", added)) is none
}

test "a production editor only reports, and a viewer changes nothing" {
  report = Report { pages: 9 }
  expect broken_by_change("pia", :production_editor, it => it.report(each(1, 3), report)) is none
  expect broken_by_change("raj", :production_editor, it => it.report(3, report)) == roles_rule
  expect broken_by_change("pia", :viewer, it => it.report(3, report)) == roles_rule
  expect broken_by_change("pia", :production_editor, it => it.move(1, 2)) == roles_rule
  expect broken_by_change("mo", :managing_editor, it => it.move(1, 2)) is none
}

test "a production editor can't release, remove or edit even their own articles" {
  expect broken_by_change("pia", :production_editor, it => it.describe_article(3, ArticleDetails {
    code: "D",
    title: "New title",
    editor_id: "pia",
  })) == roles_rule

  expect broken_by_change("pia", :production_editor, it => { _ = it.remove(3) }) == roles_rule
  expect broken_by_change("pia", :production_editor, it => {
    it.report(1, Report { pages: 5, is_firm: true })
    _ = it.release(101, it.releasable(101))
  }) == roles_rule
}

test "only a managing editor changes a list of removed articles" {
  removal = Removal {
    issue_id: "3",
    article: issue_of("2").articles[0],
    follower_id: none,
    stamp: "",
  }

  expect broken_by("pia", each(:viewer, :production_editor), it => it.removals.put("A", removal))
    == roles_rule
}

test "not even a managing editor can replace or remove what's released" {
  rule = "a released article keeps its ID, place, length and pages"
  expect broken_by_manager(it => it.issues.put("3", issue_of("4 5?", released: 1))) is none
  expect broken_by_manager(it => it.issues.put("3", issue_of("5 5?", released: 1))) == rule
  expect broken_by_manager(it => it.issues.put("3", issue_of("4 5?", released: 1, number: 5)))
    == rule
  expect broken_by_manager(it => it.issues.put("3", issue_of("4 5?"))) == rule
  expect broken_by_manager(it => it.issues.remove("3")) == rule

  var swapped = issue_of("4 5?")
  swapped.describe_article(0, ArticleDetails { code: each("X", "a"), title: "Paper A" })
  _ = swapped.release(101, swapped.releasable(101))
  expect broken_by_manager(it => it.issues.put("3", swapped)) == rule
}

// Takes out D, whose count is 6, firm and at revision 0. Then it alters D, and puts it last in the
// issue with that id.
fn broken_by_return(issue_id: Str, alter: fn(edit Article)) -> Text? {
  broken_by_manager(current => {
    var source = current.issues.get("3") else panic("it's there from the start")
    var moved = source.remove(3) catch e { panic("{e}") }
    current.issues.put("3", source)
    alter(edit moved)
    var target = current.issues.get(issue_id) else issue_of("", number: 4)
    target.append(moved)
    current.issues.put(issue_id, target)
  })
}

test "a count can't change without its revision, even on the way to another issue" {
  rule = "a count's revision never falls, and rises when the count changes"
  issue_id = each("3", "4")
  expect broken_by_return(issue_id, it => { it.report.stage = :finished }) is none
  expect broken_by_return(issue_id, it => { (it.report.pages, it.count_revision) = (7, 1) }) is none
  expect broken_by_return(issue_id, it => { it.report.pages = 7 }) == rule
  expect broken_by_return(issue_id, it => { it.report.is_firm = false }) == rule
  expect broken_by_return(issue_id, it => { it.count_revision = -1 }) == rule
}

test "an article can move to another issue, but can't be in both" {
  expect broken_by_return("4", _ => {}) is none
  broken = broken_by_manager(current => {
    source = current.issues.get("3") else panic("it's there from the start")
    var target = issue_of("", number: 4)
    target.append(source.articles[each(0, 3)])
    current.issues.put("4", target)
  })

  expect broken == "no article is in two issues"
}

// Returns the first rule that's broken by removing B from No. 3, or else by the change after that.
// `alter` changes what's listed.
fn broken_by_removal(alter: fn(edit Removal), then: fn(edit State, Issue)) -> Text? {
  var saved = issue_of("4 5? 6"), whole = State {}
  whole.issues.put("3", saved)
  article = saved.remove(1) catch e { panic("{e}") }
  var listed = Removal { issue_id: "3", article, follower_id: "C", stamp: "" }, without = State {}
  alter(edit listed)
  without.issues.put("3", saved)
  without.events.put(("3", "earlier"), event_by("mo"))
  without.removals.put("B", listed)
  var later = copy without
  later.events.put(("3", "later"), event_by("mo"))
  then(edit later, saved)
  broken_between(whole, without) else broken_between(without, later)
}

fn broken_between(before: State, after: State) -> Text? {
  var tx = saved_state.fake_tx("mo", Moment.epoch(), Role.managing_editor.rank)
  saved_state.run_rules(before, after, edit tx)
  tx.broken_rule.map(rule => "{rule}")
}

const removal_rule = "a removed article is kept, and put back, as it was"

test "an article is listed as it was when it left, and stays so until it's back or its issue goes" {
  expect broken_by_removal(_ => {}, (_, _) => {}) is none
  expect broken_by_removal(it => { it.article.report.note = "New" }, (_, _) => {}) == removal_rule
  expect broken_by_removal(it => { it.issue_id = "4" }, (_, _) => {}) == removal_rule
  expect broken_by_removal(_ => {}, (db, _) => db.removals.remove("B")) == removal_rule
  expect broken_by_removal(
    _ => {},
    (db, _) => {
      _ = db.removals.update("B", it => { it.article.details.title = "New" })
    },
  ) == removal_rule

  expect broken_by_removal(
    _ => {},
    (db, _) => {
      db.issues.remove("3")
      db.removals.remove("B")
    },
  ) is none

  // This one is still in its issue.
  listed = Removal {
    issue_id: "3",
    article: issue_of("4").articles[0],
    follower_id: none,
    stamp: "",
  }

  expect broken_by_manager(it => it.removals.put("A", listed)) == removal_rule
}

fn broken_by_putting_back(alter: fn(edit Article), is_unlisted: Bool = true) -> Text? {
  broken_by_removal(
    _ => {},
    (db, rest) => {
      var saved = copy rest, returning = db.removals.get("B")?.article else panic("it's listed")
      alter(edit returning)
      saved.append(returning)
      db.issues.put("3", saved)
      if is_unlisted { db.removals.remove("B") }
    },
  )
}

test "an article can only come back as it was, and off the list" {
  expect broken_by_putting_back(_ => {}) is none
  expect broken_by_putting_back(it => { it.details.editor_id = "raj" }) == removal_rule
  expect broken_by_putting_back(it => { it.report.stage = :typesetting }) == removal_rule
  expect broken_by_putting_back(it => { it.count_revision = -1 }) == removal_rule
  expect broken_by_putting_back(_ => {}, is_unlisted: false)
    == "no article joins an issue while it's listed as removed"
}

test "every change to an issue is in its history" {
  broken = broken_by_manager(current => {
    current.issues.put("4", issue_of("", number: 4))
    current.events.remove(("4", "new"))
  })

  expect broken == "every change to an issue is in its history"
}

test "the history is only added to, in one's own name" {
  rule = "the history is only added to, in one's own name"
  expect broken_by_manager(it => it.events.remove(("3", "old"))) == rule
  expect broken_by("jo", :managing_editor, it => it.events.put(("3", "old"), event_by("jo")))
    == rule
  expect broken_by_manager(it => it.events.put(("3", "new"), event_by("pia"))) == rule
}

test "no page of a volume is released in two issues" {
  rule = "no page of a volume is released in two issues"
  expect broken_by_manager(it => it.issues.put("4", issue_of("2", number: 4, id_prefix: "4")))
    is none
  expect broken_by_manager(
    it => it.issues.put("4", issue_of("2", released: 1, number: 4, id_prefix: "4"))
  ) == rule
}

test "two issues may meet, but not share even one page of a volume" {
  // No. 3 has released pages 101 to 104.
  for (first_page, count, overlaps) in [
    (99, "2", false), (100, "2", true), (102, "1", true), (100, "6", true), (104, "2", true),
    (105, "2", false),
  ] {
    for volume in [58, 59] {
      other = issue_of(
        count,
        released: 1,
        volume: volume,
        number: 4,
        first_page: first_page,
        id_prefix: "4",
      )
      expect (broken_by_manager(it => it.issues.put("4", other)) is not none)
        == (overlaps and volume == 58)
    }
  }
}

test "a volume's first page only changes by a managing editor's edit of its lowest issue" {
  rule = "a volume's first page only changes by an edit of its lowest issue"
  expect broken_by("pia", :production_editor, it => it.first_pages.put(58, 101)) == roles_rule
  expect broken_by_manager(it => it.first_pages.put(58, 101)) is none
  expect broken_by_manager(it => it.first_pages.put(58, 7)) == rule

  // Deleting No. 3 would make No. 4's old page the volume's, but `remove_issue` keeps it.
  var before = State {}, tx = saved_state.fake_tx("mo", Moment.epoch(), Role.managing_editor.rank)
  before.issues.put("3", issue_of(""))
  before.issues.put("4", issue_of("", number: 4, first_page: 150))
  var after = copy before
  is_kept = each(false, true)
  if is_kept {
    after.remove_issue(edit tx, "3", "deleted it")
  } else {
    after.issues.remove("3")
    after.record(edit tx, "3", "deleted it")
  }

  saved_state.run_rules(before, after, edit tx)
  expect tx.broken_rule.map(it => "{it}") == (if is_kept { none } else { some(rule) })
}
