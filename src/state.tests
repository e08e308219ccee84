// These tests break each rule in `State.rules` on purpose. The mutations never do, so nothing else
// would notice if a rule were weakened or removed.
import ./article { Report }
import ./issue { issue_of }

// Starts from an issue whose first article is released, and whose last is Pia's.
// The change comes with a line in the history, unless `make_edit` removes that.
fn is_allowed(user_id: Str, role: Role, make_edit: fn(edit State)) -> Bool {
  var before = State {}, saved = issue_of("4 5? 6", released: 1), last = copy saved.articles[2]
  (last.id, last.details.editor_id) = ("D", "pia")
  saved.append(last)
  before.issues.put("3", saved)
  before.events.put(("3", "old"), event_by("mo"))
  var after = copy before, tx = saved_state.fake_tx(user_id, Moment.epoch(), role.rank)
  for id in ["3", "4"] { after.events.put((id, "new"), event_by(user_id)) }
  make_edit(edit after)
  saved_state.run_rules(before, after, edit tx)
  tx.broken_rule is none
}

fn event_by(user_id: Str) -> Event {
  Event { at: Moment.epoch(), user_id, summary: "did something" }
}

test "only a managing editor can set someone else's name" {
  expect is_allowed("ann", :viewer, current => current.names.put("ann", "Ann"))
  expect not is_allowed("bo", :production_editor, current => current.names.put("ann", "Ann"))
  expect is_allowed("bo", :managing_editor, current => current.names.put("ann", "Ann"))
}

test "only a managing editor can add an issue" {
  added = issue_of("", number: 4)
  for role in Role.all {
    expect is_allowed("ann", role, current => current.issues.put("4", added))
      == (role is :managing_editor)
  }
}

fn may_change(user_id: Str, role: Role, change: fn(edit Issue) fails calls.CallError) -> Bool {
  is_allowed(user_id, role, current => {
    var saved = current.issues.get("3") else panic("it's there from the start")
    change(edit saved) catch e { panic("{e}") }
    current.issues.put("3", saved)
  })
}

test "a production editor only reports, and a viewer changes nothing" {
  report = Report { pages: 9 }
  expect may_change("pia", :production_editor, it => it.report(each(1, 3), report))
  expect not may_change("raj", :production_editor, it => it.report(3, report))
  expect not may_change("pia", :viewer, it => it.report(3, report))
  expect not may_change("pia", :production_editor, it => it.move(1, 2))
  expect may_change("mo", :managing_editor, it => it.move(1, 2))
}

test "not even a managing editor can replace or remove what's released" {
  expect may_change("mo", :managing_editor, it => { it = issue_of("4 7", released: 1) })
  expect not may_change("mo", :managing_editor, it => { it = issue_of("5 7", released: 1) })
  expect not may_change("mo", :managing_editor, it => { it = issue_of("4 7") })
  expect not is_allowed("mo", :managing_editor, current => current.issues.remove("3"))
}

test "every change to an issue is in its history" {
  expect not is_allowed("mo", :managing_editor, current => {
    current.issues.put("4", issue_of("", number: 4))
    current.events.remove(("4", "new"))
  })
}

test "the history is only added to, in one's own name" {
  expect not is_allowed("mo", :managing_editor, current => current.events.remove(("3", "old")))
  expect not is_allowed(
    "jo",
    :managing_editor,
    current => current.events.put(("3", "old"), event_by("jo")),
  )
  expect not is_allowed(
    "mo",
    :managing_editor,
    current => current.events.put(("3", "new"), event_by("pia")),
  )
}

test "no page of a volume is released in two issues" {
  for released in 0..=1 {
    next = issue_of("2", released: released, number: 4)
    expect is_allowed("mo", :managing_editor, it => it.issues.put("4", next)) == (released == 0)
  }
}
