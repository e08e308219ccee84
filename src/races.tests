// Two people act at the same moment, and only one of them can have their way. Each seed runs the
// server's tasks in another order.
import calls { CallError, Edit }
import sim
import tasks
import server/scenarios
import ./account
import ./article { Report }
import ./articles
import ./board
import ./issue { issue_of }
import ./main { play, play_on }
import ./office { Office, office_at, office_with, seen_for_transfer, two_issues }
import ./order
import ./people
import ./releases
import ./reports

with scenarios

// Runs both at once, and expects exactly one of them to be saved.
fn first_wins(
  first: concurrent fn() fails CallError,
  second: concurrent fn() fails CallError,
) -> Bool {
  (has_first, has_second) =
    simulate(only: [], () => tasks.all(() => is_saved(first), () => is_saved(second)))
  expect has_first != has_second
  has_first
}

// The loser has to be told why, and not get a server error.
fn is_saved(call: fn() fails CallError) -> Bool {
  call() catch e {
    expect e.kind is :invalid | :not_found
    return false
  }

  true
}

test "when a release and a new count race, exactly one of them is saved" (_seed: sim.Seed) {
  set_time_limit(5m)
  play(() => {
    office = office_with("4 6")
    entry = office.entry("A")
    releasing = Server.releases.release(office.issue_id, office.board().releasable)
    change = Edit.of(entry.report, Report { pages: 5, is_firm: true })
    reporting = Server.reports.save(office.issue_id, entry.id, change)
    if first_wins(
      () => office.manager.send(releasing),
      () => { _ = office.editor.send(reporting) },
    ) {
      expect office.order() == ["A 101–104 released", "B 105–110 released"]
    } else {
      expect office.order() == ["A 101–105 ready", "B 106–111 ready"]
    }
  })
}

test "when a release and a move race, exactly one of them is saved" (_seed: sim.Seed) {
  set_time_limit(5m)
  play(() => {
    office = office_with("4 6")
    releasing = Server.releases.release(office.issue_id, office.board().releasable)
    moving = Server.order.move(office.issue_id, office.entry("A").id, none)
    if first_wins(() => office.manager.send(releasing), () => office.manager.send(moving)) {
      expect office.order() == ["A 101–104 released", "B 105–110 released"]
    } else {
      expect office.order() == ["B 101–106 ready", "A 107–110 ready"]
    }
  })
}

test "when two issues race to release one page, exactly one of them gets it" (_seed: sim.Seed) {
  set_time_limit(5m)

  // An issue only gets ahead of the one before it in a volume that an older build saved.
  later = issue_of("2 2", released: 1, number: 4, first_page: 102, id_prefix: "4")
  play_on([issue_of("4", first_page: 104), later], () => {
    office = office_at("Vol. 58, No. 3")
    next = Office { ..office, issue_id: "Vol. 58, No. 4" }
    releases = [office, next].map(it => Server.releases.release(it.issue_id, it.board().releasable))
    if first_wins(() => office.manager.send(releases[0]), () => office.manager.send(releases[1])) {
      expect office.order() + next.order()[1..] == ["A 104–107 released", "B 104–105 ready"]
    } else {
      expect office.order() + next.order()[1..] == ["A 104–107 held", "B 104–105 released"]
    }
  })
}

test "when a first release races an article for the issue that it closes, exactly one is saved" (
  _seed: sim.Seed,
) {
  set_time_limit(5m)
  play(() => {
    office = office_with("4")
    office.release(1)
    next = office.with_issue(4)
    next.add("Z", "2")
    releasing = Server.releases.release(next.issue_id, next.board().releasable)
    if first_wins(() => next.manager.send(releasing), () => office.add("B", "3?")) {
      expect office.order() + next.order() == ["A 101–104 released", "Z 105–106 released"]
    } else {
      expect office.order() + next.order()
        == ["A 101–104 released", "B 105–107 blocking", "Z 108–109 held"]
    }
  })
}

test "when two transfers of an article race, it ends up in exactly one issue" (_seed: sim.Seed) {
  set_time_limit(5m)
  play(() => {
    office = office_with("4?")
    (entry, next, later) = (office.entry("A"), office.with_issue(4), office.with_issue(5))
    moves = [next, later].map(
      it => Server.articles.transfer(
        office.issue_id,
        entry.id,
        seen_for_transfer(entry),
        it.issue_id,
      )
    )
    if first_wins(() => office.manager.send(moves[0]), () => office.manager.send(moves[1])) {
      expect [office, next, later].map(it => it.order()) == [[], ["A 101–104 blocking"], []]
    } else {
      expect [office, next, later].map(it => it.order()) == [[], [], ["A 101–104 blocking"]]
    }
  })
}

test "when two managing editors race to put an article back, it's back once" (_seed: sim.Seed) {
  set_time_limit(5m)
  play(() => {
    office = office_with("4 6 2")
    (entry, other) = (office.entry("B"), people.invited("jo", :managing_editor).0)
    office.remove_as_shown(entry)
    putting_back = Server.articles.put_back(office.issue_id, entry.id)
    _ = first_wins(() => office.manager.send(putting_back), () => other.send(putting_back))
    expect office.order() == ["A 101–104 ready", "B 105–110 ready", "C 111–112 ready"]
    expect office.history()[..2] == ["put B back, at place 2", "removed B, “Paper B”"]
  })
}

test "when putting back races the release of what followed it, no released page moves" (
  _seed: sim.Seed,
) {
  set_time_limit(5m)
  play(() => {
    office = office_with("4 6")
    office.remove("A")
    releasing = Server.releases.release(office.issue_id, office.board().releasable)
    (is_released, _) = simulate(
      only: [],
      () => tasks.all(
        () => is_saved(() => office.manager.send(releasing)),
        () => office.put_back("A"),
      ),
    )
    if is_released {
      expect office.order() + office.removed() == ["B 101–106 released", "A 107–110 ready"]
    } else {
      expect office.order() + office.removed() == ["A 101–104 ready", "B 105–110 ready"]
    }
  })
}

test "when holding over races a new count, it never frees other pages than it showed" (
  _seed: sim.Seed,
) {
  set_time_limit(5m)
  play(() => {
    (one, two) = two_issues("2! 9?", "3!")
    (preview, entry) = (one.hold_over_preview(), one.entry("B"))
    change = Edit.of(entry.report, Report { pages: 8, is_firm: true })
    reporting = Server.reports.save(one.issue_id, entry.id, change)
    if first_wins(() => one.hold_over(preview), () => { _ = one.editor.send(reporting) }) {
      expect one.order() + two.order() == ["A 1–2 ready", "C 3–5 held", "B 6–14 blocking"]
    } else {
      expect one.order() + two.order() == ["A 1–2 ready", "B 3–10 ready", "C 11–13 held"]
    }
  })
}

test "when two issues race to begin a volume, exactly one gives its first page" (_seed: sim.Seed) {
  set_time_limit(5m)
  play(() => {
    people = office_at("")
    is_first = first_wins(
      () => { _ = people.with_issue(1, first_page: 11) },
      () => { _ = people.with_issue(2, first_page: 21) },
    )
    boards = people.manager.send(Server.board.in_production())
    expect boards.map(it => it.first_page) == [if is_first { 11 } else { 21 }]
  })
}

test "when a new name and an invitation race for one name, exactly one of them gets it" (
  _seed: sim.Seed,
) {
  set_time_limit(5m)
  play(() => {
    office = office_at("")
    renaming = Server.account.rename(Edit.of("pia", "Ann"))
    inviting = Server.people.invite("ann", "ann@example.com", :viewer)
    is_renamed =
      first_wins(() => { _ = office.editor.send(renaming) }, () => office.manager.send(inviting))
    expect office.manager.send(Server.people.list()).map(it => it.name).sorted()
      == (if is_renamed { ["Ann", "Managing editor"] } else { ["Managing editor", "ann", "pia"] })
  })
}
