import calls { Edit, Seen }
import server/scenarios
import ./article { Report }
import ./issue { issue_of }
import ./issues
import ./main { play, play_on }
import ./office { Office, office_at }
import ./reports

with scenarios

// Vol. 5, No. 1 has A, at about 10 pages. No. 2 starts at page 11 with B, which is firm at 5.
fn two_issues() -> (Office, Office) {
  people = office_at("")
  (one, two) = (people.with_issue(1, 1, volume: 5), people.with_issue(2, 11, volume: 5))
  one.add("A", "10?")
  two.add("B", "5")
  (one, two)
}

test "an issue isn't released until the one before it is, and then only from the next page" {
  play(() => {
    (one, two) = two_issues()
    waiting = "This issue is waiting for Vol. 5, No. 1, which isn't fully released."
    expect two.release_regardless() fails e and e.message == waiting
    one.report("A", 8)
    expect two.release_regardless() fails e and e.message == waiting
    one.release(1)
    expect two.release_regardless() fails e
      and e.message == "This issue has to start at page 9, to follow the one before it."
    two.renumber(5, 2, 9)
    two.release(1)
    expect one.order() + two.order() == ["A 1–8 released", "B 9–13 released"]
  })
}

// Returns an issue that has one article, which is released.
fn released_issue(
  people: Office,
  volume: issue.Serial,
  number: issue.Serial,
  pages: Str,
) -> Office {
  office = people.with_issue(number, 1, volume: volume)
  office.add("A", pages)
  office.release(1)
  office
}

test "no article joins an issue once the next has a release, though reports go on" {
  play(() => {
    one = released_issue(office_at(""), 5, 1, "8")
    (two, elsewhere) = (one.with_issue(2, 9, volume: 5), one.with_issue(1, 1, volume: 6))
    two.add("B", "5")
    two.release(1)
    elsewhere.add("Z", "3?")

    closed = "Vol. 5, No. 1 is closed, since Vol. 5, No. 2 has released pages."
    expect one.add("C", "2?") fails e and e.message == closed
    expect elsewhere.transfer("Z", one) fails e and e.message == closed
    expect one.order() + elsewhere.order() == ["A 1–8 released", "Z 1–3 blocking"]

    two.add("C", "2?")
    entry = one.entry("A")
    report = Report { ..entry.report, stage: :finished, note: "It's with the printer." }
    _ = one.editor.send(Server.reports.save(one.issue_id, entry.id, Edit.of(entry.report, report)))
    expect one.entry("A").report == report
  })
}

test "an empty issue is waited for until it's deleted, and its number is then closed" {
  play(() => {
    one = released_issue(office_at(""), 7, 1, "20")
    (two, three) = (one.with_issue(2, 21, volume: 7), one.with_issue(3, 21, volume: 7))
    four = one.with_issue(4, 25, volume: 7)
    three.add("B", "4")
    four.add("C", "1")
    for later in [three, four] {
      expect later.release_regardless() fails e and e.message.contains("waiting for Vol. 7, No. 2,")
    }

    two.manager.send(Server.issues.delete(two.issue_id, Seen.of(two.board().details)))
    three.release(1)
    expect three.order() == ["B 21–24 released"]

    closed = "Vol. 7, No. 2 is closed, since Vol. 7, No. 3 has released pages."
    expect one.with_issue(2, 21, volume: 7) fails e and e.message == closed
    expect four.renumber(7, 2, 25) fails e and e.message == closed
    expect one.with_issue(2, 1, volume: 8).renumber(7, 2, 1) fails e and e.message == closed
    four.release(1)
    expect one.with_issue(2, 21, volume: 7) fails e and e.message == closed
  })
}

test "a volume's lowest-numbered issue may start anywhere" {
  play(() => {
    office = released_issue(office_at(""), 7, 1, "20").with_issue(6, 501, volume: 8)
    office.add("B", "4")
    office.release(1)
    expect office.order() == ["B 501–504 released"]
  })
}

// ## Volumes that an older build saved

test "an issue that has a release goes on releasing, whatever comes before or after it" {
  saved = [
    issue_of("4 5", released: 1, number: 1, id_prefix: "1"),
    issue_of("4?", number: 2, first_page: 150, id_prefix: "2"),
    issue_of("4 5", released: 1, number: 3, first_page: 201, id_prefix: "3"),
  ]
  play_on(saved, () => {
    three = office_at("Vol. 58, No. 3")
    one = Office { ..three, issue_id: "Vol. 58, No. 1" }
    three.release(1)
    one.release(1)
    expect [one.order()[1], three.order()[1]] == ["B 105–109 released", "B 205–209 released"]
    expect one.add("Z", "2?") fails e and e.message.contains("since Vol. 58, No. 3 has released")
  })
}

test "an issue that was overtaken can still be mended and released, so that later ones can follow" {
  saved = [issue_of("8"), issue_of("5", released: 1, number: 4, first_page: 111, id_prefix: "4")]
  play_on(saved, () => {
    three = office_at("Vol. 58, No. 3")
    five = three.with_issue(5, 116)
    five.add("Z", "2")
    expect five.release_regardless() fails e and e.message.contains("waiting for Vol. 58, No. 3,")
    three.renumber(58, 3, 103)
    three.release(1)
    five.release(1)
    expect three.order() + five.order() == ["A 103–110 released", "Z 116–117 released"]
  })
}

test "a first release starts after the highest page so far, if earlier issues are out of order" {
  saved = [
    issue_of("8", released: 1),
    issue_of("5", released: 1, number: 4, first_page: 1, id_prefix: "4"),
  ]
  play_on(saved, () => {
    five = office_at("").with_issue(5, 6)
    five.add("Z", "2")
    expect five.release_regardless() fails e and e.message.contains("has to start at page 109,")
  })
}
