import calls { Edit }
import test_tabs { css }
import server/scenarios { becomes_true }
import ./article { Report }
import ./issue { issue_of }
import ./issue_details
import ./main { play, play_on }
import ./office { Office, office_at, two_issues }
import ./releases
import ./reports

with scenarios

test "an issue isn't released until the one before it is, and then only from the next page" {
  play(() => {
    (one, two) = two_issues("10?", "5")
    waiting = "This issue is waiting for Vol. 5, No. 1, which isn't fully released."
    expect two.release_regardless() fails e and e.message == waiting
    one.report("A", 8)
    expect two.release_regardless() fails e and e.message == waiting
    one.release(1)
    two.release(1)
    expect one.order() + two.order() == ["A 1–8 released", "B 9–13 released"]
  })
}

// Returns an issue that has one article, which is released.
fn released_issue(
  people: Office,
  volume: issue_details.Serial,
  number: issue_details.Serial,
  pages: Str,
) -> Office {
  office = people.with_issue(number, volume: volume, first_page: 1)
  office.add("A", pages)
  office.release(1)
  office
}

test "no article joins an issue once the next has a release, though reports go on" {
  play(() => {
    one = released_issue(office_at(""), 5, 1, "8")
    (two, elsewhere) = (one.with_issue(2, volume: 5), one.with_issue(1, volume: 6, first_page: 1))
    two.add("B", "5")
    two.release(1)
    elsewhere.add("Z", "3?")

    closed = "Vol. 5, No. 1 is closed, since Vol. 5, No. 2 has released pages."
    expect one.add("C", "2?") fails e and e.message == closed
    expect elsewhere.transfer("Z", one) fails e and e.message == closed
    expect one.order() + elsewhere.order() == ["A 1–8 released", "Z 1–3 blocking"]

    two.add("C", "2?")
    entry = one.entry("A")
    report = Report { ..entry.report, stage: :finished, note: "It's with the printer." }
    _ = one.editor.send(Server.reports.save(one.issue_id, entry.id, Edit.of(entry.report, report)))
    expect one.entry("A").report == report
  })
}

test "an empty issue is waited for until it's deleted, and its number is then closed" {
  play(() => {
    one = released_issue(office_at(""), 7, 1, "20")
    (two, three) = (one.with_issue(2, volume: 7), one.with_issue(3, volume: 7))
    four = one.with_issue(4, volume: 7)
    three.add("B", "4")
    four.add("C", "1")
    for later in [three, four] {
      expect later.release_regardless() fails e and e.message.contains("waiting for Vol. 7, No. 2,")
    }

    two.delete()
    three.release(1)
    expect three.order() == ["B 21–24 released"]

    closed = "Vol. 7, No. 2 is closed, since Vol. 7, No. 3 has released pages."
    expect one.with_issue(2, volume: 7) fails e and e.message == closed
    expect four.renumber(7, 2) fails e and e.message == closed
    expect one.with_issue(2, volume: 8, first_page: 1).renumber(7, 2) fails e
      and e.message == closed
    four.release(1)
    expect one.with_issue(2, volume: 7) fails e and e.message == closed
  })
}

test "a volume's lowest-numbered issue may start anywhere" {
  play(() => {
    office = released_issue(office_at(""), 7, 1, "20").with_issue(6, volume: 8, first_page: 501)
    office.add("B", "4")
    office.release(1)
    expect office.order() == ["B 501–504 released"]
  })
}

// ## Through the page

test "a board says what its first release waits for, and the preview what it closes"
    with test_tabs {
  play(() => {
    (one, two) = two_issues("10?", "5")
    tab = two.manager.open_tab(two.address())
    expect tab.texts(css(".hold"))
      == ["This issue is waiting for Vol. 5, No. 1, which isn't fully released."]
    one.report("A", 8)
    tab.reload()
    expect tab.texts(css(".figure")) == ["No page yet", "Vol. 5, No. 1"]
    expect tab.texts(css(".entry .pages, .entry .standing")) == ["~9–13", "On hold"]
    expect tab.is_visible("0 released, 0 ready to release") and tab.is_disabled("Preview release")

    one.release(1)
    tab.reload()
    tab.click("Preview release")
    expect tab.texts(css(".alert")) == [
      "This closes Vol. 5, No. 1, so no more articles can go in it. No issue of Vol. 5 can then be given a number below 2.",
    ]
    tab.click("Release pages 9–13")
    expect two.order() == ["B 9–13 released"]

    two.add("C", "2")
    tab.reload()
    tab.click("Preview release")
    expect tab.count(css(".alert")) == 0
  })
}

test "a preview names the nearest earlier issue, or else just the numbers that it closes"
    with test_tabs {
  play(() => {
    one = released_issue(office_at(""), 7, 1, "20")
    two = one.with_issue(2, volume: 7)
    two.add("B", "4")
    two.release(1)
    (volume, notice) = each(
      (7, "This closes Vol. 7, No. 2, so no more articles can go in it. No issue of Vol. 7"),
      (8, "No issue of Vol. 8"),
    )
    six = one.with_issue(6, volume: volume, first_page: if volume == 8 { 25 } else { none })
    six.add("C", "4")
    tab = six.manager.open_tab(six.address())
    tab.click("Preview release")
    expect tab.texts(css(".alert")) == ["{notice} can then be given a number below 6."]
  })
}

test "an issue that's on hold shows its own blocker, and nothing that's ready" with test_tabs {
  play(() => {
    (_, two) = two_issues("10?", "5")
    two.add("C", "3?")
    two.add("D", "2!")
    waiting = "This issue is waiting for Vol. 5, No. 1, which isn't fully released."
    tab = two.editor.open_tab("/")
    expect tab.texts(css(".issue-card p"))[1]
      == "Held up by C, “Paper C”, with 1 finished article behind it. {waiting}"
    expect tab.count(css(".is-ready")) == 0

    tab.click("Vol. 5, No. 2")
    expect tab.texts(css(".figure")) == ["No page yet", "C", "1 finished article"]
    expect tab.texts(css(".block")) == ["~11", "~16", "~19"]
    tab.click("Preview the move")
    expect tab.is_visible("That frees 1 article, which would still be on hold. {waiting}")
    expect tab.texts(css("dialog .folio")) == ["~16–17"]
    expect tab.attribute(css(".comparison .strip:last-child"), "aria-label")
      == "On hold: 7 pages, Blocking: 3 pages"

    tab.visit("/desk")
    expect tab.texts(css("td .standing")) == ["Blocking", "Blocking", "On hold", "Waiting"]
  })
}

test "an open preview is refused if the issue before it gains an article" with test_tabs {
  play(() => {
    one = released_issue(office_at(""), 9, 1, "10")
    two = one.with_issue(2, volume: 9)
    two.add("B", "5")
    releasing = Server.releases.release(two.issue_id, two.board().releasable)
    tab = two.manager.open_tab(two.address())
    tab.click("Preview release")
    one.add("C", "2?")
    expect becomes_true(10s, () => tab.has_text(css("dialog"), "waiting for Vol. 9, No. 1,"))
    expect tab.is_disabled("Release pages 11–15")
    expect two.manager.send(releasing) fails e and e.message.contains("waiting for Vol. 9, No. 1,")
    expect two.order() == ["B 13–17 held"]
  })
}

// ## Volumes that an older build saved

test "an issue that has a release goes on releasing, whatever comes before or after it" {
  saved = [
    issue_of("4 5", released: 1, number: 1, id_prefix: "1"),
    issue_of("4?", number: 2, first_page: 150, id_prefix: "2"),
    issue_of("4 5", released: 1, number: 3, first_page: 201, id_prefix: "3"),
  ]
  play_on(saved, () => {
    three = office_at("Vol. 58, No. 3")
    one = Office { ..three, issue_id: "Vol. 58, No. 1" }
    three.release(1)
    one.release(1)
    expect [one.order()[1], three.order()[1]] == ["B 105–109 released", "B 205–209 released"]
    expect one.add("Z", "2?") fails e and e.message.contains("since Vol. 58, No. 3 has released")
  })
}

test "an issue that was overtaken can still be mended and released, so that later ones can follow" {
  saved = [issue_of("8"), issue_of("5", released: 1, number: 4, first_page: 111, id_prefix: "4")]
  play_on(saved, () => {
    three = office_at("Vol. 58, No. 3")
    five = three.with_issue(5)
    five.add("Z", "2")
    expect five.release_regardless() fails e and e.message.contains("waiting for Vol. 58, No. 3,")
    three.renumber(58, 3, first_page: 103)
    three.release(1)
    five.release(1)
    expect three.order() + five.order() == ["A 103–110 released", "Z 116–117 released"]
  })
}

test "a first release starts after the highest page so far, if earlier issues are out of order" {
  saved = [
    issue_of("8", released: 1),
    issue_of("5", released: 1, number: 4, first_page: 1, id_prefix: "4"),
  ]
  play_on(saved, () => {
    five = office_at("").with_issue(5)
    five.add("Z", "2")
    five.release(1)
    expect five.order() == ["Z 109–110 released"]
  })
}

test "an issue is on hold if its first article has grown into the next issue's pages"
    with test_tabs {
  saved = [issue_of("12"), issue_of("5", released: 1, number: 4, first_page: 111, id_prefix: "4")]
  play_on(saved, () => {
    three = office_at("Vol. 58, No. 3")
    expect three.release_regardless(count_revision: 0) fails e
      and e.message.starts_with("That would overlap")
    tab = three.manager.open_tab(three.address())
    expect tab.texts(css(".hold")) == ["This issue's first article would overlap Vol. 58, No. 4."]
    expect tab.is_disabled("Preview release")
    three.report("A", 10)
    three.release(1)
    expect three.order() == ["A 101–110 released"]
  })
}
