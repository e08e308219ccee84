// Only a volume's first page is typed, and each issue follows on from the lower numbers.
import test_tabs { css }
import server/scenarios { becomes_true, kill, start }
import ../share/terms { Hold }
import ./issue { issue_of }
import ./main { play, play_on }
import ./office { Office, office_at, office_with, sample_issues }
import ./releases

with scenarios

test "a volume's first page stays as its issues are set up, deleted and renumbered" {
  play(() => {
    one = office_at("").with_issue(1, volume: 6, first_page: 101)
    (two, four) = (one.with_issue(2, volume: 6), one.with_issue(4, volume: 6))
    one.add("J", "10!")
    four.add("K", "5!")
    expect four.order() == ["K 111–115 held"]
    two.delete()
    expect four.release_regardless() fails e and e.message.contains("waiting for Vol. 6, No. 1,")

    one.renumber(6, 5)
    expect four.order() + one.order() == ["K 101–105 ready", "J 106–115 held"]
    four.renumber(6, 4, first_page: 201)
    expect four.order() + one.order() == ["K 201–205 ready", "J 206–215 held"]
    expect four.history()[0] == "made this Vol. 6, No. 4, from page 201, with no press date"
    expect one.history()[0] == "made this Vol. 6, No. 5, with no press date"
    expect one.renumber(6, 5, first_page: 301) fails e
      and e.message
        == "Vol. 6, No. 5 follows on from the lower numbers, so its first page can't be set."

    lowest = one.with_issue(1, volume: 6)
    expect lowest.board().first_page == 201
    lowest.delete()
    expect four.order() == ["K 201–205 ready"]
  })
}

test "a first page comes with a volume's first issue, and with no other" {
  play(() => {
    three = office_with("4")
    needed = "Enter the page that Vol. 59 starts on."
    expect three.with_issue(1, volume: 59) fails e and e.message == needed
    expect three.renumber(59, 1) fails e and e.message == needed
    expect three.with_issue(each(2, 4), first_page: 7) fails e
      and e.message == "Vol. 58 starts on page 101 now, so nothing was saved."

    // A volume that has lost all its issues begins again.
    three.renumber(59, 1, first_page: 7)
    expect three.with_issue(1) fails e and e.message == "Enter the page that Vol. 58 starts on."
    expect three.with_issue(1, first_page: 50).board().first_page == 50
    three.renumber(58, 2)
    expect three.order() == ["A 50–53 held"]
  })
}

test "a preview is refused once its issue has shifted, and an updated one needs no typing"
    with test_tabs {
  play(() => {
    one = office_at("").with_issue(1, volume: 7, first_page: 1)
    two = one.with_issue(2, volume: 7)
    one.add("K", "10!")
    one.release(1)
    two.add("L", "5!")
    releasing = Server.releases.release(two.issue_id, two.board().releasable)
    tab = two.manager.open_tab(two.address())
    tab.click("Preview release")
    one.add("M", "2!")
    one.release(1)
    expect two.manager.send(releasing) fails e and e.message.contains("the first page was changed")
    expect becomes_true(
      10s,
      () => tab.is_visible("Update the preview")
        and two.order() == ["L 13–17 ready"]
        and tab.has_text(css("dialog"), "first page was changed"),
    )
    expect tab.is_disabled("Release pages 11–15")
    tab.click("Update the preview")
    tab.click("Release pages 13–17")
    kill()
    start([])
    expect two.order() == ["L 13–17 released"]
  })
}

test "an issue that would start after page 999,999 is on hold, and says why" with test_tabs {
  play(() => {
    one = office_at("").with_issue(1, volume: 8, first_page: 999_990)
    two = one.with_issue(2, volume: 8)
    one.add("A", "5?")
    two.add("B", "2!")
    expect two.order() == ["B 999995–999996 held"]
    one.report("A", 9)
    expect two.board().hold is some(:earlier_issue(_))
    one.report("A", 10)
    one.release(1)
    reason = "This issue would start after page 999,999, so it's on hold."
    expect two.release_regardless() fails e and e.message == reason
    tab = two.editor.open_tab(two.address())
    expect tab.texts(css(".hold, .entry .standing")) == [reason, "On hold"]
  })
}

test "an open board follows a shift, which adds no history and stops no form" with test_tabs {
  play(() => {
    (three, four) = sample_issues()
    tab = four.manager.open_tab(four.address())
    expect tab.has_text(css("hgroup"), "40 pages from page ~314")
    expect tab.texts(css(".block")) == ["~314", "~328", "~332"]
    expect tab.texts(css(".entry .pages")) == ["~314–327", "~328–331", "~332–353"]
    tab.click("Edit issue")
    tab.type("Press date", "2027-04-12")

    three.report("JC-0398", 30, is_firm: false)
    expect becomes_true(10s, () => tab.has_text(css("hgroup"), "40 pages from page ~318"))
    expect tab.texts(css(".entry .pages")) == ["~318–331", "~332–335", "~336–357"]
    expect four.history() == ["loaded this sample issue"]
    tab.click("Save")
    expect four.history()[0] == "made this Vol. 1, No. 4, with press date 2027-04-12"
  })
}

test "an issue's pages lose their marks once the lower numbers are fully released" with test_tabs {
  play(() => {
    three = office_with("4")
    four = three.with_issue(4)
    four.add("Y", "5")
    four.add("Z", "5?")
    tab = four.editor.open_tab(four.address())
    expect tab.texts(css("hgroup span, .block"))
      == ["2 articles · 10 pages from page ~105", "~105", "~110"]
    three.release(1)
    tab.reload()
    expect tab.texts(css("hgroup span, .block"))
      == ["2 articles · 10 pages from page 105", "105", "110"]
  })
}

// ## The forms

test "a shift doesn't stop an issue's open form, even if it makes that the lowest or not"
    with test_tabs {
  play(() => {
    three = office_with("")
    four = three.with_issue(4)
    was_lowest = each(false, true)
    if was_lowest { three.delete() }
    tab = four.manager.open_tab(four.address())
    tab.click("Edit issue")
    expect tab.is_visible("First page") == was_lowest
    tab.type("Press date", "2027-03-12")
    if was_lowest {
      three.with_issue(2).renumber(58, 2, first_page: 201)
    } else {
      three.renumber(58, 3, first_page: 201)
      three.delete()
    }

    expect becomes_true(10s, () => tab.has_text(css("hgroup"), "201"))
    tab.click("Save")
    expect four.history()
      == ["made this Vol. 58, No. 4, with press date 2027-03-12", "set up the issue"]
    expect four.board().first_page == 201
  })
}

test "a first page doesn't silently overwrite one that was typed meanwhile" with test_tabs {
  play(() => {
    office = office_with("4")
    tab = office.manager.open_tab(office.address())
    tab.click("Edit issue")
    tab.type("First page", "0")
    tab.click("Save")
    expect tab.is_visible("Enter a page from 1 to 999,999.")
    tab.type("First page", "301")
    office.renumber(58, 3, first_page: 201)
    expect becomes_true(10s, () => tab.has_text(css("hgroup"), "201"))
    tab.click("Save")
    expect tab.is_visible("Vol. 58 starts on page 201 now, so nothing was saved.")
    tab.click("Save")
    expect office.order() == ["A 301–304 ready"]
  })
}

test "an issue that's changed to a new volume is asked for its first page" with test_tabs {
  play(() => {
    four = office_with("4").with_issue(4)
    tab = four.manager.open_tab(four.address())
    tab.click("Edit issue")
    tab.type("Volume", "59")
    expect tab.value("First page") == "105"
    page = each(105, 1)
    tab.type("First page", "{page}")
    tab.click("Save")
    expect (four.board().name, four.board().first_page) == ("Vol. 59, No. 4", page)
  })
}

// ## Volumes that an older build saved

test "a saved issue's typed first page gives way to the lower numbers" {
  saved = [
    issue_of("8", released: 1, number: 1, first_page: 1),
    issue_of("5", number: 2, first_page: 11, id_prefix: "2"),
  ]
  play_on(saved, () => {
    two = office_at("Vol. 58, No. 2")
    expect two.order() == ["A 9–13 ready"]
    two.release(1)
    expect two.order() == ["A 9–13 released"]
  })
}

test "a saved issue that has a release keeps its pages, and the next follows on from those"
    with test_tabs {
  saved = [
    issue_of("10?", number: 1, first_page: 1),
    issue_of("5", released: 1, number: 2, first_page: 11, id_prefix: "2"),
    issue_of("3", number: 3, first_page: 30, id_prefix: "3"),
  ]
  play_on(saved, () => {
    one = office_at("Vol. 58, No. 1")
    (two, three) =
      (Office { ..one, issue_id: "Vol. 58, No. 2" }, Office { ..one, issue_id: "Vol. 58, No. 3" })
    expect three.order() == ["A 16–18 held"]
    one.report("A", 8)
    tab = one.manager.open_tab(one.address())
    tab.click("Preview release")
    expect tab.texts(css("dialog .alert.warning")) == [
      "Vol. 58, No. 2 has been released from page 11, but this issue is expected to end on page 8.",
    ]
    tab.click("Release pages 1–8")
    expect one.order() + two.order() + three.order()
      == ["A 1–8 released", "A 11–15 released", "A 16–18 ready"]
  })
}

test "a saved volume keeps its lowest issue's first page, whatever becomes of that issue" {
  saved = [issue_of(""), issue_of("5", number: 4, first_page: 150, id_prefix: "4")]
  play_on(saved, () => {
    three = office_at("Vol. 58, No. 3")
    match each(0..4) {
      0 => three.delete()
      1 => three.renumber(58, 5)
      2 => three.renumber(59, 1, first_page: 1)
      else => _ = three.with_issue(2)
    }

    expect Office { ..three, issue_id: "Vol. 58, No. 4" }.board().first_page == 101
  })
}

test "a saved issue that now follows on into released pages is on hold, and can take a later number" {
  saved = [
    issue_of("10", released: 1, number: 1, first_page: 1),
    issue_of("4", number: 2, first_page: 50, id_prefix: "2"),
    issue_of("10", released: 1, number: 3, first_page: 11, id_prefix: "3"),
  ]
  play_on(saved, () => {
    two = office_at("Vol. 58, No. 2")
    expect two.order() == ["A 11–14 held"] and two.board().hold == Hold.overlap("Vol. 58, No. 3")
    expect two.release_regardless(count_revision: 0) fails e
      and e.message.starts_with("That would overlap")
    two.renumber(58, 4)
    two.release(1)
    expect two.order() == ["A 21–24 released"]
  })
}
