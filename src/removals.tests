// Removing articles, and putting them back.
import test_tabs { css, wait }
import server/scenarios { anonymous, becomes_true, kill, start }
import ./account { joined }
import ./articles
import ./board
import ./history
import ./issue { issue_of }
import ./main { play, play_on }
import ./office { Office, office_at, sample_issues, two_issues, volume_with }
import ./people { invited }
import ./releases
import ./issues

with scenarios

// Vol. 5, No. 1 starts on page 1. B is finished, and C is an estimate.
fn four_articles() -> Office { copy volume_with(["10 4! 6? 5"])[0] }

test "removed articles are listed latest first, take no pages, and outlast a restart" {
  play(() => {
    office = four_articles()
    next = office.with_issue(2, volume: 5)
    for code in ["B", "D", "A"] { office.remove(code) }
    kill()
    start([])
    expect office.removed() == ["A 10", "D 5", "B 4"] and next.removed() == []
    expect office.order() == ["C 1–6 blocking"] and next.board().first_page == 7
    expect office.desk() == ["C"]
  })
}

test "an article that goes to another issue, or can't be removed, isn't listed" {
  play(() => {
    office = four_articles()
    office.transfer("D", office.with_issue(2, volume: 5))
    office.release(1)
    seen = office.entry("C")
    office.report("C", 7)
    expect office.remove("A") fails _
    expect office.remove_as_shown(seen) fails _
    expect office.removed() == []
  })
}

test "an issue with only removed articles is empty, and deleting it drops just its own list" {
  play(() => {
    other = four_articles()
    other.remove("B")
    office = other.with_issue(1, volume: 6, first_page: 1)
    for code in ["F", "G"] {
      office.add(code, "3")
      office.remove(code)
    }

    office.delete()
    expect office.removed() == [] and other.with_issue(1, volume: 6, first_page: 1).removed() == []
    expect other.removed() == ["B 4"]
  })
}

// ## Putting back

test "an article goes back as it was, just before the one that followed it" {
  play(() => {
    office = four_articles()
    was = office.entry("B")
    office.remove("B")
    expect office.desk() == ["A", "C", "D"]
    office.move("D", "A")
    office.put_back("B")
    expect office.order() == ["D 1–5 ready", "A 6–15 ready", "B 16–19 ready", "C 20–25 blocking"]
    now = office.entry("B")
    expect now.details == was.details and now.report == was.report
    expect now.report.is_firm and now.report.stage is :finished
    expect office.desk() == ["A", "B", "C", "D"] and office.removed() == []
    expect office.history()[0] == "put B back, at place 3"
  })
}

test "an article goes last if the one that followed it isn't in the issue" {
  play(() => {
    office = four_articles()
    office.remove("B")
    office.remove("C")
    expect office.removed() == ["C 6", "B 4"]
    (first, second, codes) = each(("C", "B", "ABCD"), ("B", "C", "ACDB"))
    office.put_back(first)
    office.put_back(second)
    expect office.codes() == codes
  })
}

test "an article that was last goes last again, after a restart" {
  play(() => {
    office = four_articles()
    office.remove("D")
    office.add("E", "2?")
    kill()
    start([])
    expect office.removed() == ["D 5"]
    office.put_back("D")
    expect office.codes() == "ABCED" and office.order()[4] == "D 23–27 waiting"
  })
}

test "an article that's removed again is listed once, as it was the second time" {
  play(() => {
    office = four_articles()
    office.remove("C")
    office.put_back("C")
    office.report("C", 7)
    office.remove("C")
    expect office.removed() == ["C 7"]
    office.put_back("C")
    expect office.order()[2] == "C 15–21 ready"
  })
}

test "an article goes back to an editor who has left" {
  play(() => {
    office = four_articles()
    was = office.entry("B")
    office.remove("B")
    office.manager.send(Server.people.set_disabled(office.editor_id, true))
    office.put_back("B")
    expect office.entry("B") == was
  })
}

test "only a managing editor can put an article back" {
  play(() => {
    office = four_articles()
    putting_back = Server.articles.put_back(office.issue_id, office.entry("B").id)
    office.remove("B")
    for other in [office.editor, joined("vi")] {
      expect other.send(putting_back) fails e and e.kind is :forbidden
    }

    expect anonymous().send(putting_back) fails e and e.kind is :signed_out
    expect office.codes() == "ACD" and office.removed() == ["B 4"]
  })
}

type Obstacle = closed | id_taken | moved_on | removed_elsewhere

test "if an article can't be put back, the refusal says why, and nothing changes" {
  play(() => {
    (one, two) = two_issues("10 4 6", "5")
    putting_back = Server.articles.put_back(one.issue_id, one.entry("B").id)
    one.remove("B")
    obstacle = Obstacle.all[each(0..Obstacle.all.size)]
    reason = match obstacle {
      :closed => {
        one.remove("C")
        one.release(1)
        two.release(1)
        "Vol. 5, No. 1 is closed, since Vol. 5, No. 2 has released pages."
      }
      :id_taken => {
        two.add("b", "4")
        "B is already in Vol. 5, No. 2."
      }
      :moved_on | :removed_elsewhere => {
        one.put_back("B")
        one.transfer("B", two)
        if obstacle is :removed_elsewhere { two.remove("B") }
        "That article is no longer on this list. The history says what happened to it."
      }
    }

    before = [one, two].map(it => (it.board(), it.removed(), it.history()))
    expect one.manager.send(putting_back) fails e and e.message == reason
    expect [one, two].map(it => (it.board(), it.removed(), it.history())) == before
  })
}

test "an article can go back just behind released ones" {
  play(() => {
    office = copy volume_with(["10 4 6"])[0]
    (code, released) = each(("B", 1), ("C", 2))
    office.remove(code)
    office.release(released)
    office.put_back(code)
    expect office.board().entries.map(it => it.span.label()) == ["1–10", "11–14", "15–20"]
  })
}

test "an article goes last if the one that followed it has been released" {
  play(() => {
    office = copy volume_with(["10 4? 5 6", "3"])[0]
    (released, expected): (Size, List<Text>) = each(
      (2, ["A 1–10 released", "C 11–15 released", "D 16–21 ready", "B 22–25 blocking"]),
      (1, ["A 1–10 released", "B 11–14 blocking", "C 15–19 waiting", "D 20–25 waiting"]),
    )
    office.remove("B")
    office.release(released)
    office.put_back("B")
    expect office.order() == expected
  })
}

test "a count that changed before a removal still stops an older release preview" {
  play(() => {
    office = four_articles()
    releasing = Server.releases.release(office.issue_id, office.board().releasable)
    is_changed = each(false, true)
    if is_changed {
      for pages in [5, 4] { office.report("B", pages) }
    }

    office.remove("B")
    office.put_back("B")
    if is_changed {
      expect office.manager.send(releasing) fails e and e.message.contains("B was changed")
    } else {
      office.manager.send(releasing)
    }
  })
}

// ## Through the page

test "everyone who is signed in sees the list, once there's something in it" with test_tabs {
  play(() => {
    office = four_articles()
    who = each(0..3)
    reader = [office.manager, office.editor, joined("vi")][who]
    tab = reader.open_tab(office.address())
    expect not tab.is_visible("Removed articles")
    office.remove("B")
    office.remove("C")
    tab.reload()
    expect tab.is_visible("Removed articles")
    expect tab.texts(css(".removed li div")) == ["Paper C C · 6 pages", "Paper B B · 4 pages"]
    expect tab.count(css(".removed button")) == (if who == 0 { 2 } else { 0 })

    expect anonymous().send(Server.board.removed(office.issue_id)) fails e and e.kind is :signed_out
    expect not anonymous().open_tab(office.address()).screen().contains("Paper")
  })
}

test "the sample's blocker is removed and put back, and its volume follows" with test_tabs {
  play(() => {
    (three, four) = sample_issues()
    was = three.entry("JC-0398")
    (tab, volume) = (three.manager.open_tab(three.address()), three.editor.open_tab("/volumes/1"))
    tab.click("More for JC-0398")
    tab.click("Remove")
    expect tab.has_text(css("dialog"), "It can be put back")
    tab.click("Remove it")
    expect tab.texts(css(".removed li div"))
      == ["Metal–organic frameworks for direct air capture JC-0398 · 26 pages"]
    expect becomes_true(10s, () => volume.texts(css(".figure"))[..2] == ["Page 267", "JC-0440"])
    expect volume.texts(css(".volume-issue .folio"))[2] == "~288–327"

    tab.click("Put back JC-0398")
    expect tab.texts(css(".entry .code"))[4] == "JC-0398"
    expect tab.texts(css(".entry .pages"))[4] == "~241–266"
    expect three.entry("JC-0398") == was and not tab.is_visible("Removed articles")
    expect becomes_true(10s, () => volume.texts(css(".figure"))[..2] == ["Page 240", "JC-0398"])
    expect volume.texts(css(".volume-issue .folio"))[2] == "~314–353"

    tab.click("History")
    expect tab.texts(css(".history p"))[..2] == [
      "Managing editor put JC-0398 back, at place 5",
      "Managing editor removed JC-0398, “Metal–organic frameworks for direct air capture”",
    ]
    expect four.history() == ["loaded this sample issue"]

    tab.visit(four.address())
    expect tab.texts(css(".alert")) == [
      "This issue is waiting for Vol. 1, No. 3, which isn't fully released. Vol. 1 is held up by JC-0398, in No. 3.",
    ]
    tab.click("JC-0398, in No. 3")
    expect tab.texts(css("h1")) == ["Vol. 1, No. 3"]
  })
}

test "the sample's blocker goes back last, once what it held up is released" with test_tabs {
  play(() => {
    (three, _) = sample_issues()
    was = three.entry("JC-0398")
    three.remove("JC-0398")
    three.release(three.board().releasable.size)
    tab = three.manager.open_tab(three.address())
    expect tab.texts(css(".figure"))[0] == "Page 267"

    tab.click("Put back JC-0398")
    expect tab.texts(css(".entry .code")).last() == "JC-0398"
    expect tab.texts(css(".entry .pages")).last() == "~288–313"
    now = three.entry("JC-0398")
    expect now.details == was.details and now.report == was.report
    expect three.history()[0] == "put JC-0398 back, at place 11"
    expect three.order().has("JC-0427 241–249 released") and not tab.is_visible("Removed articles")

    tab.visit("/volumes/1")
    expect tab.texts(css(".figure"))[..2] == ["Page 267", "JC-0440"]
    expect tab.texts(css(".volume-issue .folio"))[2] == "~314–353"
  })
}

test "the second managing editor to press is told that it's already back" with test_tabs {
  play(() => {
    office = four_articles()
    office.remove("B")
    first = office.manager.open_tab(office.address())
    second = invited("jo", :managing_editor).0.open_tab(office.address())

    // The one who presses sooner may still reach the server later.
    if each(false, true) {
      second.set_network(:late_request(5s))
      second.click("Put back B")
      first.click("Put back B")
    } else {
      first.click("Put back B")
      second.click("Put back B")
    }

    // The reason has to outlast the row that was pressed.
    expect becomes_true(10s, () => not second.is_visible("Removed articles"))
    expect second.screen().contains("B is already back in this issue.")
    wait(10s)  // The page has sent a late press again, and the first try is still to arrive.
    expect office.codes() == "ABCD"
    lines = office.manager.send(Server.history.page(office.issue_id, "")).lines
    expect lines.filter(it => it.summary.starts_with("put")).map(it => it.name)
      == ["Managing editor"]
  })
}

test "a press whose reply is lost puts the article back once, with no refusal" with test_tabs {
  play(() => {
    office = four_articles()
    office.remove("B")
    tab = office.manager.open_tab(office.address())
    tab.set_network(:lost_reply(1))
    tab.click("Put back B")
    expect becomes_true(30s, () => tab.texts(css(".entry .code")) == ["A", "B", "C", "D"])
    expect not tab.screen().contains("already back")
    expect office.history()[..2] == ["put B back, at place 2", "removed B, “Paper B”"]
  })
}

test "a deleted issue's board puts nothing back, even if its number is in use again"
    with test_tabs {
  play(() => {
    office = office_at("").with_issue(1, volume: 6, first_page: 1)
    office.add("F", "3")
    office.remove("F")
    (tab, stale) =
      (office.manager.open_tab(office.address()), office.manager.open_tab(office.address()))
    stale.set_network(:late_request(20s))
    stale.click("Put back F")
    tab.click("Edit issue")
    tab.click("Delete this issue")
    expect tab.is_visible("Any articles that were removed from it can't be put back after that.")
    tab.click("Delete it")
    again = office.with_issue(1, volume: 6, first_page: 1)
    expect becomes_true(30s, () => stale.screen().contains("It may have been deleted."))
    wait(30s)
    expect again.order() + again.removed() == []
    expect office.manager.send(Server.issues.list()).map(it => it.id) == [again.issue_id]
    expect office.history()[0] == "deleted Vol. 6, No. 1"
  })
}

// ## The question before a removal

test "in a closed issue, the question says that the removal is final, and why" with test_tabs {
  saved = [
    issue_of("10 4", released: 1, volume: 5, number: 1, first_page: 1),
    issue_of("10", released: 1, volume: 5, number: 2, first_page: 15, id_prefix: "2"),
  ]
  play_on(saved, () => {
    office = office_at("Vol. 5, No. 1")
    tab = office.manager.open_tab(office.address())
    tab.click("More for B")
    tab.click("Remove")
    expect tab.texts(css("dialog p")) == [
      "The articles behind it move up. Vol. 5, No. 1 is closed, since Vol. 5, No. 2 has released pages. So this removal is final.",
    ]

    tab.click("Cancel")
    office.release(1)
    expect office.order() == ["A 1–10 released", "B 11–14 released"]
  })
}

// An issue as an older build may have saved it, whatever the others had released.
data OldIssue { is_in_volume: Bool, has_release: Bool }

type OldPlace = Int where 0 <= it <= 2

test "the question promises that an article can be put back just if it then can" (
  old_issues: [OldIssue; 3],
  place: OldPlace,
) with test_tabs {
  set_time_limit(5m)
  saved = List.filled_by(
    3,
    i => issue_of(
      if i == place { "10 4" } else { "10" },
      released: Int(old_issues[i].has_release),
      volume: if old_issues[i].is_in_volume { 5 } else { 6 },
      number: i + 1,
      first_page: 1 + 100 * i,
      id_prefix: "{i}",
    ),
  )

  play_on(saved, () => {
    office = office_at(saved[place].details.name())
    tab = office.manager.open_tab(office.address())
    tab.click("More for B")
    tab.click("Remove")
    question = tab.texts(css("dialog p")).join(" ")
    tab.click("Remove it")
    office.put_back("B") catch refusal {
      expect not question.contains("put back")
      expect question.contains(refusal.message) and question.contains("final")
      return
    }

    expect question.contains("can be put back") and not question.contains("final")
  })
}
