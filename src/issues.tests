import test_tabs { css }
import server/scenarios
import ./account { joined, signed_in }
import ./issue { issue_of }
import ./main { play, play_on }
import ./office { office_at, office_with }

test "a managing editor sets up an issue, but not the same one twice" with scenarios, test_tabs {
  play(() => {
    tab = signed_in("admin").open_tab("/")
    for is_first in [true, false] {
      tab.visit("/")
      tab.click("New issue")
      tab.type("Volume", "58")
      tab.type("Number", "3")
      expect tab.is_visible("First page") == is_first
      if is_first { tab.type("First page", "101") }
      tab.click("Create issue")
    }

    expect tab.is_visible("Vol. 58, No. 3 already exists.")
    viewer = joined("vi").open_tab("/")
    expect viewer.texts(css(".issue-card h2")) == ["Vol. 58, No. 3"]
    expect not viewer.is_visible("New issue")
  })
}

test "the first page can change until there's a release, and then only the date can"
    with scenarios, test_tabs {
  play(() => {
    office = office_with("4 6")
    tab = office.manager.open_tab(office.address())
    tab.click("Edit issue")
    tab.type("First page", "201")
    tab.click("Save")
    expect tab.texts(css(".entry .pages")) == ["201–204", "205–210"]

    tab.click("Edit issue")
    tab.type(each("First page", "Volume", "Number"), "7")
    office.release(1)
    tab.click("Save")
    expect tab.is_visible(
      "Pages have been released, so the volume, number and first page can't change."
    )
    tab.click("Cancel")

    tab.click("Edit issue")
    expect tab.is_disabled("First page")
    tab.type("Press date", "2027-03-12")
    tab.click("Save")
    expect tab.is_visible("2 articles · 10 pages from page 201 · Press date Mar 12, 2027")
  })
}

test "an issue can't be given another's volume and number" with scenarios {
  play(() => {
    office = office_with("").with_issue(4)
    was = copy office.board().details
    renumbering =
      Server.issues.update(office.issue_id, Edit.of(was, IssueDetails { ..was, number: 3 }), none)
    expect office.manager.send(renumbering) fails e
      and e.message == "Vol. 58, No. 3 already exists."
  })
}

test "only an empty issue can be deleted" with scenarios, test_tabs {
  play(() => {
    office = office_with("4?")
    deleting = Server.issues.delete(office.issue_id, Seen.of(office.board().details))
    expect office.manager.send(deleting) fails e and e.message.contains("has articles in it")
    tab = office.manager.open_tab(office.with_issue(4).address())
    tab.click("Edit issue")
    tab.click("Delete this issue")
    tab.click("Delete it")
    expect tab.texts(css(".issue-card h2")) == ["Vol. 58, No. 3"]
  })
}

test "an issue isn't deleted if it has been renumbered since it was shown" with scenarios {
  play(() => {
    office = office_with("")
    was = copy office.board().details
    change = Edit.of(was, IssueDetails { ..was, number: 4 })
    _ = office.manager.send(Server.issues.update(office.issue_id, change, none))
    expect office.manager.send(Server.issues.delete(office.issue_id, Seen.of(was))) fails e
      and e.code == "changed_elsewhere"
    expect office.board().name == "Vol. 58, No. 4"
  })
}

test "two issues of a volume can't release the same page, but two volumes can" with scenarios {
  play_on(
    [issue_of("4 1"), issue_of("6", released: 1, number: 4, first_page: 105, id_prefix: "4")],
    () => {
      office = office_at("Vol. 58, No. 3")
      other = office.with_issue(1, volume: 59, first_page: 101)
      other.add("Z", "6")
      other.release(1)

      expect office.release(2) fails e
        and e.message == "That would overlap Vol. 58, No. 4, which has released pages 105–110."
      office.release(1)
    },
  )
}

test "an issue starts where the last one ends, so its board has nothing to warn of"
    with scenarios, test_tabs {
  play(() => {
    office = office_with("4 6?")
    next = office.with_issue(4)
    next.add("Z", "3")
    tab = office.manager.open_tab(next.address())
    expect tab.texts(css(".alert")) == [
      "This issue is waiting for Vol. 58, No. 3, which isn't fully released. Vol. 58 is held up by B, in No. 3.",
    ]

    office.report("B", 5)
    office.release(2)
    tab.reload()
    expect tab.count(css(".alert")) == 0 and next.order() == ["Z 110–112 ready"]
  })
}

test "the board warns of a saved gap after an issue that's empty, or a number that's skipped"
    with scenarios, test_tabs {
  var saved: List<Issue> = [
    issue_of("4 6", released: 2),
    issue_of("3", released: 1, number: 5, first_page: 200, id_prefix: "5"),
  ]
  if each(false, true) { saved.push(issue_of("", number: 4, first_page: 111)) }
  play_on(saved, () => {
    tab = signed_in("admin").open_tab("/issues/Vol. 58, No. 5")
    expect tab.texts(css(".alert.warning"))
      == ["Vol. 58, No. 3 ends on page 110, but this issue starts on page 200."]
  })
}

test "a release warns if it stops short of the next issue's released pages"
    with scenarios, test_tabs {
  next = issue_of("3", released: 1, number: 4, first_page: 111, id_prefix: "4")
  play_on([issue_of("4 6?"), next], () => {
    office = office_at("Vol. 58, No. 3")
    office.report("B", 5)
    tab = office.manager.open_tab(office.address())
    tab.click("Preview release")
    expect tab.texts(css("dialog .alert.warning")) == [
      "Vol. 58, No. 4 has been released from page 111, but this issue is expected to end on page 109.",
    ]
  })
}

test "the list says what holds each issue up, and suggests the next" with scenarios, test_tabs {
  play(() => {
    office = office_with("4 10? 6! 2 3!")
    done = office.with_issue(2)
    done.add("Z", "10")
    done.release(1)
    tab = office.manager.open_tab("/")
    expect tab.texts(css(".issue-card p"))
      == ["Held up by B, “Paper B”, with 2 finished articles behind it."]
    expect tab.is_visible("1 ready to release") and tab.is_visible("1 article, pages 101–110")
    tab.click("New issue")
    expect (tab.value("Volume"), tab.value("Number")) == ("58", "4")
  })
}
