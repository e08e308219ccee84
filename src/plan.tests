// These scenes read a volume's figures as people see them. The answers are worked out by hand.
import test_tabs { css }
import server/scenarios { becomes_true }
import ./account { joined, signed_in }
import ./issue { issue_of }
import ./main { play, play_on }
import ./office { office_at, volume_with }
import ./sample

with scenarios, test_tabs

test "anyone reaches a volume from the list or a board, and sees what waits in each issue" {
  play(() => {
    issues = volume_with(["10! 20? 5!", "6! 4! 8? 3!", "7!"])
    is_from_list = each(true, false)
    tab = joined("vi").open_tab(if is_from_list { "/" } else { issues[2].address() })
    tab.click(if is_from_list { "Vol. 5" } else { "All of Vol. 5" })
    expect tab.texts(css(".figure")) == ["Page 10", "B", "5 firm articles"]
    expect tab.texts(css(".volume-issue h2, .volume-issue .folio"))
      == ["No. 1", "~1–35", "No. 2", "~36–56", "No. 3", "~57–63"]
    expect tab.texts(css(".waits")) == [
      "1 firm article waits, finished",
      "3 firm articles wait, 3 of them finished",
      "1 firm article waits, finished",
    ]
    expect tab.texts(css(".block")) == ["1", "11", "~31", "~36", "~42", "~46", "~54", "~57"]

    issues[0].report("B", 22)
    expect becomes_true(10s, () => tab.texts(css(".figure")) == ["Page 47", "F", "2 firm articles"])
    expect tab.texts(css(".volume-issue .folio")) == ["1–37", "~38–58", "~59–65"]
  })
}

test "the sample's volume counts firm and finished articles apart" {
  play(() => {
    manager = signed_in("admin")
    manager.send(Server.sample.load())
    tab = manager.open_tab("/volumes/1")
    expect tab.texts(css(".figure")) == ["Page 240", "JC-0398", "6 firm articles"]
    expect tab.is_visible("5 finished articles among them.")
    expect tab.texts(css(".waits"))
      == ["5 firm articles wait, 5 of them finished", "1 firm article waits, not finished"]
  })
}

test "an empty issue is named if it has articles after it, and comes before any estimate" {
  play(() => {
    issues = volume_with(["10!", "", "5!", ""], first_page: 101)
    tab = issues[0].editor.open_tab("/volumes/5")
    expect tab.texts(css(".figure")) == ["Page 110", "Vol. 5, No. 2", "1 firm article"]
    expect tab.texts(css(".volume-issue .folio"))
      == ["101–110", "No articles yet", "~111–115", "No articles yet"]

    issues[2].add("Z", "2?")
    tab.reload()
    expect tab.texts(css(".figure")) == ["Page 110", "Vol. 5, No. 2", "1 firm article"]
    issues[2].remove("Z")
    issues[1].delete()
    tab.reload()
    expect tab.texts(css(".figure")) == ["Page 115", "Nothing"]
  })
}

test "a volume's numbering stops at an issue that would start after page 999,999" {
  play(() => {
    issues = volume_with(["10!", "2!"], first_page: 999_990)
    tab = issues[0].editor.open_tab("/volumes/5")
    expect tab.texts(css(".figure")) == ["Page 999999", "Vol. 5, No. 2", "1 firm article"]
    issues[0].report("A", 9)
    tab.reload()
    expect tab.texts(css(".figure")) == ["Page 1000000", "Nothing"]
  })
}

test "a volume has no screen until it has an issue, and no page until that has a firm count" {
  play(() => {
    tab = volume_with([""])[0].editor.open_tab("/volumes/5")
    expect tab.texts(css(".figure")) == ["No page yet", "Nothing"]
    tab.visit("/volumes/6")
    expect tab.is_visible("That volume has no issues.")
  })
}

test "a saved volume has no figures while a release is ahead of its turn" {
  saved = [
    issue_of("10"),
    issue_of("5 2?", released: 1, number: 4, first_page: 111, id_prefix: "4"),
  ]
  play_on(saved, () => {
    three = office_at("Vol. 58, No. 3")
    tab = three.editor.open_tab("/volumes/58")
    expect tab.count(css(".figure")) == 0
      and tab.has_text(css(".alert"), "only each board has figures")
    expect tab.texts(css(".volume-issue .folio")) == ["101–110", "~111–117"]
    three.release(1)
    tab.reload()
    expect tab.texts(css(".figure")) == ["Page 115", "B", "0 firm articles"]
  })
}

// ## On the boards

test "the blocker's board adds what waits in later issues, and later boards link to it" {
  play(() => {
    issues = volume_with(["2!", "10! 20? 5!", "6! 4 8? 3!", "7!"])
    tab = issues[0].editor.open_tab(issues[0].address())
    expect tab.count(css(".volume-blocker")) == 0

    tab.visit(issues[2].address())
    expect tab.texts(css(".figure")) == ["No page yet", "G", "1 finished article"]
    tab.visit(issues[each(2, 3)].address())
    expect tab.texts(css(".volume-blocker")) == ["Vol. 5 is held up by C, in No. 2."]
    tab.click("C, in No. 2")
    expect tab.texts(css("h1, .figure"))
      == ["Vol. 5, No. 2", "No page yet", "C", "1 finished article"]
    expect tab.texts(css(".volume-blocker"))
      == ["C holds up the volume. In later issues, 4 firm articles wait, 3 of them finished."]
  })
}

test "boards name an empty issue that holds up the volume" {
  play(() => {
    issues = volume_with(["10!", "", "5!"])
    tab = issues[2].editor.open_tab(issues[2].address())
    tab.click("No. 2, which is empty")
    expect tab.texts(css(".volume-blocker"))
      == ["This empty issue holds up the volume. In later issues, 1 firm article waits, finished."]
  })
}

test "a board has one notice, even if the issue that it waits for isn't the blocker's" {
  play(() => {
    issues = volume_with(["2!", "20?", "6!"])
    waiting = "This issue is waiting for Vol. 5, No. 1, which isn't fully released."
    tab = issues[2].editor.open_tab(issues[2].address())
    expect tab.texts(css(".alert")) == ["{waiting} Vol. 5 is held up by B, in No. 2."]
    tab.click("B, in No. 2")
    expect tab.texts(css(".alert"))
      == ["{waiting} B holds up the volume. In later issues, 1 firm article waits, finished."]
    tab.visit(issues[0].address())
    expect tab.count(css(".alert")) == 0
  })
}

test "the blocker's board says so when nothing waits in later issues" {
  play(() => {
    one = copy volume_with(["10! 4? 5! 6!", ""])[0]
    expect one.editor.open_tab(one.address()).texts(css(".alert"))
      == ["B holds up the volume. In later issues, no firm article waits."]
  })
}

test "a volume can be numbered to its end while a later board has no page yet" {
  play(() => {
    two = copy volume_with(["10! 4! 5! 6!", "3!"])[1]
    tab = two.editor.open_tab("/volumes/5")
    expect tab.texts(css(".reach h2, .reach .figure")) == ["Numbering can go to", "Page 28"]
    tab.visit(two.address())
    expect tab.texts(css(".reach .figure")) == ["No page yet"]
    expect tab.texts(css(".blocker h2, .blocker p"))
      == ["Held up by", "Vol. 5, No. 1", "Every count in this issue is firm."]
  })
}
