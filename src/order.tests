import test_tabs { css }
import server/scenarios { wait }
import ./main { play }
import ./office { office_with }

with scenarios

test "the board names the blocker, counts what waits, and previews its move" with test_tabs {
  play(() => {
    office = office_with("4! 2 10? 6! 3 8? 5! 1!")
    office.release(1)
    tab = office.manager.open_tab(office.address())
    expect tab.texts(css(".reach p"))
      == ["Page 106", "That covers 2 of 8 articles.", "1 released, 1 ready to release"]
    expect tab.texts(css(".blocker p")) == ["C", "Paper C", "About 10 pages · Accepted · pia"]
    expect tab.texts(css(".waiting p")) == [
      "3 finished articles",
      "And 1 still in production, with a firm count.",
      "Moving it to the end would free 2 of 4.",
      "It can't be held over, since this volume has no next issue.",
    ]

    tab.click("Preview the move")
    expect tab.is_visible(
      "That frees 2 articles, and numbering can go to page 115. The next to block would be F."
    )
    expect tab.texts(css("dialog .folio")) == ["107–112", "113–115"]
    expect tab.attribute(css(".comparison .strip:last-child"), "aria-label")
      == "Released: 4 pages, Ready to release: 11 pages, Blocking: 8 pages, Waiting: 6 pages, Not firm yet: 10 pages"
    expect office.entry("C").standing is :blocking

    tab.click("Move it to the end")
    expect tab.is_visible("Moved C to the end.")
    expect tab.texts(css(".entry .code")).join("") == "ABDEFGHC"
    expect tab.texts(css(".figure")) == ["Page 115", "F", "2 finished articles"]
    expect tab.is_visible("1 released, 3 ready to release")
  })
}

test "the board is right when the blocker is first, last or gone" with test_tabs {
  play(() => {
    office = office_with("10? 8? 5! 2?")
    tab = office.editor.open_tab(office.address())
    expect tab.texts(css(".figure")) == ["No page yet", "A", "1 finished article"]
    tab.click("Preview the move")
    expect tab.is_visible("That frees nothing yet. The next to block would be B.")
    expect not tab.is_visible("Move it to the end")

    office.report("A", 10)
    office.report("B", 8)
    tab.reload()
    expect tab.texts(css(".figure")) == ["Page 123", "D", "0 finished articles"]
    expect not tab.is_visible("Preview the move")

    office.report("D", 3)
    tab.reload()
    expect tab.texts(css(".figure")) == ["Page 126", "Nothing"]
  })
}

test "an article that has stopped blocking isn't sent to the end by an old preview" {
  play(() => {
    office = office_with("10? 6 8? 5")
    preview = office.move_preview()
    office.report("A", 10)
    expect office.move_blocker(preview) fails e and e.message.contains("nothing was moved")
    office.report("C", 8)
    expect office.move_blocker(preview) fails e and e.message.contains("nothing needs to move")
    expect office.order()[0] == "A 101–110 ready"
  })
}

test "an article goes just before the one that's named, unless either is released" {
  play(() => {
    office = office_with("4 5 6 7")
    office.release(1)
    office.move("B", "D")
    expect office.order()[1..] == ["C 105–110 ready", "B 111–115 ready", "D 116–122 ready"]
    office.move("D", "C")
    office.move("C", none)
    expect office.order()[1..] == ["D 105–111 ready", "B 112–116 ready", "C 117–122 ready"]
    expect office.move("A", none) fails e and e.message.ends_with("it can't be moved.")
    expect office.move("B", "A") fails e and e.message.ends_with("nothing can go in front of it.")
  })
}

test "a row is moved by its handle or its menu, and a released one has no handle" with test_tabs {
  play(() => {
    office = office_with("4 10? 6 3")
    office.release(1)
    tab = office.manager.open_tab(office.address())
    expect not tab.is_visible("Move A")
    tab.press_in("Move B", "space")
    tab.press("down")
    tab.press("space")
    expect tab.texts(css(".entry .code")).join("") == "ACBD"

    tab.click("More for D")
    tab.click("Move ahead of the blocker")
    expect tab.texts(css(".entry .code")).join("") == "ACDB"
    expect tab.texts(css(".entry .pages")) == ["101–104", "105–110", "111–113", "~114–123"]
  })
}

test "a move that's overtaken by a release goes back, and says why" with test_tabs {
  play(() => {
    office = office_with("4 6")
    tab = office.manager.open_tab(office.address())
    tab.set_network(:late_request(2s))
    tab.click("More for A")
    tab.click("Move to the end")
    expect tab.texts(css(".entry .code")) == ["B", "A"]
    office.release(1)
    wait(10s)
    expect tab.texts(css(".entry .code")) == ["A", "B"]
    expect tab.has_text(css("body"), "A has been released as pages 101–104, so it can't be moved.")
  })
}
