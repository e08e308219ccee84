import test_tabs { css }
import server/scenarios
import ./account { signed_in }
import ./main { play }

test "the sample loads once, and shows an issue that's held up" with scenarios, test_tabs {
  play(() => {
    manager = signed_in("admin")
    tab = manager.open_tab("/")
    tab.click("Load sample issues")
    tab.click("Vol. 1, No. 3")
    expect tab.texts(css(".figure")) == ["Page 240", "JC-0398", "5 finished articles"]
    expect manager.send(Server.sample.load()) fails e
      and e.message.contains("while there are no issues")
  })
}

// Keep this in step with "An example" in README.md.
test "README.md's example runs as shown" with scenarios, test_tabs {
  play(() => {
    tab = signed_in("admin").open_tab("/")
    tab.click("Load sample issues")
    tab.click("Vol. 1, No. 3")
    expect tab.texts(css(".figure")) == ["Page 240", "JC-0398", "5 finished articles"]
    expect tab.has_text(css(".blocker"), "About 26 pages")
    expect tab.texts(css(".entry .pages"))[..5]
      == ["213–214", "215–226", "227–230", "231–240", "~241–266"]
    expect tab.is_visible("2 released, 2 ready to release")

    tab.click("Preview the move")
    expect tab.texts(css(".to-end hgroup p")) == [
      "That frees 3 articles, and numbering can go to page 267. The next to block would be JC-0440.",
    ]
    expect tab.texts(css(".to-end li .code, .to-end .folio"))
      == ["JC-0427", "241–249", "JC-0431", "250–254", "JC-0434", "255–267"]
    expect tab.is_visible("If JC-0398 is held over to Vol. 1, No. 4")

    tab.click("Move it to the end")
    expect tab.texts(css(".figure")) == ["Page 267", "JC-0440", "2 finished articles"]
    expect tab.texts(css(".entry .pages")).last() == "~288–313"

    tab.click("Preview release")
    expect tab.count(css("dialog .folio")) == 5
    tab.click("Release pages 227–267")
    expect tab.is_visible("Released pages 227–267.")
    expect tab.is_visible("7 released, 0 ready to release")
    tab.click("Contents")
    expect tab.count(css("td .folio")) == 7
  })
}
