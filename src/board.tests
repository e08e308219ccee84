// These scenes read the board as people see it, and compare it with figures worked out by hand.
import test_tabs { BrowserTab, css }
import server/scenarios { becomes_true, wait }
import ./main { play }
import ./office { office_with }
import ./people { invited }

with scenarios

test "each row shows its article's pages, stage, count and standing" with test_tabs {
  play(() => {
    office = office_with("4! 10? 1 3?")
    tab = office.editor.open_tab(office.address())
    expect tab.is_visible("4 articles · 18 pages from page 101")
    expect tab.texts(css(".entry .pages")) == ["101–104", "~105–114", "~115", "~116–118"]
    expect tab.texts(css(".entry .stage")) == ["Finished", "Accepted", "Corrections", "Accepted"]
    expect tab.texts(css(".entry .count"))
      == ["4 pages, firm", "About 10 pages", "1 page, firm", "About 3 pages"]
    expect tab.texts(css(".entry .standing"))
      == ["Ready to release", "Blocking", "Waiting", "Not firm yet"]
  })
}

test "an article is added, its editor reports, and the other screen follows" with test_tabs {
  play(() => {
    office = office_with("")
    manager = office.manager.open_tab(office.address())
    expect manager.has_text(css(".empty"), "no articles yet")
    manager.click("Add article")
    manager.type("Title", "Paper A")
    manager.type("Manuscript ID", "A")
    manager.type("Kind", "Review")
    manager.type("Editor", "pia")
    manager.type("Estimated pages", "20")
    manager.click("Add to the end")
    expect manager.is_visible("A · Review · pia")

    editor = office.editor.open_tab(office.address())
    editor.click("Report on A")
    editor.type("Page count", "22")
    editor.click("This count is firm")
    editor.click("Save report")
    expect becomes_true(10s, () => manager.texts(css(".entry .pages")) == ["101–122"])
  })
}

test "a report's mistakes are explained" with test_tabs {
  play(() => {
    office = office_with("10?")
    tab = office.editor.open_tab(office.address())
    tab.click("Report on A")
    tab.type("Page count", "0")
    tab.click("Save report")
    expect tab.is_visible("Enter a whole number of pages, from 1 to 999.")
    tab.type("Page count", "9")
    tab.type("Stage", "Finished")
    tab.click("Save report")
    expect tab.is_visible("A finished article needs a firm page count.")
    expect office.entry("A").report.pages == 10
  })
}

test "a half-typed date doesn't stop a count from being made firm" with test_tabs {
  play(() => {
    office = office_with("10?")
    tab = office.editor.open_tab(office.address())
    tab.click("Report on A")
    tab.type("Expected to be firm by", "0027-03-05")
    tab.click("This count is firm")
    tab.click("Save report")
    expect office.entry("A").report == Report { pages: 10, is_firm: true }
  })
}

test "a good date is kept if a count is made firm and that's taken back" with test_tabs {
  play(() => {
    office = office_with("10?")
    tab = office.editor.open_tab(office.address())
    tab.click("Report on A")
    tab.type("Expected to be firm by", "2027-03-05")
    for _ in 0..2 { tab.click("This count is firm") }
    tab.click("Save report")
    expect tab.texts(css(".due")) == ["Due Mar 5"]
  })
}

test "a report doesn't silently overwrite one that was made meanwhile" with test_tabs {
  play(() => {
    office = office_with("10?")
    tab = office.manager.open_tab(office.address())
    tab.click("Report on A")
    tab.type("Page count", "11")
    office.report("A", 14)
    tab.click("Save report")
    expect tab.has_text(css("dialog"), "while you were editing")
    expect office.entry("A").report.pages == 14
  })
}

test "a viewer, or the editor of other articles, gets no buttons" with test_tabs {
  play(() => {
    office = office_with("4 10? 6")
    tab = invited("vi", each(:viewer, :production_editor)).0.open_tab(office.address())
    expect tab.count(css(".entry")) == 3
    expect tab.count(css(".order button")) == 0 and tab.count(css("main > header button")) == 0
  })
}

test "the strip draws each article as wide as it is long" with test_tabs {
  play(() => {
    office = office_with("5 10 20? 15 5? 5")
    office.release(1)
    tab = office.editor.open_tab(office.address())
    widths = tab.bounding_boxes(css(".block")).map(box => box.width)
    expect widths.map(width => (5.0 * width / widths[0]).round())
      == [5.0, 10.0, 20.0, 15.0, 5.0, 5.0]
    expect tab.texts(css(".block")) == ["101", "106", "116", "~136", "~151", "~156"]
    expect tab.texts(css(".block.is-blocking")) == ["116"]
    expect tab.texts(css(".legend li")) == [
      "Released 5 pp.",
      "Ready to release 10 pp.",
      "Blocking 20 pp.",
      "Waiting 20 pp.",
      "Not firm yet 5 pp.",
    ]
  })
}

fn leave_for_a_day(tab: BrowserTab) {
  tab.hide()
  wait(24h)
  tab.show()
  wait(1m)
}

test "a board that's left open notices when its dates have passed" with test_tabs {
  set_time_limit(120s)
  play(() => {
    office = office_with("10?")
    tab = office.manager.open_tab(office.address())
    tab.click("Edit issue")
    tab.type("Press date", "2027-03-01")
    tab.click("Save")
    tab.click("Report on A")
    tab.type("Expected to be firm by", "2027-03-02")
    tab.click("Save report")
    expect tab.texts(css(".countdown, .due")) == ["Goes to press today", "Due Mar 2, after press"]
    leave_for_a_day(tab)
    expect tab.texts(css(".countdown, .due")) == ["1 day past press date", "Due Mar 2, after press"]
    leave_for_a_day(tab)
    expect tab.texts(css(".countdown, .due")) == ["2 days past press date", "Was due Mar 2"]

    tab.click("Report on A")
    tab.click("This count is firm")
    tab.click("Save report")
    expect office.entry("A").report.firm_by is none
  })
}

test "a count that's due in another year says which" with test_tabs {
  play(() => {
    office = office_with("10?")
    tab = office.editor.open_tab(office.address())
    for (day, shown) in [
      ("2028-03-05", "Due Mar 5, 2028"),
      ("2026-03-05", "Was due Mar 5, 2026"),
      ("2027-12-31", "Due Dec 31"),
    ] {
      tab.click("Report on A")
      tab.type("Expected to be firm by", day)
      tab.click("Save report")
      expect tab.texts(css(".due")) == [shown]
    }
  })
}

test "the contents, and their spreadsheet, have only released pages" with test_tabs {
  play(() => {
    office = office_with("4 1 6 10?")
    office.release(2)
    tab = office.editor.open_tab(office.address())
    tab.click("Contents")
    expect tab.texts(css("td strong")) == ["Paper A", "Paper B"]
    expect tab.texts(css("td .folio")) == ["101–104", "105"]
    expect tab.has_text(css("main"), "That leaves out 2 articles.")
    tab.click("Download CSV")
    expect tab.downloads()[0].text().lines()[1..]
      == ["A,Article,Paper A,,101,104", "B,Article,Paper B,,105,105"]
  })
}

// Excel only reads a CSV file as UTF-8 if it begins with a byte-order mark.
test "the spreadsheet keeps its subscripts and accents when it's opened in Excel" with test_tabs {
  play(() => {
    office = office_with("")
    office.add("A", "4")
    office.correct("A", it => { (it.title, it.authors) = ("CO₂", "Novák") })
    office.release(1)
    tab = office.editor.open_tab("{office.address()}?show=contents")
    tab.click("Download CSV")
    sheet = tab.downloads()[0].body.utf8_lossy()
    expect sheet.starts_with("\u{feff}Manuscript,Kind,Title,Authors,First page,Last page\r\n")
    expect sheet.lines()[1..] == ["A,Article,CO₂,Novák,101,104"]
  })
}
