import test_tabs { css }
import server/scenarios
import ./main { play }
import ./office { office_with }

test "the history says who did what to this issue, newest first" with scenarios, test_tabs {
  play(() => {
    office = office_with("10? 6!")
    office.with_issue(4).add("Z", "3")
    office.move_blocker(office.move_preview())
    office.release(1)
    office.report("A", 12, is_firm: false, stage: :accepted)
    tab = office.editor.open_tab(office.address())
    tab.click("History")
    expect tab.texts(css(".history p")) == [
      "pia reported on A: 10 → 12 pages",
      "Managing editor released B as pages 101–106",
      "Managing editor moved A to the end, which freed 1 article",
      "pia reported on B: Accepted → Finished, count is firm",
      "Managing editor added B, at about 6 pages",
      "Managing editor added A, at about 10 pages",
      "Managing editor set up the issue, starting at page 101",
    ]
  })
}

test "a long history's second page starts where the first ends" with scenarios, test_tabs {
  play(() => {
    office = office_with("1?")
    for pages in 2..=42 { office.report("A", pages, is_firm: false, stage: :accepted) }
    tab = office.editor.open_tab("{office.address()}?show=history")
    expect tab.texts(css(".history p")).last() == "pia reported on A: 2 → 3 pages"
    tab.click("Older")
    expect tab.texts(css(".history p")).first() == "pia reported on A: 1 → 2 pages"
  })
}

test "a correction to a released article gives the old text and the new" with scenarios, test_tabs {
  play(() => {
    office = office_with("10 4")
    office.correct("A", it => { (it.title, it.authors) = ("Nickle catalysis", "P. Novak") })
    office.release(1)
    office.correct("A", it => { it.title = "Nickel catalysis" })
    office.correct("A", it => { it.authors = "P. Novák" })
    office.correct("A", it => {
      (it.title, it.authors, it.editor_id) = ("Ni", "M. Chen", none)
    })

    office.correct("B", it => { it.title = "Another paper" })
    tab = office.editor.open_tab("{office.address()}?show=history")
    expect tab.texts(css(".history p"))[..4] == [
      "Managing editor edited B",
      "Managing editor edited A, title “Nickel catalysis” → “Ni”, authors “P. Novák” → “M. Chen”, and left it with no editor",
      "Managing editor edited A, authors “P. Novak” → “P. Novák”",
      "Managing editor edited A, title “Nickle catalysis” → “Nickel catalysis”",
    ]
  })
}
