import test_tabs { css, wait }
import server/scenarios { anonymous, becomes_true }
import ./main { play }
import ./office { Office, office_with, seen_for_transfer, two_issues, volume_with }
import ./people { invited }
import ./reports

with scenarios

test "a firm count lets numbering go on, and shifts the pages behind it" {
  play(() => {
    office = office_with("4! 10? 6 3?")
    expect office.order()
      == ["A 101–104 ready", "B 105–114 blocking", "C 115–120 waiting", "D 121–123 estimated"]
    office.report("B", 12)
    expect office.order()
      == ["A 101–104 ready", "B 105–116 ready", "C 117–122 ready", "D 123–125 blocking"]
  })
}

test "an article is reported on by its editor or a managing editor, and nobody else" {
  play(() => {
    office = office_with("10?")
    entry = office.entry("A")
    change = Edit.of(entry.report, Report { pages: 9, is_firm: true })
    reporting = Server.reports.save(office.issue_id, entry.id, change)
    expect anonymous().send(reporting) fails e and e.kind is :signed_out
    expect invited("vi").0.send(reporting) fails e and e.kind is :forbidden
    expect invited("raj", :production_editor).0.send(reporting) fails e and e.kind is :forbidden
    expect office.manager.send(reporting).pages == 9
  })
}

test "any production editor may report on an article that has no editor" {
  play(() => {
    office = office_with("")
    added = NewArticle { details: ArticleDetails { code: "A", title: "Paper A" }, pages: 4 }
    id = office.manager.send(Server.articles.add(office.issue_id, added))
    reporting =
      Server.reports.save(office.issue_id, id, Edit.of(Report { pages: 4 }, Report { pages: 5 }))
    expect invited("vi").0.send(reporting) fails e and e.kind is :forbidden
    expect office.editor.send(reporting).pages == 5
  })
}

test "an article isn't added twice, for a viewer to edit, or by a production editor" {
  play(() => {
    office = office_with("4").with_issue(4)
    var added = NewArticle { details: ArticleDetails { code: " a ", title: "Again" }, pages: 4 }
    expect office.manager.send(Server.articles.add(office.issue_id, added)) fails e
      and e.message.ends_with("is already in Vol. 58, No. 3.")

    added.details.code = "B"
    expect office.editor.send(Server.articles.add(office.issue_id, added)) fails e
      and e.kind is :forbidden

    added.details.editor_id = invited("vi").1
    expect office.manager.send(Server.articles.add(office.issue_id, added)) fails e
      and e.message.contains("isn't an editor")
  })
}

test "an article can't leave once it's released, or on a report that's out of date" {
  play(() => {
    office = office_with("4 10?")
    office.release(1)
    expect office.remove("A") fails e and e.message.ends_with("stay in this issue.")
    expect office.transfer("A", office.with_issue(4)) fails e
      and e.message.ends_with("stay in this issue.")
    expect office.transfer("B", office) fails e and e.message == "It's in that issue already."

    seen = office.entry("B")
    office.report("B", 9)
    expect office.remove_as_shown(seen) fails e and e.code == "changed_elsewhere"
    expect office.order() == ["A 101–104 released", "B 105–113 ready"]
  })
}

test "an article isn't sent to another issue on a report that's out of date" {
  play(() => {
    office = office_with("10?")
    (seen, next) = (office.entry("A"), office.with_issue(4))
    office.report("A", 9)
    moving =
      Server.articles.transfer(office.issue_id, seen.id, seen_for_transfer(seen), next.issue_id)
    expect office.manager.send(moving) fails e and e.code == "changed_elsewhere"
    expect office.order() + next.order() == ["A 101–109 ready"]
  })
}

type Part = code | title | authors | kind | editor | stage | pages | firmness | note

test "an article only leaves its issue if all of it is as it was shown" (
  changed: Part?,
  is_its_own: Bool,
  is_transfer: Bool,
) {
  set_time_limit(5m)
  play(() => {
    office = office_with("10? 4?")
    (shown, next) = (office.entry("A"), office.with_issue(4))
    if changed is some(part) {
      change_part(office, if is_its_own { "A" } else { "B" }, part)
    }

    {
      if is_transfer {
        office.transfer_as_shown(shown, next)
      } else {
        office.remove_as_shown(shown)
      }
    } catch e {
      expect e.code == "changed_elsewhere"
    }

    has_stayed = office.board().entries.any(it => it.id == shown.id)
    expect has_stayed == (changed is not none and is_its_own)
  })
}

fn change_part(office: Office, code: Str, part: Part) {
  was = office.entry(code)
  var details = copy was.details, report = copy was.report
  match part {
    :code => details.code = "Q"
    :title => details.title = "Another paper"
    :authors => details.authors = "P. Novák"
    :kind => details.kind = :review
    :editor => details.editor_id = none
    :stage => report.stage = :typesetting
    :pages => report.pages = 9
    :firmness => report.is_firm = true
    :note => report.note = "It isn't withdrawn after all."
  }

  (manager, issue_id) = (office.manager, office.issue_id)
  _ = manager.send(Server.articles.update(issue_id, was.id, Edit.of(was.details, details)))
  _ = manager.send(Server.reports.save(issue_id, was.id, Edit.of(was.report, report)))
}

test "until it's released, a manuscript ID can be corrected, but not to one that's taken" {
  play(() => {
    office = office_with("4 6")
    office.with_issue(4).add("Z", "3")
    entry = office.entry("A")
    for code in ["b", " z ", "a"] {
      change = Edit.of(entry.details, ArticleDetails { ..entry.details, code })
      correcting = Server.articles.update(office.issue_id, entry.id, change)
      if code == "a" {
        _ = office.manager.send(correcting)
      } else {
        expect office.manager.send(correcting) fails e
          and e.message.contains("is already in Vol. 58")
      }
    }

    expect office.order() == ["a 101–104 ready", "B 105–110 ready"]
  })
}

test "a released article's manuscript ID can't change, and nothing else in that edit is saved" {
  play(() => {
    office = office_with("10")
    office.release(1)
    code = each("X", "a")
    expect office.correct("A", it => { (it.code, it.title) = (code, "Another paper") }) fails e
      and e.message == "A has been released as pages 101–110, so its manuscript ID can't change."
    expect office.entry("A").details.title == "Paper A"
  })
}

// ## Through the page

test "an article is given to a new editor when its own has left" with test_tabs {
  play(() => {
    office = office_with("4")
    office.release(1)
    _ = invited("raj", :production_editor)
    office.manager.send(Server.people.set_disabled(office.editor_id, true))
    tab = office.manager.open_tab(office.address())
    for (field, text, shown) in [
      ("Kind", "Review", "A · Review · pia"), ("Editor", "raj", "A · Review · raj"),
    ] {
      tab.click("More for A")
      tab.click("Edit or reassign")
      expect tab.is_disabled("Manuscript ID")
      tab.type(field, text)
      tab.click("Save")
      expect tab.is_visible(shown)
    }
  })
}

test "a blocker goes to the next issue, and a withdrawn article is removed" with test_tabs {
  play(() => {
    office = office_with("10? 4 6")
    next = office.with_issue(4)
    (tab, editor) =
      (office.manager.open_tab(office.address()), office.editor.open_tab(office.address()))
    editor.click("Report on A")
    tab.click("More for A")
    tab.click("Move to another issue")
    tab.type("Issue", "Vol. 58, No. 4")
    tab.click("Move it")
    expect next.order() == ["A 111–120 blocking"]
    expect becomes_true(10s, () => editor.is_visible("That article is no longer in this issue."))

    tab.click("More for B")
    tab.click("Remove")
    tab.click("Remove it")
    expect tab.texts(css(".entry .pages")) == ["101–106"]
  })
}

test "an article isn't removed if it became another while the question was open" with test_tabs {
  play(() => {
    office = office_with("10? 4")
    tab = office.manager.open_tab(office.address())
    tab.click("More for A")
    tab.click("Remove")
    entry = office.entry("A")
    details = ArticleDetails { ..entry.details, code: "Q", title: "Another paper" }
    change = Edit.of(entry.details, details)
    _ = office.manager.send(Server.articles.update(office.issue_id, entry.id, change))
    expect becomes_true(10s, () => tab.texts(css(".entry .code")) == ["Q", "B"])
    expect tab.is_visible("Remove A?")
    tab.click("Remove it")
    expect office.order() == ["Q 101–110 blocking", "B 111–114 waiting"]
    expect tab.has_text(css("body"), "has changed")
  })
}

// ## Choosing another issue

test "an article goes to the issue that was shown, though a later one is set up" with test_tabs {
  play(() => {
    volume = volume_with(["10 4? 5 6", "3"])
    tab = volume[0].manager.open_tab(volume[0].address())
    tab.click("More for B")
    tab.click("Move to another issue")
    later = volume[0].with_issue(1, volume: 6, first_page: 1)
    wait(2s)
    tab.click("Move it")
    expect volume[1].order() == ["E 22–24 held", "B 25–28 blocking"] and later.order() == []
  })
}

test "an article stays if the issue that was shown is deleted, until another is picked"
    with test_tabs {
  play(() => {
    volume = volume_with(["10 4? 5 6", "3", ""])
    tab = volume[0].manager.open_tab(volume[0].address())
    tab.click("More for B")
    tab.click("Move to another issue")
    if each(false, true) { tab.type("Issue", "Vol. 5, No. 3") }
    volume[2].delete()
    if each(true, false) { wait(2s) }
    for _ in 0..2 {
      tab.click("Move it")
      expect volume[0].order()[1] == "B 11–14 blocking"
      expect tab.has_text(css("dialog [role=alert]"), "deleted")
    }

    tab.type("Issue", "Vol. 5, No. 2")
    tab.click("Move it")
    expect volume[1].order() == ["E 22–24 held", "B 25–28 blocking"]
  })
}

test "the dialog says when there's no other issue, and offers one once it's set up" with test_tabs {
  play(() => {
    one = copy volume_with(["10! 4? 5! 6!"])[0]
    tab = one.manager.open_tab(one.address())
    tab.click("More for B")
    tab.click("Move to another issue")
    expect tab.texts(css("dialog p")) == ["There's no other issue yet. Set one up first."]
    expect tab.texts(css("dialog button")) == ["Close"]

    two = one.with_issue(2, volume: 5)
    expect becomes_true(10s, () => tab.texts(css("dialog option")) == ["Vol. 5, No. 2"])
    tab.click("Move it")
    expect one.order() == ["A 1–10 ready", "C 11–15 ready", "D 16–21 ready"]
    tab.visit(two.address())
    expect tab.texts(css(".entry .pages, .entry .code")) == ["~22–25", "B"]
  })
}

test "an issue that's renumbered under the dialog takes a second press" with test_tabs {
  play(() => {
    (one, two) = two_issues("10! 4? 5! 6!", "3!")
    tab = one.manager.open_tab(one.address())
    tab.click("More for B")
    tab.click("Move to another issue")
    two.renumber(5, 4)
    wait(2s)
    tab.click("Move it")
    expect tab.is_visible("Vol. 5, No. 2 has become Vol. 5, No. 4, so nothing was moved.")
    expect two.order() == ["E 26–28 held"]

    tab.click("Move it")
    expect one.history()[0] == "moved B from Vol. 5, No. 1 to Vol. 5, No. 4"
    tab.visit(two.address())
    expect tab.texts(css(".entry .pages, .entry .code")) == ["~22–24", "E", "~25–28", "B"]
  })
}

test "the dialog offers a closed issue, and the refusal says what closed it" with test_tabs {
  play(() => {
    (one, two) = two_issues("10!", "3! 4?")
    one.release(1)
    two.release(1)
    tab = two.manager.open_tab(two.address())
    tab.click("More for C")
    tab.click("Move to another issue")
    expect tab.texts(css("dialog option")) == ["Vol. 5, No. 1"]
    tab.click("Move it")
    expect tab.is_visible("Vol. 5, No. 1 is closed, since Vol. 5, No. 2 has released pages.")
    expect tab.texts(css(".entry .pages, .entry .code")) == ["11–13", "B", "~14–17", "C"]
  })
}

// Each place is in the list of the other issues, and wraps around.
type Place = Int where 0 <= it <= 2
type Meanwhile = pick(Place) | delete(Place) | renumber(Place) | set_up | remove_and_put_back

test "an article goes to the issue that was chosen, or else stays with a reason" (
  steps: List<Meanwhile>,
  is_page_behind: Bool,
) with test_tabs {
  set_time_limit(5m)
  play(() => {
    volume = volume_with(["10 4?", "", ""])
    home = volume[0]
    tab = home.manager.open_tab(home.address())
    tab.click("More for B")
    tab.click("Move to another issue")

    var others: List<Office> = copy volume[1..], chosen = volume[2].board(), fresh_volume = 6
    for step in steps {
      wait(2s)
      match step {
        :pick(_) | :delete(_) | :renumber(_) if others.is_empty() => {}
        :pick(place) => {
          picked = others[place % others.size].board()
          if picked.id == chosen.id { continue }
          chosen = picked
          tab.type("Issue", chosen.name)
        }
        :delete(place) => others.remove(place % others.size).delete()
        :renumber(place) => others[place % others.size].renumber(fresh_volume, 1, first_page: 1)
        :set_up => others.push(home.with_issue(1, volume: fresh_volume, first_page: 1))
        :remove_and_put_back => {
          home.remove("B")
          wait(2s)
          home.put_back("B")
          wait(2s)
        }
      }

      fresh_volume += 1
    }

    if not is_page_behind { wait(2s) }

    // The article's having been away stops a press of its own.
    if steps.has(:remove_and_put_back) {
      tab.click("Move it")
      expect home.order().size == 2 and tab.has_text(css("dialog"), "changed")
    }

    target = others.first_where(it => it.issue_id == chosen.id)
    if target?.board().name != chosen.name {
      tab.click("Move it")
      expect home.order().size == 2 and tab.count(css("dialog [role=alert]")) == 1
    }

    // Once they've been told its new number, it can go there.
    tab.click("Move it")
    expect others.filter(it => it.order().size == 1).map(it => it.issue_id)
      == (if target is none { [] } else { [chosen.id] })
  })
}

test "an article that changed while it was in another issue isn't moved unseen" with test_tabs {
  play(() => {
    (one, two) = two_issues("10 4?", "3")
    tab = one.manager.open_tab(one.address())
    tab.click("More for B")
    tab.click("Move to another issue")
    one.transfer("B", two)
    wait(2s)
    two.report("B", 7)
    two.transfer("B", one)
    wait(2s)
    tab.click("Move it")
    expect one.order().size == 2 and tab.has_text(css("dialog"), "changed")
    tab.click("Move it")
    expect two.order() == ["C 11–13 held", "B 14–20 held"]
  })
}
