import calls { Edit }
import test_tabs { css, wait }
import server/scenarios { becomes_true }
import ./account { joined }
import ./article { Report }
import ./issue { issue_of }
import ./main { play, play_on }
import ./office { Office, office_at, sample_issues, two_issues, volume_with }
import ./reports

with scenarios

// B blocks No. 1, and F is the next estimate, in No. 2.
fn three_issues() -> List<Office> { volume_with(["10! 20? 5!", "6! 4! 8? 3!", "7!"]) }

// Returns lines such as "C 11–15", and then the next to block.
fn in_words(issues: [Office]) -> List<Text> {
  shown = issues[0].hold_over_preview()
  codes = Map.of(issues.flat_map(it => it.board().entries), it => (it.id, it.details.code))
  (shown.freed_here + shown.freed_in_target).map(it => "{codes[it.id]} {it.span.label()}")
    + ["then {codes[shown.next_blocker_id]}"]
}

test "holding over frees what its preview showed, and releases still go in turn" {
  play(() => {
    issues = three_issues()
    (one, two, three) = (issues[0], issues[1], issues[2])
    expect one.move_preview().freed.map(it => it.id) == [one.entry("C").id]
    expect in_words(issues) == ["C 11–15", "D 16–21", "E 22–25", "then F"]
    one.hold_over(one.hold_over_preview())
    expect two.order() + three.order() == [
      "D 16–21 held", "E 22–25 held", "F 26–33 blocking", "G 34–36 waiting", "B 37–56 estimated",
      "H 57–63 held",
    ]
    for office in [one, two] {
      expect office.history()[0] == "moved B from Vol. 5, No. 1 to Vol. 5, No. 2"
    }

    expect three.history()[0].starts_with("reported on H")

    for _ in 0..2 {
      expect two.release_regardless() fails e and e.message.contains("waiting for Vol. 5, No. 1,")
      one.release(1)
    }

    two.release(2)
    expect one.order()[1..] + two.order()[..2]
      == ["C 11–15 released", "D 16–21 released", "E 22–25 released"]
  })
}

test "a preview stops at the next estimate, which may be the same article" {
  play(() => {
    (orders, expected): (List<Text>, List<Text>) = each(
      (["2! 9?", "3! 4", "5!"], ["C 3–5", "D 6–9", "then B"]),
      (["9? 2! 1? 1!", "3!"], ["B 1–2", "then C"]),
      (["9? 2!", "", "3!"], ["B 1–2", "then A"]),
      (["1!", "2! 9?", "3? 4!"], ["then D"]),
    )
    expect in_words(volume_with(orders.map(it => it[..]))) == expected
  })
}

test "a preview frees nothing in an issue that would still start after page 999,999" {
  play(() => {
    (count, expected): (Text, List<Text>) = each(
      ("9!", ["B 999990–999998", "C 999999–1000000", "then A"]),
      ("10!", ["B 999990–999999", "then A"]),
    )
    expect in_words(volume_with(["5? {count}", "2!"], first_page: 999_990)) == expected
  })
}

type Meanwhile =
  | freed_count
  | freed_order
  | pages_ahead
  | blocker_is_firm
  | blocker_count
  | earlier_blocker
  | next_is_firm
  | next_is_another
  | target_number
  | target_is_another
  | count_further_back
  | freed_stage_and_title
  | later_issue

test "holding over is refused if what its preview showed has changed, and only then" {
  play(() => {
    issues = three_issues()
    (one, two, three) = (issues[0], issues[1], issues[2])
    shown = one.hold_over_preview()
    change = Meanwhile.all[each(0..Meanwhile.all.size)]
    match change {
      :freed_count => two.report("D", 7)
      :freed_order => two.move("E", "D")
      :pages_ahead => one.renumber(5, 1, first_page: 2)
      :blocker_is_firm => one.report("B", 20)
      :blocker_count => one.report("B", 21, is_firm: false)
      :earlier_blocker => one.report("A", 10, is_firm: false)
      :next_is_firm => two.report("F", 8)
      :next_is_another => {
        two.add("Z", "8?")
        two.move("Z", "F")
      }
      :target_number => {
        three.renumber(5, 9)
        two.renumber(5, 3)
      }
      :target_is_another => two.renumber(5, 4)
      :count_further_back => two.report("G", 4)
      :freed_stage_and_title => {
        two.report("D", 6)
        two.correct("D", it => { it.title = "Nickel catalysis" })
      }
      :later_issue => three.add("Z", "2?")
    }

    before = issues.map(it => it.order())
    if change is :count_further_back | :freed_stage_and_title | :later_issue {
      one.hold_over(shown)
      expect two.order().last()?.starts_with("B ") == true
    } else {
      expect one.hold_over(shown) fails e and e.message.ends_with("so nothing was moved.")
      expect issues.map(it => it.order()) == before
    }
  })
}

test "anyone can see the preview, and only a managing editor can act on it" {
  play(() => {
    one = copy three_issues()[0]
    other = Office { ..one, manager: if each(false, true) { one.editor } else { joined("vi") } }
    expect other.hold_over_preview() == one.hold_over_preview()
    expect other.hold_over(other.hold_over_preview()) fails e and e.kind is :forbidden
  })
}

test "a blocker isn't held over if it's alone in its issue, or that's the volume's last" {
  play(() => {
    (one, two) = two_issues("2! 9?", "3!")
    shown = one.hold_over_preview()
    if each(false, true) {
      one.remove("A")
      expect one.holding_over() is some(:only_article)
    } else {
      two.renumber(6, 1, first_page: 1)
      expect one.holding_over() is some(:no_next_issue)
    }

    expect one.hold_over(shown) fails e and e.message.ends_with("so nothing was moved.")
  })
}

test "nothing is held over while an empty issue comes first, or a saved release is out of turn" {
  saved = [issue_of("4 6?"), issue_of("5", released: 1, number: 4, first_page: 111, id_prefix: "4")]
  play_on(saved, () => {
    three = office_at("Vol. 58, No. 3")
    empty = three.with_issue(1, volume: 5, first_page: 1)
    two = three.with_issue(2, volume: 5)
    two.add("Y", "2?")
    two.add("Z", "2!")
    _ = three.with_issue(3, volume: 5)
    expect [three, empty, two].all(it => it.holding_over() is none)
  })
}

// ## Through the page

test "the volume's screen and the blocker's board show both previews, side by side" with test_tabs {
  play(() => {
    issues = three_issues()
    tab = issues[0].manager.open_tab(
      if each(false, true) { "/volumes/5" } else { issues[0].address() }
    )
    expect tab.is_visible("Holding it over to Vol. 5, No. 2 would free 3.")
    tab.click("Preview the move")
    expect tab.texts(css(".to-end li .code, .to-end .folio")) == ["C", "11–15"]
    expect tab.texts(css(".held-over li .code, .held-over .folio"))
      == ["C", "11–15", "D", "16–21", "E", "22–25"]
    expect tab.is_visible(
      "That frees 3 articles, and numbering can go to page 25. The next to block would be F."
    )

    tab.click("Hold it over")
    expect tab.is_visible("Held B over to Vol. 5, No. 2.") and tab.count(css("dialog")) == 0
    tab.visit("/volumes/5")
    expect tab.texts(css(".volume-issue .folio")) == ["1–15", "~16–56", "~57–63"]
    expect tab.texts(css(".figure")) == ["Page 25", "F", "2 firm articles"]
  })
}

test "an open preview that has changed isn't acted on until it's pressed again" with test_tabs {
  play(() => {
    issues = three_issues()
    tab = issues[0].manager.open_tab("/volumes/5")
    tab.click("Preview the move")
    issues[1].report("D", 7)
    if each(false, true) {
      expect becomes_true(
        10s,
        () => tab.texts(css(".held-over .folio")) == ["11–15", "16–22", "23–26"],
      )
    }

    tab.click("Hold it over")
    expect tab.has_text(css("dialog"), "changed") and issues[0].order().size == 3
    expect becomes_true(
      10s,
      () => tab.texts(css(".held-over .folio")) == ["11–15", "16–22", "23–26"],
    )
    tab.click("Hold it over")
    expect issues[1].order()[..2] == ["D 16–22 held", "E 23–26 held"]
  })
}

test "a change to the blocker's note stops holding it over" with test_tabs {
  play(() => {
    (three, four) = sample_issues()
    tab = three.manager.open_tab(three.address())
    tab.click("Preview the move")
    entry = three.entry("JC-0398")
    change = Edit.of(entry.report, Report { ..entry.report, note: "One table will do." })
    _ = three.manager.send(Server.reports.save(three.issue_id, entry.id, change))
    before = [three.order(), four.order()]
    if each(false, true) {
      expect becomes_true(10s, () => tab.screen().contains("One table will do."))
    }

    tab.click("Hold it over")
    expect tab.has_text(css("dialog"), "changed") and [three.order(), four.order()] == before
  })
}

test "a blocker that's last in its issue has a preview, with no button for the others"
    with test_tabs {
  play(() => {
    one = copy volume_with(["2! 9?", "3!"])[0]
    tab = (if each(false, true) { copy one.editor } else { joined("vi") }).open_tab(one.address())
    tab.click("Preview the move")
    expect tab.is_visible(
      "That frees 1 article, and numbering can go to page 5. The next to block would be B again."
    )
    expect tab.texts(css("dialog footer button")) == ["Close"]
  })
}

test "a screen says why its blocker can't be held over, and a later board says nothing"
    with test_tabs {
  play(() => {
    issues = volume_with(["9?", "3? 1!"])
    is_on_board = each(false, true)
    tab = issues[1].editor.open_tab(issues[1].address())
    expect not tab.screen().contains("held over") and not tab.screen().contains("Holding")
    tab.visit(if is_on_board { issues[0].address() } else { "/volumes/5" })
    expect tab.is_visible("It can't be held over, since it's its issue's only article.")
    issues[0].report("A", 9)
    tab.visit(if is_on_board { issues[1].address() } else { "/volumes/5" })
    tab.reload()
    expect tab.is_visible("It can't be held over, since this volume has no next issue.")
  })
}

// ## Several changes under an open preview

test "a preview doesn't move another article, though nothing blocked in between" with test_tabs {
  play(() => {
    (one, two) = two_issues("10 4? 5 6", "3")
    tab = one.manager.open_tab(if each(false, true) { "/volumes/5" } else { one.address() })
    tab.click("Preview the move")
    one.report("B", 4)
    wait(2s)
    one.report("C", 5, is_firm: false)
    wait(2s)

    (button, expected): (Text, List<Text>) = each(
      ("Hold it over", ["A 1–10", "B 11–14", "D 15–20", "E 21–23", "C 24–28"]),
      ("Move it to the end", ["A 1–10", "B 11–14", "D 15–20", "C 21–25", "E 26–28"]),
    )
    if each(false, true) { tab.double_click(button) } else { tab.click(button) }
    expect one.pages() == ["A 1–10", "B 11–14", "C 15–19", "D 20–25"]
    expect tab.has_text(css("dialog"), "changed")

    wait(1s)
    tab.click(button)
    expect one.pages() + two.pages() == expected
  })
}

test "a preview has only Close once every count is firm" with test_tabs {
  play(() => {
    one = copy volume_with(["10! 4? 5! 6!", "3!"])[0]
    tab = one.manager.open_tab(one.address())
    tab.click("Preview the move")
    one.report("B", 4)
    expect becomes_true(
      10s,
      () => tab.is_visible("Every count is firm now, so nothing needs to move."),
    )
    expect ["Close", "Move it to the end", "Hold it over"].map(it => tab.is_visible(it))
      == [true, false, false]
  })
}

test "a press is refused again if the blocker changes after a refusal" with test_tabs {
  play(() => {
    (one, two) = two_issues("10! 4? 5! 6!", "3!")
    tab = one.manager.open_tab(one.address())
    tab.click("Preview the move")
    for (settled, doubted) in [("B", "C"), ("C", "D")] {
      wait(2s)
      one.report(settled, one.entry(settled).report.pages)
      wait(2s)
      one.report(doubted, one.entry(doubted).report.pages, is_firm: false)
      wait(2s)
      tab.click("Hold it over")
      expect tab.has_text(css("dialog"), "changed")
      expect one.pages() == ["A 1–10", "B 11–14", "C 15–19", "D 20–25"]
      expect two.pages() == ["E 26–28"]
    }
  })
}

type Detour = new_article | new_count | new_target | first_target | first_target_sooner

test "holding over is stopped by a change, though it wasn't offered just before" with test_tabs {
  play(() => {
    detour = Detour.all[each(0..Detour.all.size)]
    issues = volume_with(["10 4? 5 6", if detour is :new_article | :new_count { "3" } else { "" }])
    (one, two) = (issues[0], issues[1])
    if detour is :first_target | :first_target_sooner { two.delete() }
    tab = one.manager.open_tab(one.address())
    tab.click("Preview the move")
    if detour is :new_target { two.delete() } else { one.report("B", 4) }
    wait(2s)
    match detour {
      :new_article => one.add("F", "2?")
      :new_count => one.report("B", 7, is_firm: false)
      :new_target => _ = one.with_issue(7, volume: 5)
      :first_target => {
        one.report("C", 5, is_firm: false)
        wait(2s)
        _ = one.with_issue(2, volume: 5)
      }
      :first_target_sooner => {
        _ = one.with_issue(2, volume: 5)
        wait(2s)
        one.report("C", 5, is_firm: false)
      }
    }

    wait(2s)
    before = one.order()
    tab.click("Hold it over")
    expect one.order() == before and tab.has_text(css("dialog"), "changed")
  })
}

test "a corrected title ahead of the blocker doesn't stop holding it over" with test_tabs {
  play(() => {
    (one, two) = two_issues("10 4? 5 6", "3")
    tab = one.manager.open_tab(one.address())
    tab.click("Preview the move")
    one.correct("A", it => { it.title = "Nickel catalysis" })
    wait(2s)
    tab.click("Hold it over")
    expect one.pages() + two.pages() == ["A 1–10", "C 11–15", "D 16–21", "E 22–24", "B 25–28"]
  })
}
