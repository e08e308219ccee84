import test_tabs { css }
import server/scenarios { becomes_true, kill, start, wait }
import ./history
import ./main { play }
import ./office { Office, office_with }

with scenarios

fn refusal(office: Office, preview: [Allotment]) -> Text {
  office.manager.send(Server.releases.release(office.issue_id, preview)) catch e {
    return e.message
  }

  "It was released."
}

test "a release is refused if a count in it has changed, even if it was changed back" {
  play(() => {
    office = office_with("4 6 10?")
    preview = copy office.board().releasable
    office.report("B", 7)
    expect refusal(office, preview)
      == "The page count of B was changed after this preview was shown. It's now 7."
    office.report("B", 6, is_firm: false)
    expect refusal(office, preview) == "The page count of B is no longer firm."
    office.report("B", 6)
    expect refusal(office, preview).starts_with("The page count of B was changed")
    expect office.order() == ["A 101–104 ready", "B 105–110 ready", "C 111–120 blocking"]
  })
}

test "a release is refused if the issue has been given another volume or number" {
  play(() => {
    office = office_with("4 6")
    preview = copy office.board().releasable
    (volume, number) = each((85, 3), (58, 4))
    office.renumber(volume, number, first_page: 101)
    expect refusal(office, preview)
      == "This issue was made Vol. {volume}, No. {number} after this preview was shown."
    expect office.order() == ["A 101–104 ready", "B 105–110 ready"]
  })
}

test "a release is refused if an article in it has another manuscript ID, but not another title" {
  play(() => {
    office = office_with("10")
    preview = copy office.board().releasable
    office.correct("A", it => { it.code = "F" })
    expect refusal(office, preview) == "A was changed to F after this preview was shown."

    updated = copy office.board().releasable
    office.correct("F", it => { it.title = "Nickel catalysis" })
    expect refusal(office, updated) == "It was released."
    expect office.order() == ["F 101–110 released"]
  })
}

test "a new stage, or a count further back, doesn't stop a release or add to it" {
  play(() => {
    office = office_with("4 6 10?")
    preview = copy office.board().releasable
    office.report("A", 4, stage: :finished)
    office.report("C", 12)
    expect refusal(office, preview) == "It was released."
    expect refusal(office, preview) == "A has already been released."
    expect office.order() == ["A 101–104 released", "B 105–110 released", "C 111–122 ready"]
  })
}

test "a made-up preview can't jump the blocker, or choose its own pages" {
  play(() => {
    office = office_with("4 10? 6")
    lines = office.board().entries.map(it => Allotment {
      id: it.id,
      code: it.details.code,
      count_revision: Int(it.report.is_firm),
      volume: 58,
      number: 3,
      span: it.span,
    })

    expect refusal(office, lines) == "The page count of B is no longer firm."
    expect refusal(office, [lines[0], lines[2]]).starts_with("The running order")
    expect refusal(office, [Allotment { ..lines[0], span: lines[2].span }])
      .starts_with("The running order")
    expect refusal(office, []) == "There's nothing to release."
    expect office.editor.send(Server.releases.release(office.issue_id, lines[..1])) fails e
      and e.kind is :forbidden
    expect refusal(office, lines[..1]) == "It was released."
  })
}

test "a released count is still locked after a restart" {
  play(() => {
    office = office_with("4 6")
    office.release(1)
    kill()
    start([])
    expect office.report("A", 5) fails e
      and e.message == "A has been released as pages 101–104, so its page count can't change."
    expect office.order() == ["A 101–104 released", "B 105–110 ready"]
  })
}

test "a release is saved once, even if the server crashes or its disk fails" {
  set_time_limit(5m)
  play(() => {
    office = office_with("4 6 10?")
    releasing = Server.releases.release(office.issue_id, office.board().releasable)
    same_call = office.manager.with_header("idempotency-key", "first-release")
    _ = simulate(() => same_call.post_call(releasing))
    same_call.send(releasing)
    expect office.order() == ["A 101–104 released", "B 105–110 released", "C 111–120 blocking"]
    lines = copy office.manager.send(Server.history.page(office.issue_id, "")).lines
    expect lines.count(line => line.summary.starts_with("released")) == 1
  })
}

// ## Through the page

test "a managing editor releases part of what's ready, whatever the network does" with test_tabs {
  play(() => {
    office = office_with("4 6 2 10?")
    tab = office.manager.open_tab(office.address())
    tab.click("Preview release")
    expect tab.texts(css("dialog .folio")) == ["101–104", "105–110", "111–112"]
    tab.type("Release up to and including", "B, ending on page 110")
    expect tab.texts(css("dialog .code")) == ["A", "B"]
    tab.set_network(each(:ok, :lost_request(1), :lost_reply(1)))
    tab.click("Release pages 101–110")
    expect becomes_true(45s, () => tab.is_visible("Released pages 101–110."))
    expect tab.texts(css(".entry .standing"))
      == ["Released", "Released", "Ready to release", "Blocking"]
  })
}

test "an open preview keeps its numbers when a count changes, until it's updated" with test_tabs {
  play(() => {
    office = office_with("4 6")
    tab = office.manager.open_tab(office.address())
    tab.click("Preview release")
    office.report("A", 5)
    expect becomes_true(10s, () => tab.has_text(css("dialog"), "The page count of A was changed"))
    expect tab.texts(css("dialog .folio")) == ["101–104", "105–110"]
    expect tab.is_disabled("Release pages 101–110")
    tab.click("Update the preview")
    tab.click("Release pages 101–111")
    expect office.order() == ["A 101–105 released", "B 106–111 released"]
  })
}

test "an open preview keeps its manuscript IDs, until it's updated" with test_tabs {
  play(() => {
    office = office_with("10")
    tab = office.manager.open_tab(office.address())
    tab.click("Preview release")
    office.correct("A", it => { it.code = "F" })
    expect becomes_true(10s, () => tab.is_disabled("Release pages 101–110"))
    expect tab.texts(css("dialog .code")) == ["A"]
    tab.click("Update the preview")
    expect tab.texts(css("dialog .code")) == ["F"]
    tab.click("Release pages 101–110")
    expect office.order() == ["F 101–110 released"]
  })
}

test "an open preview keeps its issue's name, until it's updated" with test_tabs {
  play(() => {
    office = office_with("4")
    tab = office.manager.open_tab(office.address())
    tab.click("Preview release")
    office.renumber(85, 3, first_page: 101)
    expect becomes_true(10s, () => tab.is_disabled("Release pages 101–104"))
    expect tab.is_visible("Release page numbers in Vol. 58, No. 3")
    tab.click("Update the preview")
    expect tab.is_visible("Release page numbers in Vol. 85, No. 3")
    tab.click("Release pages 101–104")
    expect office.order() == ["A 101–104 released"]
  })
}

test "a release that's overtaken by a new count is refused, and says why" with test_tabs {
  play(() => {
    office = office_with("4 6")
    tab = office.manager.open_tab(office.address())
    tab.click("Preview release")
    tab.set_network(:late_request(2s))
    tab.click("Release pages 101–110")
    office.report("B", 7)
    wait(10s)
    expect tab.has_text(css("dialog"), "The page count of B was changed")
    expect office.order() == ["A 101–104 ready", "B 105–111 ready"]
  })
}
