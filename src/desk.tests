import test_tabs { css }
import server/scenarios
import ./account { signed_in }
import ./issue { issue_of }
import ./main { play, play_on }
import ./office { Office, office_with, volume_with }
import ./people { invited }
import ./sample

test "a desk has its editor's unfinished work, with the blocker first" with scenarios, test_tabs {
  play(() => {
    office = office_with("4! 2 10? 6 3! 8? 5")
    office.release(2)
    (raj, raj_id) = invited("raj", :production_editor)
    expect raj.open_tab("/desk").is_visible("There's nothing on your desk.")
    Office { ..office, editor: raj, editor_id: raj_id }.add("Z", "7?")

    tab = office.editor.open_tab("/")
    tab.click("My desk")
    expect tab.texts(css("td .code")).join("") == "CFBDEG"
    expect tab.texts(css(".frees")) == ["A firm count frees 2 more"]

    tab.click("Report on C")
    tab.click("This count is firm")
    tab.click("Save report")
    expect tab.texts(css("td .code")).join("") == "FBCDEG"
    expect tab.texts(css(".frees")) == ["A firm count frees 1 more"]
  })
}

test "only a volume's blocker frees any, and those count on through later issues"
    with scenarios, test_tabs {
  play(() => {
    (orders, frees): (List<Text>, List<Text>) = each(
      (["10! 20? 5!", "6! 4! 8? 3!", "7!"], ["A firm count frees 3 more"]),
      (["20? 5!", "6! 4!", "7!", "", "1!"], ["A firm count frees 4 more"]),
      (["20? 5! 2?", "6!"], ["A firm count frees 1 more"]),
      (["1!", "", "20? 5!"], []),
    )
    tab = volume_with(orders.map(it => it[..]))[0].editor.open_tab("/desk")
    expect tab.texts(css(".frees")) == frees
  })
}

test "a later volume's blocker comes before an issue's own" with scenarios, test_tabs {
  play(() => {
    office = volume_with(["2? 3?", "4? 5!"])[0].with_issue(1, volume: 6, first_page: 1)
    office.add("Z", "2?")
    expect office.editor.open_tab("/desk").texts(css("td .code")).join("") == "AZCBD"
  })
}

test "in the sample, JC-0398 frees 3 and JC-0447 none" with scenarios {
  play(() => {
    manager = signed_in("admin")
    manager.send(Server.sample.load())
    expect manager.send(Server.desk.mine())[..2].map(it => "{it.entry.details.code} {it.frees}")
      == ["JC-0398 3", "JC-0447 0"]
  })
}

test "a firm count frees nothing in an issue that would start after page 999,999" with scenarios {
  play(() => {
    editor = volume_with(["5? 5!", "2!"], first_page: 999_990)[0].editor
    expect editor.send(Server.desk.mine())[0].frees == 1
  })
}

test "a saved volume with a release out of turn has its blocker first, and no figure"
    with scenarios {
  saved = [
    issue_of("4 2? 3"),
    issue_of("5 2? 1", released: 1, number: 4, first_page: 111, id_prefix: "4"),
  ]
  play_on(saved, () => {
    items = signed_in("admin").send(Server.desk.mine())
    expect items[..2].map(it => (it.entry.id, it.blocks_volume))
      == [(Text("B"), true), (Text("4B"), false)]
    expect items.all(it => it.frees == 0)
  })
}
