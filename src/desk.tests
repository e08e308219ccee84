import test_tabs { css }
import server/scenarios
import ./main { play }
import ./office { Office, office_with }
import ./people { invited }

test "a desk has its editor's unfinished work, with the blocker first" with scenarios, test_tabs {
  play(() => {
    office = office_with("4! 2 10? 6 3! 8? 5")
    office.release(2)
    (raj, raj_id) = invited("raj", :production_editor)
    expect raj.open_tab("/desk").is_visible("There's nothing on your desk.")
    Office { ..office, editor: raj, editor_id: raj_id }.add("Z", "7?")

    tab = office.editor.open_tab("/")
    tab.click("My desk")
    expect tab.texts(css("td .code")).join("") == "CFBDEG"
    expect tab.texts(css(".frees")) == ["A firm count frees 2 more"]

    tab.click("Report on C")
    tab.click("This count is firm")
    tab.click("Save report")
    expect tab.texts(css("td .code")).join("") == "FBCDEG"
    expect tab.texts(css(".frees")) == ["A firm count frees 1 more"]
  })
}
