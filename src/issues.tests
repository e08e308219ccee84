import test_tabs { css }
import server/scenarios
import ./account { joined, signed_in }
import ./main { play }

test "a managing editor sets up an issue, but not the same one twice" with scenarios, test_tabs {
  play(() => {
    tab = signed_in("admin").open_tab("/")
    for _ in 0..2 {
      tab.visit("/")
      tab.click("New issue")
      tab.type("Volume", "58")
      tab.type("Number", "3")
      tab.type("First page", "101")
      tab.click("Create issue")
    }

    expect tab.is_visible("Vol. 58, No. 3 already exists.")
    viewer = joined("vi").open_tab("/")
    expect viewer.texts(css("main h3")) == ["Vol. 58, No. 3"]
    expect not viewer.is_visible("New issue")
  })
}
