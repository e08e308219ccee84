import test_tabs { css }
import server/scenarios
import ./account { signed_in }
import ./main { play }

test "the sample loads once, and shows an issue that's held up" with scenarios, test_tabs {
  play(() => {
    manager = signed_in("admin")
    tab = manager.open_tab("/")
    tab.click("Load sample issues")
    tab.click("Vol. 1, No. 3")
    expect tab.texts(css(".figure")) == ["Page 240", "JC-0398", "5 finished articles"]
    expect manager.send(Server.sample.load()) fails e
      and e.message.contains("while there are no issues")
  })
}
