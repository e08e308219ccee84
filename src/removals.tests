// Removing articles, and putting them back.
import test_tabs { css }
import server/scenarios { anonymous, kill, start }
import ./account { joined }
import ./board
import ./desk
import ./main { play }
import ./office { Office, volume_with }

with scenarios

// Vol. 5, No. 1 starts on page 1. B is finished, and C is an estimate.
fn four_articles() -> Office { copy volume_with(["10 4! 6? 5"])[0] }

fn Office.withdraw(self, code: Str) { @remove(@entry(code)) }

fn Office.desk(self) -> List<Text> {
  @editor.send(Server.desk.mine()).map(it => Text(it.entry.details.code)).sorted()
}

test "removed articles are listed latest first, take no pages, and outlast a restart" {
  play(() => {
    office = four_articles()
    next = office.with_issue(2, volume: 5)
    for code in ["B", "D", "A"] { office.withdraw(code) }
    kill()
    start([])
    expect office.removed() == ["A 10", "D 5", "B 4"] and next.removed() == []
    expect office.order() == ["C 1–6 blocking"] and next.board().first_page == 7
    expect office.desk() == ["C"]
  })
}

test "an article that goes to another issue, or can't be removed, isn't listed" {
  play(() => {
    office = four_articles()
    office.transfer("D", office.with_issue(2, volume: 5))
    office.release(1)
    seen = office.entry("C")
    office.report("C", 7)
    expect office.withdraw("A") fails _
    expect office.remove(seen) fails _
    expect office.removed() == []
  })
}

test "an issue with only removed articles is empty, and deleting it drops just its own list" {
  play(() => {
    other = four_articles()
    other.withdraw("B")
    office = other.with_issue(1, volume: 6, first_page: 1)
    for code in ["F", "G"] {
      office.add(code, "3")
      office.withdraw(code)
    }

    office.delete()
    expect office.removed() == [] and other.with_issue(1, volume: 6, first_page: 1).removed() == []
    expect other.removed() == ["B 4"]
  })
}

// ## Through the page

test "everyone who is signed in sees the list, once there's something in it" with test_tabs {
  play(() => {
    office = four_articles()
    reader = [office.manager, office.editor, joined("vi")][each(0..3)]
    tab = reader.open_tab(office.address())
    expect not tab.is_visible("Removed articles")
    office.withdraw("B")
    office.withdraw("C")
    tab.reload()
    expect tab.is_visible("Removed articles")
    expect tab.texts(css(".removed li div")) == ["Paper C C · 6 pages", "Paper B B · 4 pages"]

    expect anonymous().send(Server.board.removed(office.issue_id)) fails e and e.kind is :signed_out
    expect not anonymous().open_tab(office.address()).screen().contains("Paper")
  })
}
