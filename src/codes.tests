// What a manuscript ID may hold.
import test_tabs { css }
import server/scenarios
import ./article { ArticleDetails }
import ./issue { issue_of }
import ./main { play, play_on }
import ./office { Office, office_at, office_with }

with scenarios

const allowed = "A manuscript ID can only have A to Z, a to z, 0 to 9, hyphens (-), full stops, slashes and underscores."

test "a paper can't be entered again under an ID that only looks the same" {
  play(() => {
    office = office_with("")
    office.add("JC-1", "4?")
    for code in ["JC\u{2011}1", "JC–1", "JC-1\u{200b}", "JC-\n1", "JC 2"] {
      expect office.add(code, "4?") fails e and e.message == allowed
    }

    for code in [" JC-2 ", "ja-2027-00123x.R1", "10.1021/ja_1"] { office.add(code, "4?") }
    expect office.board().entries.map(it => Text(it.details.code))
      == ["JC-1", "JC-2", "ja-2027-00123x.R1", "10.1021/ja_1"]
  })
}

test "the form says what's allowed, and spaces don't count towards an ID's length" with test_tabs {
  play(() => {
    office = office_with("")
    tab = office.manager.open_tab(office.address())
    tab.click("Add article")
    tab.type("Title", "Paper A")
    tab.type("Estimated pages", "4")
    for (code, message) in [
      ("JC 2", allowed),
      ("\u{a0}", "Enter a manuscript ID of up to 30 characters."),
      ("7".repeat(31), "Enter a manuscript ID of up to 30 characters."),
    ] {
      tab.type("Manuscript ID", code)
      tab.click("Add to the end")
      expect tab.is_visible(message)
    }

    tab.type("Manuscript ID", " {"7".repeat(30)} ")
    tab.click("Add to the end")
    expect office.order() == ["{"7".repeat(30)} 101–104 blocking"]
  })
}

test "an ID that an older build saved stays, as its article is edited, moved and released"
    with test_tabs {
  code: Str = each("JC\u{2011}1", " JC-1 ", "JC-\n1")
  var saved = issue_of("4 6", number: 4, first_page: 200)
  saved.describe_article(0, ArticleDetails { code, title: "Paper A" })
  play_on([saved], () => {
    four = office_at("Vol. 58, No. 4")
    tab = four.manager.open_tab(four.address())
    tab.click(css(".order li:first-child button[aria-label^=More]"))
    tab.click("Edit or reassign")
    tab.type("Title", "Nickel catalysis")
    tab.click("Save")
    expect four.entry(code).details.title == "Nickel catalysis"
    expect four.correct(code, it => { it.code = "JC 2" }) fails e and e.message == allowed

    three = four.with_issue(3)
    four.move(code, none)
    four.transfer(code, three)
    three.release(1)
    three.correct(code, it => { it.authors = "P. Novák" })
    expect three.order() == ["{code} 200–203 released"]
  })
}

const alphabet = "ABCDEFGHIJKLMNOPQRSTUVWXYZabcdefghijklmnopqrstuvwxyz0123456789-./_"

type Padding = Int where 0 <= it <= 3

fn padding(kind: Padding) -> Str { ["", " ", "\u{a0}", "\t \n"][kind] }

// Expects an ID with that character in it to be saved without its padding, or else to be refused.
fn expect_plain_or_refused(office: Office, character: Char, pads: [Padding; 2], is_new: Bool) {
  saved_before = office.order().size
  core: Text = "N{saved_before}{character}1"
  typed: Text = "{padding(pads[0])}{core}{padding(pads[1])}"
  if not is_new { office.add("OLD{saved_before}", "1?") }
  {
    if is_new {
      office.add(typed, "1?")
    } else {
      office.correct("OLD{saved_before}", it => { it.code = typed })
    }
  } catch e {
    expect e.message == allowed and not alphabet.contains("{character}")
    return
  }

  expect alphabet.contains("{character}")
  expect office.board().entries.last()?.details.code == core
}

test "a new or changed ID is saved without its spaces, if it has only what's allowed" (
  typed: List<(Char, [Padding; 2], Bool)>,
) {
  set_time_limit(5m)
  play(() => {
    office = office_with("")
    for (character, pads, is_new) in typed {
      expect_plain_or_refused(office, character, pads, is_new)
    }
  })
}

test "that holds of every character in Latin-1" {
  set_time_limit(5m)
  play(() => {
    office = office_with("")
    for n in 0..256 {
      expect_plain_or_refused(office, Char(u8(n)), [n % 4, n / 4 % 4], is_new: n % 5 > 0)
    }
  })
}
