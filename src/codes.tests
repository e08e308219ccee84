// What a manuscript ID may hold.
import server/scenarios
import ./main { play }
import ./office { Office, office_with }

with scenarios

const allowed = "A manuscript ID can only have A to Z, a to z, 0 to 9, hyphens (-), full stops, slashes and underscores."

test "a paper can't be entered again under an ID that only looks the same" {
  play(() => {
    office = office_with("")
    office.add("JC-1", "4?")
    for code in ["JC\u{2011}1", "JC–1", "JC-1\u{200b}", "JC-\n1", "JC 2"] {
      expect office.add(code, "4?") fails e and e.message == allowed
    }

    for code in [" JC-2 ", "ja-2027-00123x.R1", "10.1021/ja_1"] { office.add(code, "4?") }
    expect office.board().entries.map(it => Text(it.details.code))
      == ["JC-1", "JC-2", "ja-2027-00123x.R1", "10.1021/ja_1"]
  })
}

const alphabet = "ABCDEFGHIJKLMNOPQRSTUVWXYZabcdefghijklmnopqrstuvwxyz0123456789-./_"

type Padding = Int where 0 <= it <= 3

fn padding(kind: Padding) -> Str { ["", " ", "\u{a0}", "\t \n"][kind] }

// Expects an ID with that character in it to be saved without its padding, or else to be refused.
fn expect_plain_or_refused(office: Office, character: Char, pads: [Padding; 2], is_new: Bool) {
  saved_before = office.order().size
  core: Text = "N{saved_before}{character}1"
  typed: Text = "{padding(pads[0])}{core}{padding(pads[1])}"
  if not is_new { office.add("OLD{saved_before}", "1?") }
  {
    if is_new {
      office.add(typed, "1?")
    } else {
      office.correct("OLD{saved_before}", it => { it.code = typed })
    }
  } catch e {
    expect e.message == allowed and not alphabet.contains("{character}")
    return
  }

  expect alphabet.contains("{character}")
  expect office.board().entries.last()?.details.code == core
}

test "a new or changed ID is saved without its spaces, if it has only what's allowed" (
  typed: List<(Char, [Padding; 2], Bool)>,
) {
  set_time_limit(5m)
  play(() => {
    office = office_with("")
    for (character, pads, is_new) in typed {
      expect_plain_or_refused(office, character, pads, is_new)
    }
  })
}

test "that holds of every character in Latin-1" {
  set_time_limit(5m)
  play(() => {
    office = office_with("")
    for n in 0..256 {
      expect_plain_or_refused(office, Char(u8(n)), [n % 4, n / 4 % 4], is_new: n % 5 > 0)
    }
  })
}
