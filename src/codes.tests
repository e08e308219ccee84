// What a manuscript ID may hold.
import server/scenarios
import ./main { play }
import ./office { office_with }

with scenarios

const allowed = "A manuscript ID can only have A to Z, a to z, 0 to 9, hyphens (-), full stops, slashes and underscores."

test "a paper can't be entered again under an ID that only looks the same" {
  play(() => {
    office = office_with("")
    office.add("JC-1", "4?")
    for code in ["JC\u{2011}1", "JC–1", "JC-1\u{200b}", "JC-\n1", "JC 2"] {
      expect office.add(code, "4?") fails e and e.message == allowed
    }

    for code in [" JC-2 ", "ja-2027-00123x.R1", "10.1021/ja_1"] { office.add(code, "4?") }
    expect office.board().entries.map(it => Text(it.details.code))
      == ["JC-1", "JC-2", "ja-2027-00123x.R1", "10.1021/ja_1"]
  })
}
