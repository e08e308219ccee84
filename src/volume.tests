// How the issues of a volume follow one another.
import server/scenarios
import ./main { play }
import ./office { Office, office_with }

with scenarios

// Vol. 5, No. 1 has A, at about 10 pages. No. 2 starts at page 11 with B, which is firm at 5.
fn two_issues() -> (Office, Office) {
  people = office_with("")
  (one, two) = (people.with_issue(1, 1, volume: 5), people.with_issue(2, 11, volume: 5))
  one.add("A", "10?")
  two.add("B", "5")
  (one, two)
}

test "an issue isn't released until the one before it is, and then only from the next page" {
  play(() => {
    (one, two) = two_issues()
    waiting = "This issue is waiting for Vol. 5, No. 1, which isn't fully released."
    expect two.release_regardless() fails e and e.message == waiting
    one.report("A", 8)
    expect two.release_regardless() fails e and e.message == waiting
    one.release(1)
    expect two.release_regardless() fails e
      and e.message == "This issue has to start at page 9, to follow the one before it."
    two.renumber(5, 2, 9)
    two.release(1)
    expect one.order() + two.order() == ["A 1–8 released", "B 9–13 released"]
  })
}
