// How far a whole volume can be numbered, by releasing issue after issue.
import ./numbering
import ./volumes { Placed, Volume }

// False only if an older build let an issue have a release ahead of a lower number.
pub fn is_in_turn(volume: Volume) -> Bool {
  claim result == every i, later in volume.issues {
    every j in 0..i {
      volume.issues[j].saved.is_complete() or not later.saved.has_release()
    }
  }

  unfinished = volume.issues.find_where(it => not it.saved.is_complete()) else return true
  not volume.issues[unfinished + 1..].any(it => it.saved.has_release())
}

// Whether an issue can be fully released when its turn comes, so that the next gets its own.
pub fn is_clear(placed: Placed) -> Bool {
  not placed.is_empty() and not placed.is_too_late() and placed.saved.blocker() is none
}

// Returns how many of each issue's articles can be numbered for certain.
pub fn reaches(issues: [Placed]) -> List<Size> {
  claim result.size == issues.size
  claim every i, it in issues {
    result[i]
      == (if not it.is_too_late() and every j in 0..i { is_clear(issues[j]) } {
        numbering.reach(it.saved.articles)
      } else {
        0
      })
  }

  front = issues.find_where(it => not is_clear(it)) else issues.size
  List.filled_by(issues.size, i => {
    if i <= front and not issues[i].is_too_late() {
      numbering.reach(issues[i].saved.articles)
    } else {
      0
    }
  })
}

// Returns the position of the issue that has the volume's blocker, or that is empty and is named in
// its place.
pub fn blocking_issue(volume: Volume) -> Size? {
  spec issues = volume.issues
  claim if result is some(at) {
    at < issues.size and blocks(issues, at) and every i in 0..at { not blocks(issues, i) }
  } else {
    every i in 0..issues.size { not blocks(issues, i) }
  }

  at = try volume.issues.find_where(it => it.is_empty() or it.saved.blocker() is not none)
  if volume.issues[at..].all(it => it.is_empty()) { none } else { at }
}

// Whether an issue has a count that isn't firm, or is empty with articles after it.
spec fn blocks(issues: [Placed], at: Int) -> Bool {
  require 0 <= at < issues.size

  issues[at].saved.articles.any(it => not it.report.is_firm)
    or (issues[at].is_empty() and any i in at + 1..issues.size { not issues[i].is_empty() })
}

// Returns how many other articles could be numbered if the volume's blocker, in the issue `at`, had
// a firm count.
pub fn freed_by_firm_count(volume: Volume, at: Size, position: Size) -> Int {
  require at < volume.issues.size and position < volume.issues[at].saved.articles.size

  if volume.issues[at].is_too_late() { return 0 }
  articles = volume.issues[at].saved.articles
  run = numbering.firm_run_after(articles, position)
  if position + 1 + run < articles.size { return run }
  run + reaches(volume.issues[at + 1..]).sum(it => Int(it))
}
