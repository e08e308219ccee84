// Warns if an issue's pages may not meet those of the issues on either side of it.
import ../../src/board { Board }
import ../../src/issues { Next, Previous }
import ./labels { first_page_label, marked }

pub view GapWarnings(issue: Board) {
  live found = Server.issues.neighbors(issue.id)

  neighbors = @found else return

  if neighbors.previous is some(previous) {
    <StartWarning issue={issue} previous={previous}/>
  }

  // Until the next issue has a release, its start still shifts, so only its own board warns.
  if neighbors.next is some(next) and next.is_fixed { <EndWarning issue={issue} next={next}/> }
}

view StartWarning(issue: Board, previous: Previous) {
  if previous.last_page + 1 != issue.first_page {
    <p class="alert warning no-print">
      "{previous.name} {ends(previous.is_final)} on page {previous.last_page}, but this issue starts on page {first_page_label(issue)}."
    </p>
  }
}

view EndWarning(issue: Board, next: Next) {
  last_page = issue.entries.last()?.span.last else return
  shown = marked("{last_page}", issue.hold is not none)

  if last_page + 1 != next.first_page {
    <p class="alert warning no-print">
      "{next.name} has been released from page {next.first_page}, but this issue {ends(issue.is_complete)} on page {shown}."
    </p>
  }
}

fn ends(is_final: Bool) -> Text {
  if is_final { "ends" } else { "is expected to end" }
}
