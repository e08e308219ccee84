// Warns if an issue's pages may not meet those of the issues on either side of it.
import ../../src/board { Board }
import ../../src/issues { Next, Previous }

pub view GapWarnings(issue: Board, is_releasing: Bool = false) {
  live found = Server.issues.neighbors(issue.id)

  neighbors = @found else return

  if neighbors.previous is some(previous) {
    <StartWarning issue={issue} previous={previous} is_releasing={is_releasing}/>
  }

  // Until the next issue has a release, its first page can be mended, and its own board says so.
  if neighbors.next is some(next) and next.is_fixed { <EndWarning issue={issue} next={next}/> }
}

view StartWarning(issue: Board, previous: Previous, is_releasing: Bool) {
  live first_page = issue.details.first_page
  live is_first_release =
    is_releasing and issue.entries.all(entry => entry.standing is not :released)

  if previous.last_page + 1 != @first_page {
    <p class="alert warning no-print">
      "{previous.name} {ends(previous.is_final)} on page {previous.last_page}, but this issue starts on page {@first_page}."
    </p>
  } else if @is_first_release and not previous.is_final {
    <p class="alert warning">
      "{previous.name} isn't fully released. After this, it will have to end on page {previous.last_page} to meet this issue."
    </p>
  }
}

view EndWarning(issue: Board, next: Next) {
  last_page = issue.entries.last()?.span.last else return

  if last_page + 1 != next.first_page {
    <p class="alert warning no-print">
      "{next.name} has been released from page {next.first_page}, but this issue {ends(issue.is_complete)} on page {last_page}."
    </p>
  }
}

fn ends(is_final: Bool) -> Text {
  if is_final { "ends" } else { "is expected to end" }
}
