// Warns if an issue's pages may not follow on from those of the one before it.
import ../../src/board { Board }
import ../../src/issues

pub view FirstPageWarning(issue: Board, is_releasing: Bool = false) {
  live found = Server.issues.previous(issue.id)
  live first_page = issue.details.first_page
  live is_first_release =
    is_releasing and issue.entries.all(entry => entry.standing is not :released)

  some(some(previous)) = @found else return

  if previous.last_page + 1 != @first_page {
    ends = if previous.is_final { "ends" } else { "is expected to end" }
    <p class="alert warning no-print">
      "{previous.name} {ends} on page {previous.last_page}, but this issue starts on page {@first_page}."
    </p>
  } else if @is_first_release and not previous.is_final {
    <p class="alert warning">
      "{previous.name} isn't fully released. After this, it will have to end on page {previous.last_page} to meet this issue."
    </p>
  }
}
