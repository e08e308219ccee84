// The parts of an issue that the page uses too.
import time
import ../share/terms { Span }

// A form shows the message that follows each `where`.
pub type Serial = Int where 1 <= it <= 9_999, "Enter a number from 1 to 9,999."
pub type FirstPage = Int where 1 <= it <= 999_999, "Enter a page from 1 to 999,999."

pub data IssueDetails { volume: Serial, number: Serial, press_date: time.Date? = none }

pub fn IssueDetails.name(self) -> Text { "Vol. {@volume}, No. {@number}" }

// Whether this is a lower number of the same volume.
pub fn IssueDetails.precedes(self, other: IssueDetails) -> Bool {
  @volume == other.volume and @number < other.number
}

// One line of a release's preview: which paper would be cited where, and the count behind that.
pub data Allotment {
  key id: Text,
  code: Text,
  count_revision: Int,
  volume: Int,
  number: Int,
  span: Span,
}
