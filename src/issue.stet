// One issue of the journal, as it's saved.
import time

// A form shows the message that follows each `where`.
pub type Serial = Int where 1 <= it <= 9_999, "Enter a number from 1 to 9,999."
pub type FirstPage = Int where 1 <= it <= 999_999, "Enter a page from 1 to 999,999."

pub data IssueDetails {
  volume: Serial,
  number: Serial,
  first_page: FirstPage,
  press_date: time.Date? = none,
}

pub fn IssueDetails.name(self) -> Text { "Vol. {@volume}, No. {@number}" }

pub data Issue { details: IssueDetails }
