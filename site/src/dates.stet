// Points out the dates that have passed, by the reader's own calendar.
import locale
import time
import ../../src/board { Board }

var today = local_today()

// A board may be left open for days.
task follow_the_calendar {
  loop {
    await sleep(1m)
    @today = local_today()
  }
}

fn local_today() -> time.Date { locale.local_date(Clock.now()) else time.date(Clock.now()) }

// When an editor expects a count to be firm.
pub view FirmBy(day: time.Date?, press_date: time.Date?) {
  expected = day else return
  is_this_year = expected.year == @today.year
  label = locale.date(expected, style: if is_this_year { :month_and_day } else { :medium })

  if expected < @today {
    <span class="due badge danger">"Was due {label}"</span>
  } else if press_date is some(press) and expected > press {
    <span class="due badge warning">"Due {label}, after press"</span>
  } else {
    <span class="due badge">"Due {label}"</span>
  }
}

pub view PressCountdown(issue: Board) {
  press_date = issue.details.press_date else return

  if issue.is_complete { return }

  days = time.days_between(@today, press_date)

  <span class="countdown badge" class.danger={days < 0} class.warning={0 <= days <= 3}>
    if days < 0 {
      "{(-days).with_noun("day", "days")} past press date"
    } else if days == 0 {
      "Goes to press today"
    } else {
      "{days.with_noun("day", "days")} to press"
    }
  </span>
}
