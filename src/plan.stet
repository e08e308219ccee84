// What a volume's screen shows, and what its boards add about the whole volume.
import time
import server/backend { User }
import ./board { Board, Entry }
import ./hold_over { HoldOver }
import ./numbering
import ./state { State }
import ./volume_numbering
import ./volumes { Placed, Volume }

// The articles of one issue that have firm counts, but are behind where numbering stops.
pub data IssueWaiting { issue_id: Text, number: Int, firm: Int, finished: Int }

// With no `article`, it's the issue itself that blocks, by being empty.
pub data VolumeBlocker {
  issue_id: Text,
  issue_name: Text,
  number: Int,
  press_date: time.Date?,
  article: Entry?,
}

// Releasing issue after issue would reach `last_page`. `target_front` has the articles of the next
// issue that a preview of holding over can name.
pub data Outlook {
  last_page: Size?,
  blocker: VolumeBlocker?,
  waiting: List<IssueWaiting>,
  hold_over: HoldOver?,
  target_front: List<Entry>,
}

// There's no outlook while an issue has a release and a lower number isn't fully released.
pub data Plan { boards: List<Board>, outlook: Outlook? }

export query of_volume(user: User, db: State, number: Int) -> Plan {
  volume = db.volume(user, number)
  Plan {
    boards: List.filled_by(volume.issues.size, at => board.describe(db, user, volume, at)),
    outlook: outlook(db, user, volume),
  }
}

// The outlook for the volume that an issue is in.
export query around(user: User, db: State, issue_id: Text) -> Outlook? {
  outlook(db, user, db.volume_of(user, issue_id).0)
}

fn outlook(db: State, user: User, volume: Volume) -> Outlook? {
  spec numbered = volume_numbering.reaches(volume.issues)
  claim (result is none) == not volume_numbering.is_in_turn(volume)

  // Numbering reaches the highest page of the articles that can be numbered.
  claim if result is some(shown) {
    (every i, it in volume.issues {
      numbered[i] == 0 or (shown.last_page is some(page) and it.spans[numbered[i] - 1].last <= page)
    })
      and (shown.last_page is none or any i, it in volume.issues {
        numbered[i] > 0 and it.spans[numbered[i] - 1].last == shown.last_page
      })
  }

  claim if result is some(shown) {
    shown.waiting.size == volume.issues.size and every i, it in volume.issues {
      shown.waiting[i].issue_id == it.id
        and shown.waiting[i].firm == it.saved.articles[numbered[i]..].count(a => a.report.is_firm)
        and shown.waiting[i].finished
          == it.saved.articles[numbered[i]..].count(a => a.report.stage is :finished)
    }
  }

  claim if result is some(shown) {
    if volume_numbering.blocking_issue(volume) is some(at) {
      shown.blocker is some(blocker)
        and blocker.issue_id == volume.issues[at].id
        and blocker.article?.id
          == volume.issues[at].saved.articles.first_where(it => not it.report.is_firm)?.id
    } else {
      shown.blocker is none
    }
  }

  if not volume_numbering.is_in_turn(volume) { return none }

  issues = volume.issues
  reaches = volume_numbering.reaches(issues)
  blocking = volume_numbering.blocking_issue(volume)
  last_pages = List.filled_by(issues.size, i => issues[i].spans[..reaches[i]].last()?.last)
  Outlook {
    last_page: last_pages.filter_map(page => page).max(),
    blocker: blocking.map(at => blocker_in(db, user, volume, issues[at])),
    waiting: List.filled_by(issues.size, i => waiting_in(issues[i], reaches[i])),
    hold_over: hold_over.preview(volume),
    target_front: if blocking is some(at) and issues.get(at + 1) is some(target) {
      front_of(db, user, volume, target)
    } else {
      []
    },
  }
}

fn blocker_in(db: State, user: User, volume: Volume, placed: Placed) -> VolumeBlocker {
  details = placed.saved.details
  entries = board.entries(db, user, volume, placed)
  VolumeBlocker {
    issue_id: placed.id,
    issue_name: details.name(),
    number: details.number,
    press_date: details.press_date,
    article: placed.saved.blocker().map(position => entries[position]),
  }
}

// Returns the rows of an issue, up to and including its own blocker.
fn front_of(db: State, user: User, volume: Volume, placed: Placed) -> List<Entry> {
  var rows = board.entries(db, user, volume, placed)
  rows.truncate(numbering.reach(placed.saved.articles) + 1)
  rows
}

fn waiting_in(placed: Placed, reach: Size) -> IssueWaiting {
  require reach <= placed.saved.articles.size

  behind = placed.saved.articles[reach..]
  IssueWaiting {
    issue_id: placed.id,
    number: placed.saved.details.number,
    firm: behind.count(it => it.is_firm()),
    finished: behind.count(it => it.is_finished()),
  }
}
