// Lays out a few issues at random, and checks that each board points out where its pages don't meet
// those of the rest of its volume.
import test_tabs { css }
import server/scenarios
import ./main { play }
import ./model { Volume }
import ./office { Office, office_with }

type Shift = Int where -1 <= it <= 1
type Length = Int where 0 <= it <= 2

// It starts `shift` pages from where it should. With no pages, it has no articles. An issue that's
// in the other volume leaves a skipped number in this one.
data Plan { volume: Volume, shift: Shift, pages: Length, is_to_be_released: Bool }

data Laid { office: Office, name: Text, volume: Int, first: Int, pages: Int, is_released: Bool }

fn lay_out(plans: [Plan]) -> List<Laid> {
  people = office_with("")
  var laid = List<Laid>()
  for i, plan in plans {
    ahead = laid.last_where(it => it.volume == plan.volume and it.pages > 0)
    first = (ahead.map(it => it.first + it.pages) else 101) + plan.shift
    office = people.with_issue(11 + i, first, volume: plan.volume)
    name = copy office.board().name
    if plan.pages > 0 { office.add(name, "{plan.pages}") }
    is_released = plan.pages > 0 and plan.is_to_be_released and try_to_release(office)
    laid.push(Laid { office, name, volume: plan.volume, first, pages: plan.pages, is_released })
  }

  laid
}

fn try_to_release(office: Office) -> Bool {
  office.release(1) catch e {
    expect e.message.starts_with("That would overlap")
    return false
  }

  true
}

// A first page can be mended until there's a release, so until then only the later board warns.
test "a board names each neighbor that its pages don't meet, and no other" (plans: [Plan; 4])
    with scenarios, test_tabs {
  set_time_limit(5m)
  play(() => {
    laid = lay_out(plans)
    for volume in [58, 59] {
      printed = laid.filter(it => it.volume == volume and it.pages > 0)
      var expected = printed.map(_ => List<Text>())
      for i in 1..printed.size {
        (earlier, later) = (printed[i - 1], printed[i])
        if earlier.first + earlier.pages == later.first { continue }
        expected[i].push(earlier.name)
        if later.is_released { expected[i - 1].push(later.name) }
      }

      for i, issue in printed {
        tab = issue.office.manager.open_tab(issue.office.address())
        named = tab.texts(css(".alert")).map(alert => Text(alert.first_bytes(issue.name.size)))
        expect (issue.name, named) == (issue.name, expected[i])
        tab.close()
      }
    }
  })
}
