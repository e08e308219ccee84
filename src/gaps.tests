// Lays out a few issues at random, and checks that each board points out where its pages don't meet
// those of the rest of its volume.
import test_tabs { css }
import server/scenarios
import ./account { signed_in }
import ./issue { Issue, issue_of }
import ./main { play_on }
import ./model { Volume }

type Shift = Int where -1 <= it <= 1
type Length = Int where 0 <= it <= 2

// It starts `shift` pages from where it should. With no pages, it has no articles. An issue that's
// in the other volume leaves a skipped number in this one.
data Plan { volume: Volume, shift: Shift, pages: Length, is_to_be_released: Bool }

// `first` is the page that was typed for it.
data Laid { saved: Issue, name: Text, volume: Int, first: Int, pages: Int, is_released: Bool }

// Older builds let an issue be released whatever came before it, unless its pages were taken.
fn lay_out(plans: [Plan]) -> List<Laid> {
  var laid = List<Laid>()
  for i, plan in plans {
    ahead = laid.last_where(it => it.volume == plan.volume and it.pages > 0)
    first = (ahead.map(it => it.first + it.pages) else 101) + plan.shift
    is_taken = laid.any(it => {
      it.volume == plan.volume
        and it.is_released
        and max(first, it.first) < min(first + plan.pages, it.first + it.pages)
    })

    is_released = plan.pages > 0 and plan.is_to_be_released and not is_taken
    saved = issue_of(
      if plan.pages > 0 { "{plan.pages}" } else { "" },
      released: Int(is_released),
      volume: plan.volume,
      number: 11 + i,
      first_page: first,
      id_prefix: "{i}",
    )
    name = saved.details.name()
    laid.push(Laid { saved, name, volume: plan.volume, first, pages: plan.pages, is_released })
  }

  laid
}

// Without a release, an issue's typed page only counts if it's the volume's lowest.
fn with_pages_followed_on(laid: [Laid]) -> List<Laid> {
  var followed = List<Laid>()
  for issue in laid {
    lower = followed.filter(it => it.volume == issue.volume)
    next_page = lower.filter(it => it.pages > 0).map(it => it.first + it.pages).max()
      else laid.first_where(it => it.volume == issue.volume)?.first
      else issue.first
    followed.push(Laid { ..issue, first: if issue.is_released { issue.first } else { next_page } })
  }

  followed
}

// Until an issue has a release it can still shift, so until then only its own board warns.
test "a board names each neighbor that its pages don't meet, and no other" (plans: [Plan; 4])
    with scenarios, test_tabs {
  set_time_limit(5m)
  laid = lay_out(plans)
  play_on(laid.map(it => it.saved), () => {
    manager = signed_in("admin")
    for volume in [58, 59] {
      printed = with_pages_followed_on(laid).filter(it => it.volume == volume and it.pages > 0)
      var expected = printed.map(_ => List<Text>())
      for i in 1..printed.size {
        (earlier, later) = (printed[i - 1], printed[i])
        if earlier.first + earlier.pages == later.first { continue }
        expected[i].push(earlier.name)
        if later.is_released { expected[i - 1].push(later.name) }
      }

      for i, issue in printed {
        tab = manager.open_tab("/issues/{issue.name}")
        named =
          tab.texts(css(".alert.warning")).map(alert => Text(alert.first_bytes(issue.name.size)))
        expect (issue.name, named) == (issue.name, expected[i])
        tab.close()
      }
    }
  })
}
