import calls { Edit, Seen }
import server/access_test { Customer }
import server/scenarios { anonymous }
import server/two_worlds
import ./account { joined, signed_in }
import ./article { ArticleDetails }
import ./articles
import ./hold_over
import ./main { play }
import ./office { Office, office_with, seen_for_removal, seen_for_transfer }
import ./order
import ./releases
import ./reset
import ./sample
import ./people { invited }

// This finds each export by itself, and fails if a visitor, someone who has left or a lower role
// can use one that isn't for them. Everyone works on the same issues, so those are shared.
test "each route refuses those whom it isn't for" with scenarios {
  set_time_limit(5m)
  access_test.run(play, set_up_users, [:shared("/*")])
}

// The test above lets a `:shared` route send anything. This one plays a scene twice, changing only
// a secret, and fails if any route then sends an outsider something different.
test "only a managing editor can tell what someone's email address is" with scenarios {
  set_time_limit(5m)
  two_worlds.run(play, worlds => {
    office = office_with("4 10? 6")
    (admin, viewer) = (office.manager, joined("vi"))
    _ = worlds.secretly_either(
      owner: admin,
      outsiders: [office.editor, viewer, anonymous()],
      () => admin.post_call(Server.people.invite("Ann", "ann@example.com", :production_editor)),
      () => admin.post_call(Server.people.invite("Ann", "amy@example.com", :production_editor)),
    )

    // This puts Ann on the board and in the history.
    ann = copy (admin.send(Server.people.list()).last() else panic("she has just been invited"))
    Office { ..office, editor_id: ann.id }.add("D", "3?")
    entry = office.entry("A")
    change = Edit.of(entry.details, ArticleDetails { ..entry.details, editor_id: ann.id })
    assigning = Server.articles.update(office.issue_id, entry.id, change)
    (next, preview) = (office.with_issue(4), office.move_preview())
    ready = copy office.board().releasable
    holding_over = Server.hold_over.send(Seen.of(office.hold_over_preview()))

    // The test can't make up these calls by itself. The last two guess her address.
    for outsider in [office.editor, viewer, anonymous()] {
      _ = outsider.post_call(assigning)
      _ = outsider.post_call(
        Server.articles.transfer(office.issue_id, entry.id, seen_for_transfer(entry), next.issue_id)
      )
      _ = outsider.post_call(
        Server.articles.remove(office.issue_id, entry.id, seen_for_removal(entry))
      )
      _ = outsider.post_call(Server.releases.release(office.issue_id, ready))
      _ = outsider.post_call(Server.order.move_blocker_to_end(office.issue_id, Seen.of(preview)))
      _ = outsider.post_call(holding_over)
      _ = outsider.post_call(Server.sample.load())
      _ = outsider.post_call(Server.reset.send_link("ann@example.com"))
      _ = outsider.post_call(Server.account.sign_in("ann@example.com", "a-wrong-one"))
    }

    _ = admin.send(assigning)
  })
}

// What a role may use is listed after `except`, so a route that's added later has to refuse it.
const not_for_viewers = """
  /_calls/* except /_calls/account/* /_calls/reset/* /_calls/sign_out /_calls/session
  /_calls/issues/list /_calls/board/* /_calls/history/page /_calls/releases/objection
  /_calls/issues/neighbors /_calls/desk/mine /_calls/plan/*
  """

const not_for_visitors = """
  /_calls/* except /_calls/account/join /_calls/account/sign_in /_calls/reset/* /_calls/sign_out
  /_calls/session
  """

// This is called twice, on one server.
fn set_up_users(name: Str) -> Customer {
  (viewer, signed_out, manager) =
    (joined("viewer-{name}"), joined("old-{name}"), signed_in("admin"))
  expect signed_out.post("/_calls/sign_out", "").status() == 204
  (editor, editor_id) = invited(name, :production_editor)
  (leaver, leaver_id) = invited("left-{name}", :managing_editor)

  // The test learns how to make each call from the ones that are made here.
  office = Office { manager, editor, editor_id, issue_id: "" }.with_issue(
    1,
    volume: name.size,
    first_page: 1,
  )
  office.renumber(name.size, 1, first_page: 11)
  office.add("{name}-1", "4!")
  office.release(1)
  first = office.entry("{name}-1")
  retitling = Edit.of(first.details, ArticleDetails { ..first.details, title: "New title" })
  _ = manager.send(Server.articles.update(office.issue_id, first.id, retitling))
  Office { ..office, editor: leaver, editor_id: leaver_id }.add("{name}-2", "6")
  office.add("{name}-3", "8?")
  office.move("{name}-3", "{name}-2")
  office.move_blocker(office.move_preview())
  next = office.with_issue(2, volume: name.size)
  office.hold_over(office.hold_over_preview())
  next.transfer("{name}-3", office)
  office.transfer("{name}-3", next)
  next.remove("{name}-3")
  next.put_back("{name}-3")
  next.remove("{name}-3")
  manager.send(Server.people.set_disabled(leaver_id, true))
  Customer {
    people: [editor],
    staff: [copy manager],
    staff_only: [
      "/_calls/people/*", "/_calls/issues/add", "/_calls/issues/update", "/_calls/issues/delete",
      "/_calls/articles/*", "/_calls/order/*", "/_calls/sample/*", "/_calls/releases/release",
      "/_calls/hold_over/*",
    ],
    // The leaver isn't in `leavers`, since those may go on using a `:shared` route.
    refused: [
      (signed_out, not_for_visitors),
      (leaver, not_for_visitors),
      (viewer, not_for_viewers),
    ],
  }
}
