// Takes random steps on the real server and on a plain model, which shares none of its code, and
// compares the whole board after each.
import calls { CallError }
import server/scenarios
import ./board { Board }
import ./main { play }
import ./office { Office, office_with }
import ./releases

type Place = Int where 0 <= it <= 3
type Pages = Int where 1 <= it <= 2  // With only two, a count is often changed back.

type Step =
  | report(place: Place, pages: Pages, is_firm: Bool)
  | move(from: Place, to: Place)
  | move_blocker
  | preview
  | release

// `changes` counts the times that its length or firmness has changed.
data Paper { code: Text, pages: Int, is_firm: Bool, changes: Int = 0 }

// `shown` is the front of the running order at the last preview, up to the blocker.
data Model { papers: List<Paper>, released: Int = 0, shown: List<Paper> = [] }

fn Model.reach(self) -> Int {
  var count = 0
  while count < @papers.size and @papers[count].is_firm { count += 1 }
  count
}

// Returns whether the step is allowed.
fn Model.apply(edit self, step: Step) -> Bool {
  match step {
    :report(place, pages, is_firm) => {
      was = copy @papers[place]
      if (was.pages, was.is_firm) == (pages, is_firm) { return true }
      if place < @released { return false }
      @papers[place] = Paper { code: was.code, pages, is_firm, changes: was.changes + 1 }
    }
    :move(from, to) => {
      if from != to and min(from, to) < @released { return false }
      @papers.insert(to, @papers.remove(from))
    }
    :move_blocker => if @reach() < @papers.size { @papers.push(@papers.remove(@reach())) }
    :preview => @shown = @papers[..@reach()]
    :release => {
      if @shown.size <= @released or @shown != @papers[..@shown.size] { return false }
      @released = @shown.size
    }
  }

  true
}

fn Model.expect_on(self, shown: Board) {
  var page = 101
  for i, paper in @papers {
    entry = shown.entries[i]
    expect entry.details.code == paper.code and entry.span.first == page
    page += paper.pages
    expect entry.span.last == page - 1 and (entry.standing is :released) == (i < @released)
  }

  expect shown.releasable.size == @reach() - @released
  expect shown.hold_up?.blocker.details.code == @papers.get(@reach())?.code
  hold_up = shown.hold_up else return
  var moved = copy self
  _ = moved.apply(:move_blocker)
  expect hold_up.if_moved.freed.size == moved.reach() - @reach()
  expect hold_up.waiting == @papers.count(it => it.is_firm) - @reach()
}

fn send(office: Office, step: Step, edit previewed: Board) {
  var codes = office.board().entries.map(it => it.details.code)
  match step {
    :report(place, pages, is_firm) => office.report(codes[place], pages, is_firm: is_firm)
    :move(from, to) => {
      moved = codes.remove(from)
      office.move(moved, codes.get(to))
    }
    :move_blocker => if office.board().hold_up is some(it) { office.move_blocker(it.if_moved) }
    :preview => previewed = office.board()
    :release => office.manager.send(Server.releases.release(office.issue_id, previewed.releasable))
  }
}

test "the server agrees with a plain model" (steps: List<Step>) with scenarios {
  set_time_limit(5m)
  play(() => {
    office = office_with("1 2 2? 1")
    var previewed = office.board()
    var model = Model {
      papers: [
        Paper { code: "A", pages: 1, is_firm: true },
        Paper { code: "B", pages: 2, is_firm: true },
        Paper { code: "C", pages: 2, is_firm: false },
        Paper { code: "D", pages: 1, is_firm: true },
      ],
    }

    _ = model.apply(:preview)

    for step in steps {
      is_refused = send(office, step, edit previewed) fails CallError { kind: :invalid, .. }
      expect model.apply(step) != is_refused
      model.expect_on(office.board())
    }
  })
}
