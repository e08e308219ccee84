// Takes the same steps on the real server and on the plain model, and compares them after each.
import calls { CallError }
import random
import test_tabs { css, wait }
import server/scenarios { TestClient, kill, start }
import ./article { ArticleDetails, Report }
import ./articles { ShownArticle }
import ./board { Board, Entry, MovePreview }
import ./desk
import ./history
import ./hold_over { HoldOverPreview }
import ./main { play }
import ./model {
  ArticleStep, Editor, HoldOverOutlook, Journal, MoveOutlook, Outcome, Person, Place, PlainIssue,
  Progress, Slot, StartPage, Step,
}
import ./office { Office, office_with }
import ./people { invited }
import ./plan
import ./releases

with scenarios

// `clients` has one for each Person, and `editor_ids` one for each Editor. `offices`,
// `last_seen` and `last_hold_overs` have one for each issue.
type Comparison {
  clients: List<TestClient>,
  editor_ids: List<Text?>,
  offices: List<Office>,
  last_seen: List<Board>,
  last_hold_overs: List<HoldOverPreview?>,
  model: Journal,
}

// The first two issues are in one volume.
fn Comparison.new() -> Comparison {
  first = office_with("")
  (raj, raj_id) = invited("raj", :production_editor)
  offices: List<Office> = [
    first,
    first.with_issue(4),
    first.with_issue(5, volume: 59, first_page: 101),
  ]
  var both = Comparison {
    clients: [first.manager, first.editor, raj, invited("vi").0],
    editor_ids: [first.editor_id, raj_id, none],
    last_seen: offices.map(it => it.board()),
    last_hold_overs: offices.map(_ => none),
    offices,
    model: Journal([
      PlainIssue { volume: 58, number: 3, first_page: 101 },
      PlainIssue { volume: 58, number: 4, first_page: 101 },
      PlainIssue { volume: 59, number: 5, first_page: 101 },
    ]),
  }

  both.fill(0, [:firm, :finished, :estimate, :finished, :firm])
  both.fill(1, [:firm, :estimate])
  both
}

fn Comparison.fill(edit self, slot: Slot, papers: [Progress]) {
  for place, progress in papers {
    steps: [Step] = [:add(1), :at(place, :report(1 + place % 2, progress)), :look]
    for step in steps { _ = @take_step(:manager, slot, step) }
  }
}

// ## Taking a step

fn Comparison.take_step(edit self, person: Person, slot: Slot, step: Step) -> Outcome {
  outcome = @outcome_on_server(person, slot, step)
  expect (step, outcome) == (step, @model.apply(person, slot, step))
  outcome
}

fn Comparison.outcome_on_server(edit self, person: Person, slot: Slot, step: Step) -> Outcome {
  @send(person, slot, step) catch e {
    if e.kind is :forbidden { return :forbidden }
    if e.kind is :invalid or e.code == "changed_elsewhere" { return :refused }
    fail e
  }

  :accepted
}

fn Comparison.send(edit self, person: Person, slot: Slot, step: Step) {
  client = copy @clients[Int(person)]
  office = Office { ..@offices[slot], manager: client, editor: client }
  match step {
    :look => {
      @last_seen[slot] = office.board()
      @last_hold_overs[slot] = if office.holding_over() is some(:possible(it)) { it } else { none }
    }
    :hold_over => office.hold_over(@last_hold_overs[slot] else made_up_hold_over(office))
    :release(count) => {
      var preview = copy @last_seen[slot].releasable
      preview.truncate(count)
      objection = client.send(Server.releases.objection(office.issue_id, preview))
      client.send(Server.releases.release(office.issue_id, preview)) catch e {
        expect e.kind is :forbidden or e.message == objection
        fail e
      }

      expect objection is none
    }
    :move_blocker => {
      nothing = MovePreview { blocker_id: "", freed: [], next_blocker_id: none }
      office.move_blocker(@last_seen[slot].hold_up?.if_moved else nothing)
    }
    :add(pages) => office.add(@model.next_code(), "{pages}?")
    :put_back(place) => {
      listed = client.send(Server.board.removed(office.issue_id))
      if not listed.is_empty() { office.put_back(listed[place % listed.size].code) }
    }
    :renumber(volume, number, first_page) =>
      office.renumber(volume, number, first_page: first_page.map(it => it))
    :at(place, article_step) => @send_at(office, place, article_step)
  }
}

fn made_up_hold_over(office: Office) -> HoldOverPreview {
  HoldOverPreview {
    issue_id: office.issue_id,
    blocker_id: "",
    blocker: ShownArticle {
      details: ArticleDetails { code: "Z", title: "Z" },
      report: Report { pages: 1 },
    },
    target_id: "",
    target_name: "",
    freed_here: [],
    freed_in_target: [],
    next_blocker_id: "",
  }
}

fn Comparison.send_at(self, office: Office, place: Int, step: ArticleStep) {
  var others = copy office.board().entries
  if others.is_empty() { return }
  entry = others.remove(place % others.size)
  code = entry.details.code
  match step {
    :report(pages, progress) => office.report(
      code,
      pages,
      is_firm: progress is not :estimate,
      stage: if progress is :finished { :finished } else { :accepted },
    )
    :move(to) => office.move(code, others.get(to % (others.size + 1))?.details.code)
    :transfer(target) => office.transfer(code, @offices[target])
    :assign(editor) => office.correct(code, it => { it.editor_id = @editor_ids[Int(editor)] })
    :recode => office.correct(code, it => {
      it.code = if code.starts_with("P") { code.lower_ascii() } else { code.upper_ascii() }
    })
    :remove => office.remove_as_shown(entry)
  }
}

// ## Comparing

fn Comparison.expect_same_boards(self) {
  var codes = Map<Text, Text>()
  for slot, office in @offices {
    (shown, plain) = (office.board(), @model.issues[slot])
    expect (shown.details.volume, shown.details.number, Int(shown.first_page))
      == (plain.volume, plain.number, plain.first_page)
    expect (shown.hold is not none) == @model.is_on_hold(slot)
    expect_rows(shown.entries, plain, @model.is_on_hold(slot))
    expect shown.releasable.map(
      it => (code_of(shown, it.id), Int(it.span.first), Int(it.span.last))
    ) == @model.offered(slot).map(it => (it.code, it.first, it.last))
    expect_hold_up(shown, plain)
    expect office.removed().map(it => it.upper_ascii())
      == plain.removed.map(((paper, _)) => "{paper.code} {paper.pages}")
    for entry in shown.entries { codes[entry.id] = entry.details.code.upper_ascii() }
  }

  for volume in [58, 59] { @expect_same_outlook(volume, codes) }
}

fn Comparison.expect_same_outlook(self, volume: Int, codes: Map<Text, Text>) {
  slots = @model.slots_of(volume)
  office = @offices[slots.first() else return]
  shown = office.manager.send(Server.plan.around(office.issue_id)) else panic("it's in turn")
  numbered = @model.numbered(volume)
  expect shown.last_page.map(page => Int(page)) == numbered.last()?.last
  expect shown.blocker.map(it => (it.issue_id, it.article?.details.code.upper_ascii()))
    == @model.blocker(volume).map(((slot, code)) => (@offices[slot].issue_id, code))
  expect shown.waiting.map(it => (it.issue_id, it.firm, it.finished)) == slots.map(slot => {
    behind =
      @model.issues[slot].papers.filter(paper => not numbered.any(it => it.code == paper.code))
    (
      @offices[slot].issue_id,
      behind.count(it => it.progress is not :estimate),
      behind.count(it => it.progress is :finished),
    )
  })

  plain = @model.hold_over_outlook(volume)
  expect (shown.hold_over is some(:possible(_))) == (plain is not none)
  some(:possible(preview)) = shown.hold_over else return
  freed = (preview.freed_here + preview.freed_in_target).map(
    it => (codes[it.id], preview.freed_in_target.has(it), Int(it.span.first), Int(it.span.last))
  )
  expect plain?.freed == freed and plain?.next_blocker == codes[preview.next_blocker_id]
  expect plain.map(it => @offices[it.to].issue_id) == preview.target_id
}

fn expect_rows(entries: [Entry], plain: PlainIssue, is_on_hold: Bool) {
  expect entries.map(it => (it.details.code.upper_ascii(), Int(it.span.first), Int(it.span.last)))
    == plain.lines().map(it => (it.code, it.first, it.last))
  for place, entry in entries {
    paper = plain.papers[place]
    expect entry.standing.name == plain.standing(place, is_on_hold)
    expect (entry.report.stage is :finished) == (paper.progress is :finished)
    expect entry.details.code.starts_with("p") == paper.is_recoded
    expect (entry.editor else "nobody") == paper.editor.name
  }
}

fn expect_hold_up(shown: Board, plain: PlainIssue) {
  expect shown.hold_up?.blocker.details.code.upper_ascii() == plain.papers.get(plain.reach())?.code
  hold_up = shown.hold_up else return
  behind = plain.papers[plain.reach() + 1..]
  expect hold_up.waiting == behind.count(it => it.progress is not :estimate)
  expect hold_up.finished == behind.count(it => it.progress is :finished)
  expect plain.move_outlook() == MoveOutlook {
    blocker: code_of(shown, hold_up.if_moved.blocker_id),
    freed: hold_up.if_moved.freed.map(
      it => (code_of(shown, it.id), Int(it.span.first), Int(it.span.last))
    ),
    next_blocker: hold_up.if_moved.next_blocker_id.map(id => code_of(shown, id)),
  }
}

fn code_of(shown: Board, id: Str) -> Text {
  shown.entries.first_where(it => it.id == id)?.details.code.upper_ascii() else panic("not listed")
}

// These take more calls than the boards, so they aren't compared after every step.
fn Comparison.expect_same_elsewhere(self) {
  desk = @clients[Int(Person.pia)].send(Server.desk.mine())
  for slot, office in @offices {
    plain = @model.issues[slot]
    expect_rows(
      office.manager.send(Server.board.if_blocker_moved(office.issue_id)),
      plain.with_blocker_last(),
      @model.is_on_hold(slot),
    )
    expect history_size(office, "") == @model.history_sizes[slot]
    expect desk
        .filter(it => it.issue_id == office.issue_id)
        .map(it => (it.entry.details.code.upper_ascii(), it.frees))
        .sorted()
      == @model.desk_of(slot, :pia).sorted()
  }
}

fn history_size(office: Office, cursor: Str) -> Int fails CallError {
  page = office.manager.send(Server.history.page(office.issue_id, cursor))
  page.lines.size + (page.older.map(older => history_size(office, older)) else 0)
}

// ## The tests

test "the server agrees with a plain model" (steps: List<(Slot, Step)>) {
  set_time_limit(5m)
  play(() => {
    var both = Comparison()
    for (slot, step) in steps {
      _ = both.take_step(:manager, slot, step)
      both.expect_same_boards()
    }

    both.expect_same_elsewhere()
  })
}

// Generated lists shrink well, but they're short. These runs are long enough for previews to go out
// of date, and for one issue's pages to shift another's.
test "they still agree after a long day's work by everyone, and a restart" {
  set_time_limit(5m)
  seed = each(0..12)
  play(() => {
    var both = Comparison(), dice = random.new(seed)
    for turn in 0..100 {
      (slot, step) = ([0, 0, 0, 1, 1, 2][dice.below(6)], random_step(edit dice))
      person = if dice.below(4) == 0 { Person.all[dice.below(4)] } else { :manager }
      _ = both.take_step(person, slot, step)
      both.expect_same_boards()
      if turn % 10 == 0 { both.expect_same_elsewhere() }
    }

    kill()
    start([])
    both.expect_same_boards()
    both.expect_same_elsewhere()
  })
}

fn random_step(edit dice: random.Rng) -> Step {
  (place, pages) = (dice.below(6), 1 + dice.below(2))
  match dice.below(26) {
    0..=2 => :look
    3..=5 => :release(1 + dice.below(3))
    6 => :move_blocker
    7..=9 => :add(pages)
    10 => :renumber(58 + dice.below(2), 2 + dice.below(4), StartPage.of(101 + dice.below(16)))
    11 => :at(place, :move(dice.below(6)))
    12 => :at(place, :transfer(dice.below(3)))
    13 => :at(place, :assign(Editor.all[dice.below(3)]))
    14 | 18 => :at(place, :remove)
    15 => :at(place, :recode)
    16..=17 => :hold_over
    19..=20 => :put_back(place)
    else => :at(place, :report(pages, Progress.all[dice.below(3)]))
  }
}

// The runs above seldom put just one change between a preview and its release.
test "they agree on whether any one step stops a release" (step: Step) {
  set_time_limit(5m)
  play(() => {
    var both = Comparison()
    _ = both.take_step(:manager, 0, step)
    _ = both.take_step(:manager, 0, :release(2))
    both.expect_same_boards()
  })
}

test "they agree on whether any one step stops holding over" (slot: Slot, step: Step) {
  set_time_limit(5m)
  play(() => {
    var both = Comparison()
    _ = both.take_step(:manager, 0, :look)
    _ = both.take_step(:manager, slot, step)
    _ = both.take_step(:manager, 0, :hold_over)
    both.expect_same_boards()
  })
}

test "they agree on where an article goes back, after any two steps" (
  place: Place,
  first: Step,
  second: Step,
) {
  set_time_limit(5m)
  play(() => {
    var both = Comparison()
    steps: [Step] = [:at(place, :remove), :look, first, second, :put_back(0)]
    for step in steps { _ = both.take_step(:manager, 0, step) }
    both.expect_same_boards()
  })
}

// Nor do they often finish an issue. Here No. 3 is all released, as 101–107, so one step comes just
// before No. 4's first release and another just after.
test "they agree on the steps around a release that closes an issue" (
  before: (Slot, Step),
  after: (Slot, Step),
) {
  set_time_limit(5m)
  play(() => {
    var both = Comparison()
    steps: [(Slot, Step)] = [
      (0, :at(2, :report(1, :firm))),
      (0, :look),
      (0, :release(5)),
      (2, :add(1)),
      (1, :look),
      before,
      (1, :release(1)),
      after,
    ]
    for (slot, step) in steps { _ = both.take_step(:manager, slot, step) }
    both.expect_same_boards()
  })
}

// These answers are by hand, so they check the model too. The preview is of the first two articles,
// which have one page and two.
test "a release is stopped by a change to what its preview showed, and by no other" {
  cases: [(List<(Slot, Step)>, Outcome)] = [
    ([(0, :at(0, :report(1, :finished)))], :accepted),
    ([(0, :at(0, :assign(:raj)))], :accepted),
    ([(0, :at(2, :report(2, :firm)))], :accepted),
    ([(0, :move_blocker), (0, :add(1)), (0, :at(2, :remove))], :accepted),
    ([(1, :at(0, :transfer(0)))], :accepted),
    ([(0, :at(0, :move(1))), (0, :at(0, :move(1)))], :accepted),
    ([(0, :at(1, :transfer(2))), (2, :at(0, :transfer(0))), (0, :at(4, :move(1)))], :accepted),
    ([(1, :renumber(58, 5, none))], :accepted),
    ([(1, :renumber(59, 2, none)), (1, :look), (1, :release(1))], :accepted),
    ([(1, :renumber(58, 2, none))], :refused),
    ([(2, :renumber(58, 2, none))], :refused),
    ([(0, :at(1, :report(1, :firm)))], :refused),
    ([(0, :at(0, :report(2, :firm))), (0, :at(0, :report(1, :firm)))], :refused),
    ([(0, :at(0, :report(1, :estimate))), (0, :at(0, :report(1, :firm)))], :refused),
    (
      [
        (0, :at(1, :transfer(2))), (2, :at(0, :report(1, :firm))),
        (2, :at(0, :report(2, :finished))), (2, :at(0, :transfer(0))), (0, :at(4, :move(1))),
      ],
      :refused,
    ),
    ([(0, :at(0, :move(1)))], :refused),
    // The article that takes the second's place has the same count, at the same revision.
    ([(0, :at(3, :move(1)))], :refused),
    ([(0, :at(1, :remove))], :refused),
    ([(0, :at(1, :remove)), (0, :put_back(0))], :accepted),
    ([(0, :at(1, :recode))], :refused),
    ([(0, :at(1, :recode)), (0, :at(1, :recode))], :accepted),
    ([(0, :at(2, :recode))], :accepted),
    ([(0, :at(0, :transfer(1)))], :refused),
    ([(0, :renumber(58, 3, 102))], :refused),
    ([(0, :renumber(59, 3, none))], :refused),
    ([(0, :release(1))], :refused),
  ]

  (meanwhile, outcome) = cases[each(0..cases.size)]
  play(() => {
    var both = Comparison()
    for (slot, step) in meanwhile { expect both.take_step(:manager, slot, step) is :accepted }
    expect both.take_step(:manager, 0, :release(2)) == outcome
    both.expect_same_boards()
  })
}

// ## Through the page

// Steps that take a preview of No. 3's blocker away, bring one, change it or leave it alone.
// Random ones would seldom do the first two.
const upsets: List<(Slot, Step)> = [
  (0, :at(2, :report(1, :firm))),
  (0, :at(2, :report(2, :estimate))),
  (0, :at(3, :report(2, :estimate))),
  (0, :add(1)),
  (0, :at(0, :assign(:raj))),
  (1, :at(0, :report(2, :firm))),
  (1, :renumber(59, 3, none)),
  (1, :renumber(58, 5, none)),
  (0, :renumber(59, 2, none)),
  (0, :renumber(58, 3, none)),
]

type Upset = Int where 0 <= it <= 9

// What the model says that a step from the first issue's preview would do.
fn Comparison.previewed(self, step: Step) -> (MoveOutlook?, HoldOverOutlook?) {
  issue = @model.issues[0]
  if step is :move_blocker { return (issue.move_outlook(), none) }
  outlook = @model.hold_over_outlook(issue.volume)
  (none, if outlook?.from == 0 { outlook } else { none })
}

test "a preview's first press is refused just if it has changed, however it got there" (
  is_holding_over: Bool,
  is_on_volume: Bool,
  has_next_issue: Bool,
  meanwhile: [Upset; 3],
) with test_tabs {
  set_time_limit(5m)
  (button, step): (Text, Step) = if is_holding_over {
    ("Hold it over", :hold_over)
  } else {
    ("Move it to the end", :move_blocker)
  }

  play(() => {
    var both = Comparison()
    if not has_next_issue { _ = both.take_step(:manager, 1, :renumber(59, 3, none)) }
    office = copy both.offices[0]
    tab = office.manager.open_tab(if is_on_volume { "/volumes/58" } else { office.address() })
    tab.click("Preview the move")

    chosen = both.previewed(step)
    var has_changed = false, has_left_screen = false
    for upset in meanwhile {
      _ = both.take_step(:manager, upsets[upset].0, upsets[upset].1)
      wait(2s)
      if both.previewed(step) != chosen { has_changed = true }
      if is_on_volume and both.model.issues[0].volume != 58 { has_left_screen = true }
    }

    is_offered = both.previewed(step) != (none, none) and not has_left_screen
    expect tab.is_visible(button) == is_offered
    if not is_offered { return }

    if has_changed {
      tab.click(button)
      both.expect_same_boards()
      expect tab.has_text(css("dialog"), "changed")
    }

    tab.click(button)
    expect both.model.apply(:manager, 0, :look) is :accepted
    expect both.model.apply(:manager, 0, step) is :accepted
    both.expect_same_boards()
  })
}
