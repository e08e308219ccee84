// A plain model of the journal, written from SPEC.md and NOTES.md. It shares none of the server's
// code. comparison.tests takes the same steps on both.

// These have few values, so that counts are often changed back and issues often collide.
pub type Slot = Int where 0 <= it <= 2
pub type Place = Int where 0 <= it <= 5
pub type Pages = Int where 1 <= it <= 2
pub type StartPage = Int where 101 <= it <= 108
pub type Volume = Int where 58 <= it <= 59
pub type Number = Int where 2 <= it <= 5

pub type Progress = estimate | firm | finished
pub type Person = manager | pia | raj | viewer
pub type Editor = pia | raj | nobody

// A place wraps around, so that it always names an article unless the issue is empty. `recode` is
// the least change to a manuscript ID: from "P1" to "p1", or back.
pub type ArticleStep =
  | report(pages: Pages, progress: Progress)
  | move(to: Place)
  | transfer(target: Slot)
  | assign(editor: Editor)
  | recode
  | remove

// `release`, `move_blocker` and `hold_over` go by what the last `look` showed, however long ago
// that was. `put_back` has a place in the list of removed papers.
pub type Step =
  | look
  | release(count: Place)
  | move_blocker
  | hold_over
  | add(pages: Pages)
  | put_back(place: Place)
  | renumber(volume: Volume, number: Number, first_page: StartPage?)
  | at(place: Place, step: ArticleStep)

pub type Outcome = accepted | refused | forbidden

// `changes` counts the times that its length or firmness has changed.
pub data Paper {
  code: Text,
  pages: Int,
  progress: Progress,
  editor: Editor = :pia,
  changes: Int = 0,
  is_recoded: Bool = false,
}

// A page number only means something in its volume.
pub data Line {
  code: Text,
  is_recoded: Bool,
  changes: Int,
  volume: Int,
  number: Int,
  first: Int,
  last: Int,
}

pub data MoveOutlook { blocker: Text, freed: List<(Text, Int, Int)>, next_blocker: Text? }

// `from` and `to` are slots, and `to_number` is the receiving issue's volume and number. Each freed
// paper says whether it's in that issue, and then has its pages.
pub data HoldOverOutlook {
  blocker: Paper,
  from: Int,
  to: Int,
  to_number: (Int, Int),
  freed: List<(Text, Bool, Int, Int)>,
  next_blocker: Text?,
}

// `first_page` is where it starts for now. `removed` is latest first, and has the code of the paper
// that followed each.
pub data PlainIssue {
  volume: Int,
  number: Int,
  first_page: Int,
  papers: List<Paper> = [],
  released: Int = 0,
  removed: List<(Paper, Text?)> = [],
}

pub fn PlainIssue.reach(self) -> Int {
  var count = 0
  while count < @papers.size and @papers[count].progress is not :estimate { count += 1 }
  count
}

pub fn PlainIssue.lines(self) -> List<Line> {
  List.filled_by(@papers.size, i => Line {
    code: @papers[i].code,
    is_recoded: @papers[i].is_recoded,
    changes: @papers[i].changes,
    volume: @volume,
    number: @number,
    first: @first_page + @papers[..i].sum(it => it.pages),
    last: @first_page + @papers[..i + 1].sum(it => it.pages) - 1,
  })
}

pub fn PlainIssue.ready(self) -> List<Line> { @lines()[@released..@reach()] }

pub fn PlainIssue.standing(self, place: Int, is_on_hold: Bool) -> Text {
  if place < @released { return "released" }
  match (@papers[..place].any(it => it.progress is :estimate), @papers[place].progress) {
    (false, :estimate) => "blocking"
    (false, _) => if is_on_hold { "held" } else { "ready" }
    (true, :estimate) => "estimated"
    (true, _) => "waiting"
  }
}

pub fn PlainIssue.with_blocker_last(self) -> PlainIssue {
  var moved = copy self
  if @reach() < @papers.size { moved.papers.push(moved.papers.remove(@reach())) }
  moved
}

// Makes the move on a copy, and reads off what came of it.
pub fn PlainIssue.move_outlook(self) -> MoveOutlook? {
  blocker = try @papers.get(@reach())
  moved = @with_blocker_last()
  next = moved.papers[moved.reach()]
  MoveOutlook {
    blocker: blocker.code,
    freed: moved.lines()[@reach()..moved.reach()].map(it => (it.code, it.first, it.last)),
    next_blocker: if next == blocker { none } else { some(next.code) },
  }
}

pub data Journal {
  issues: List<PlainIssue>,
  first_pages: Map<Int, Int>,
  last_seen: List<PlainIssue>,
  last_offered: List<List<Line>>,
  last_hold_overs: List<HoldOverOutlook?>,
  history_sizes: List<Int>,
  papers_added: Int = 0,
}

// Each of `issues` is empty, and so starts on its volume's first page.
pub fn Journal.new(issues: [PlainIssue]) -> Journal {
  Journal {
    issues,
    first_pages: Map.of(issues, it => (it.volume, it.first_page)),
    last_seen: issues,
    last_offered: issues.map(_ => []),
    last_hold_overs: issues.map(_ => none),
    history_sizes: issues.map(_ => 1),
  }
}

pub fn Journal.next_code(self) -> Text { "P{@papers_added}" }

// Whether the rest of its volume stops an issue's first release.
pub fn Journal.is_on_hold(self, slot: Slot) -> Bool {
  issue = @issues[slot]
  lower = @issues.filter(it => it.volume == issue.volume and it.number < issue.number)
  issue.released == 0 and lower.any(it => it.papers.is_empty() or it.released < it.papers.size)
}

// Each pass settles at least one more issue of each volume.
fn Journal.follow_on(edit self) {
  for _ in 0..@issues.size {
    for slot in 0..@issues.size {
      issue = copy @issues[slot]
      if issue.released > 0 { continue }
      lower = @issues.filter(it => it.volume == issue.volume and it.number < issue.number)
      @issues[slot].first_page = lower.flat_map(it => it.lines()).map(line => line.last + 1).max()
        else @first_pages[issue.volume]
    }
  }
}

pub fn Journal.offered(self, slot: Slot) -> List<Line> {
  if @is_on_hold(slot) { [] } else { @issues[slot].ready() }
}

// ## Whole volumes

// Returns the slots of a volume's issues, in order.
pub fn Journal.slots_of(self, volume: Int) -> List<Int> {
  List
    .filled_by(@issues.size, i => i)
    .filter(i => @issues[i].volume == volume)
    .sorted_by(i => @issues[i].number)
}

// Releases issue after issue on a copy, and returns all that the volume has then released.
pub fn Journal.numbered(self, volume: Int) -> List<Line> {
  var done = copy self
  for slot in @slots_of(volume) { done.issues[slot].released += done.offered(slot).size }
  @slots_of(volume).flat_map(slot => done.issues[slot].lines()[..done.issues[slot].released])
}

// Returns the blocker's slot, and its code unless it's the issue that blocks, by being empty.
pub fn Journal.blocker(self, volume: Int) -> (Int, Text?)? {
  var empty: Int? = none
  for slot in @slots_of(volume) {
    if @issues[slot].papers.is_empty() { empty = empty else slot }
    for paper in @issues[slot].papers {
      if empty is some(sooner) { return (sooner, none) }
      if paper.progress is :estimate { return (slot, paper.code) }
    }
  }

  none
}

// Holds the blocker over on a copy, and reads off what came of it.
pub fn Journal.hold_over_outlook(self, volume: Int) -> HoldOverOutlook? {
  some((from, some(_))) = @blocker(volume) else return none
  to = try @slots_of(volume).first_where(slot => @issues[slot].number > @issues[from].number)
  if @issues[from].papers.size == 1 { return none }

  var moved = copy self
  moved.send_blocker(from, to)
  moved.follow_on()
  freed = moved.numbered(volume)[@numbered(volume).size..]
  HoldOverOutlook {
    // A count that was changed back doesn't stop it.
    blocker: Paper { ..@issues[from].papers[@issues[from].reach()], changes: 0 },
    from,
    to,
    to_number: (volume, @issues[to].number),
    freed: freed.map(it => (it.code, it.number == @issues[to].number, it.first, it.last)),
    next_blocker: moved.blocker(volume)?.1,
  }
}

fn Journal.send_blocker(edit self, from: Int, to: Int) {
  blocker = @issues[from].papers.remove(@issues[from].reach())
  @issues[to].papers.push(blocker)
}

// Returns each paper of an issue that's on someone's desk, and how many others a firm count for it
// would free.
pub fn Journal.desk_of(self, slot: Slot, editor: Editor) -> List<(Text, Int)> {
  issue = @issues[slot]
  var desk = List<(Text, Int)>()
  for place, paper in issue.papers {
    is_done = place < issue.released and paper.progress is :finished
    if is_done or not [editor, :nobody].has(paper.editor) { continue }
    var settled = copy self
    settled.issues[slot].papers[place].progress = :firm
    gain = settled.numbered(issue.volume).size - @numbered(issue.volume).size
    desk.push((paper.code, max(gain - 1, 0)))
  }

  desk
}

// ## Taking a step

fn Journal.is_closed(self, volume: Int, number: Int) -> Bool {
  @issues.any(it => it.volume == volume and it.number > number and it.released > 0)
}

pub fn Journal.apply(edit self, person: Person, slot: Slot, step: Step) -> Outcome {
  if step is :at(_, _) and @issues[slot].papers.is_empty() { return :accepted }
  if step is :put_back(_) and @issues[slot].removed.is_empty() { return :accepted }
  if not may_take(person, @issues[slot], step) { return :forbidden }

  var next = copy self
  if not next.attempt(slot, step) { return :refused }
  for i in 0..@issues.size {
    is_retyped = i == slot and next.first_pages != @first_pages
    if next.issues[i] != @issues[i] or is_retyped { next.history_sizes[i] += 1 }
  }

  next.follow_on()
  if next.has_a_page_twice() { return :refused }
  self = next
  :accepted
}

fn may_take(person: Person, issue: PlainIssue, step: Step) -> Bool {
  if person is :manager or step is :look { return true }
  :at(place, :report(_, _)) = step else return false
  editor = issue.papers[place % issue.papers.size].editor
  (person, editor) is (:pia, :pia | :nobody) | (:raj, :raj | :nobody)
}

fn Journal.attempt(edit self, slot: Slot, step: Step) -> Bool {
  issue = copy @issues[slot]
  match step {
    :look => {
      (@last_seen[slot], @last_offered[slot]) = (issue, @offered(slot))
      @last_hold_overs[slot] = @hold_over_outlook(issue.volume)
    }
    :hold_over => {
      shown = copy (@last_hold_overs[slot] else return false)
      if @hold_over_outlook(@issues[shown.from].volume) != shown { return false }
      @send_blocker(shown.from, shown.to)
    }
    :release(count) => {
      var shown = copy @last_offered[slot], current = @offered(slot)
      shown.truncate(count)
      current.truncate(shown.size)
      if shown.is_empty() or shown != current { return false }
      @issues[slot].released += shown.size
    }
    :move_blocker => {
      shown = @last_seen[slot].move_outlook() else return false
      if issue.move_outlook() != shown { return false }
      @issues[slot] = issue.with_blocker_last()
    }
    :add(pages) => {
      if @is_closed(issue.volume, issue.number) { return false }
      code = @next_code()
      @issues[slot].papers.push(Paper { code, pages, progress: :estimate })
      @papers_added += 1
    }
    :put_back(place) => {
      (paper, follower) = @issues[slot].removed.remove(place % issue.removed.size)
      var ahead = 0
      while ahead < issue.papers.size and issue.papers[ahead].code != follower { ahead += 1 }
      if ahead < issue.released { ahead = issue.papers.size }
      @issues[slot].papers = issue.papers[..ahead] + [paper] + issue.papers[ahead..]
      return not @is_closed(issue.volume, issue.number)
    }
    :renumber(volume, number, first_page) => {
      is_taken = @issues.any(it => it.volume == volume and it.number == number)
      is_its_own = issue.volume == volume and issue.number == number
      if not is_its_own and (is_taken or @is_closed(volume, number)) { return false }
      is_new_volume = not @issues.any(it => it.volume == volume)
      @issues[slot] = PlainIssue { ..issue, volume, number }
      page = first_page else return not is_new_volume and (issue.released == 0 or is_its_own)
      @first_pages[volume] = page
      return issue.released == 0
        and not @issues.any(it => it.volume == volume and it.number < number)
    }
    :at(place, article_step) => return @attempt_at(slot, place % issue.papers.size, article_step)
  }

  true
}

fn Journal.attempt_at(edit self, slot: Slot, place: Int, step: ArticleStep) -> Bool {
  (paper, released) = (@issues[slot].papers[place], @issues[slot].released)
  if step is :transfer(target) {
    if target == slot or @is_closed(@issues[target].volume, @issues[target].number) { return false }
    @issues[target].papers.push(paper)
  }

  if step is :remove {
    follower = @issues[slot].papers.get(place + 1)?.code
    @issues[slot].removed.insert(0, (paper, follower))
  }

  edit papers = @issues[slot].papers
  match step {
    :report(pages, progress) => {
      (papers[place].pages, papers[place].progress) = (pages, progress)
      if pages == paper.pages and (progress is :estimate) == (paper.progress is :estimate) {
        return true
      }

      papers[place].changes += 1
      place >= released
    }
    :move(wanted) => {
      to = wanted % papers.size
      papers.insert(to, papers.remove(place))
      to == place or min(to, place) >= released
    }
    :assign(editor) => {
      papers[place].editor = editor
      true
    }
    :recode => {
      papers[place].is_recoded = not paper.is_recoded
      place >= released
    }
    :remove | :transfer(_) => {
      _ = papers.remove(place)
      place >= released
    }
  }
}

fn Journal.has_a_page_twice(self) -> Bool {
  var taken = List<(Int, Int)>()
  for issue in @issues {
    for line in issue.lines()[..issue.released] {
      for page in line.first..=line.last { taken.push((issue.volume, page)) }
    }
  }

  Set.of(taken).size < taken.size
}
