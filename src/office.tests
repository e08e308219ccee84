// The helpers that the scenes share. An Office is a managing editor, a production editor and an
// issue that they're at work on.
import calls { Edit, Seen }
import server/scenarios { TestClient }
import ../share/terms { Stage }
import ./account { signed_in }
import ./article { ArticleDetails, PageCount, Report }
import ./articles { NewArticle, ShownArticle }
import ./board { Board, Entry, MovePreview }
import ./desk
import ./history
import ./hold_over { HoldOver, HoldOverPreview }
import ./issue_details { Allotment, FirstPage, IssueDetails, Serial }
import ./issues { NewFirstPage }
import ./order
import ./people { invited }
import ./plan
import ./releases
import ./reports
import ./sample

pub data Office { manager: TestClient, editor: TestClient, editor_id: Text, issue_id: Text }

// ## Setting the scene

// Sets up a volume, with an issue for each running order. One is written as in "4! 10? 6", where
// "!" is finished, "?" is an estimate, and the rest are firm but still in corrections. The articles
// are A, B, C and so on, from one issue to the next, and Pia is their editor.
pub fn volume_with(
  orders: [Str],
  first_page: FirstPage = 1,
  volume: Serial = 5,
  first_number: Serial = 1,
) -> List<Office> {
  people = office_at("")
  var issues = List<Office>(), letter = 0
  for i, counts in orders {
    office = people.with_issue(
      first_number + i,
      volume: volume,
      first_page: if i == 0 { first_page } else { none },
    )
    for word in counts.words() {
      office.add("ABCDEFGHIJ"[letter..letter + 1], word.utf8_lossy())
      letter += 1
    }

    issues.push(office)
  }

  issues
}

// Sets up one issue, Vol. 58, No. 3, which starts at page 101.
pub fn office_with(counts: Str) -> Office {
  copy volume_with([counts], first_page: 101, volume: 58, first_number: 3)[0]
}

// Sets up Vol. 5, No. 1 and No. 2, from page 1.
pub fn two_issues(first: Str, second: Str) -> (Office, Office) {
  issues = volume_with([first, second])
  (copy issues[0], copy issues[1])
}

// Loads the sample, and returns its No. 3 and No. 4.
pub fn sample_issues() -> (Office, Office) {
  people = office_at("")
  people.manager.send(Server.sample.load())
  listed = people.manager.send(Server.issues.list())
  (Office { ..people, issue_id: listed[1].id }, Office { ..people, issue_id: listed[2].id })
}

// Returns the people, at work on an issue that's there already, or on none.
pub fn office_at(issue_id: Str) -> Office {
  (editor, editor_id) = invited("pia", :production_editor)
  Office { manager: signed_in("admin"), editor, editor_id, issue_id }
}

// Returns the same people, at work on a new issue. Only a volume's first has a first page.
pub fn Office.with_issue(
  self,
  number: Serial,
  volume: Serial = 58,
  first_page: FirstPage? = none,
) -> Office {
  issue_id = @manager.send(Server.issues.add(IssueDetails { volume, number }, first_page))
  Office { ..self, issue_id }
}

// ## Making changes

pub fn Office.add(self, code: Str, count: Str) {
  pages = count.replace("?", "").replace("!", "").to_int() else panic("not a count")
  details = ArticleDetails { code, title: "Paper {code}", editor_id: @editor_id }
  _ = @manager.send(Server.articles.add(@issue_id, NewArticle { details, pages }))
  if count.ends_with("?") { return }
  @report(code, pages, stage: if count.ends_with("!") { :finished } else { :corrections })
}

pub fn Office.report(
  self,
  code: Str,
  pages: PageCount,
  is_firm: Bool = true,
  stage: Stage = :corrections,
) {
  entry = @entry(code)
  change = Edit.of(entry.report, Report { stage, pages, is_firm })
  _ = @editor.send(Server.reports.save(@issue_id, entry.id, change))
}

// Edits an article's details.
pub fn Office.correct(self, code: Str, change: fn(edit ArticleDetails)) {
  entry = @entry(code)
  var details = copy entry.details
  change(edit details)
  _ = @manager.send(Server.articles.update(@issue_id, entry.id, Edit.of(entry.details, details)))
}

pub fn Office.release(self, count: Size) {
  @manager.send(Server.releases.release(@issue_id, @board().releasable[..count]))
}

// Tries to release the first article, whether or not the board offers it.
pub fn Office.release_regardless(self, count_revision: Int = 1) {
  shown = @board()
  line = Allotment {
    id: shown.entries[0].id,
    code: shown.entries[0].details.code,
    count_revision,
    volume: shown.details.volume,
    number: shown.details.number,
    span: shown.entries[0].span,
  }

  @manager.send(Server.releases.release(@issue_id, [line]))
}

pub fn Office.renumber(self, volume: Serial, number: Serial, first_page: FirstPage? = none) {
  shown = copy @board().details
  lowest = @manager.send(Server.issues.list()).first_where(it => it.details.volume == volume)?.id
  was = lowest.map(id => Office { ..self, issue_id: id }.board().first_page)
  typed = first_page.map(now => NewFirstPage { was: FirstPage.of(was else 0), now })
  change = Edit.of(shown, IssueDetails { ..shown, volume, number })
  _ = @manager.send(Server.issues.update(@issue_id, change, typed))
}

pub fn Office.delete(self) {
  @manager.send(Server.issues.delete(@issue_id, Seen.of(@board().details)))
}

pub fn Office.move(self, code: Str, before: Str?) {
  @manager.send(Server.order.move(@issue_id, @entry(code).id, before.map(it => @entry(it).id)))
}

pub fn Office.move_blocker(self, preview: MovePreview) {
  @manager.send(Server.order.move_blocker_to_end(@issue_id, Seen.of(some(preview))))
}

pub fn Office.hold_over(self, preview: HoldOverPreview) {
  @manager.send(Server.hold_over.send(Seen.of(some(preview))))
}

pub fn Office.transfer(self, code: Str, target: Office) { @transfer_as_shown(@entry(code), target) }
pub fn Office.remove(self, code: Str) { @remove_as_shown(@entry(code)) }

// These two go by an `entry` that was read earlier, and may be out of date.
pub fn Office.transfer_as_shown(self, entry: Entry, target: Office) {
  @manager.send(
    Server.articles.transfer(@issue_id, entry.id, seen_for_transfer(entry), target.issue_id)
  )
}

pub fn Office.remove_as_shown(self, entry: Entry) {
  @manager.send(Server.articles.remove(@issue_id, entry.id, seen_for_removal(entry)))
}

pub fn seen_for_removal(entry: Entry) -> Seen<ShownArticle> {
  Seen.of(ShownArticle { details: entry.details, report: entry.report })
}

// The same, but optional, for the reason that `articles.transfer` gives.
pub fn seen_for_transfer(entry: Entry) -> Seen<ShownArticle?> {
  Seen.of(some(seen_for_removal(entry).value))
}

// Puts back the latest to be removed with that manuscript ID.
pub fn Office.put_back(self, code: Str) {
  listed = @manager.send(Server.board.removed(@issue_id))
  id = listed.first_where(it => it.code == code)?.id else panic("not listed")
  @manager.send(Server.articles.put_back(@issue_id, id))
}

// ## Reading back

pub fn Office.address(self) -> Text { "/issues/{@issue_id}" }
pub fn Office.board(self) -> Board { @manager.send(Server.board.get(@issue_id)) }

pub fn Office.entry(self, code: Str) -> Entry {
  copy (@board().entries.first_where(it => it.details.code == code) else panic("not listed"))
}

// Returns the running order as lines such as "A 101–104 ready".
pub fn Office.order(self) -> List<Text> {
  @board().entries.map(it => "{it.details.code} {it.span.label()} {it.standing.name}")
}

// The same without the standings, as in "A 101–104".
pub fn Office.pages(self) -> List<Text> {
  @board().entries.map(it => "{it.details.code} {it.span.label()}")
}

// Just the manuscript IDs, as in "ABC".
pub fn Office.codes(self) -> Text { @board().entries.map(it => it.details.code).join("") }

// Returns the manuscript IDs on the production editor's desk, in alphabetical order.
pub fn Office.desk(self) -> List<Text> {
  @editor.send(Server.desk.mine()).map(it => Text(it.entry.details.code)).sorted()
}

// Returns the removed articles as lines such as "B 4", with their page counts.
pub fn Office.removed(self) -> List<Text> {
  @manager.send(Server.board.removed(@issue_id)).map(it => "{it.code} {it.pages}")
}

pub fn Office.history(self) -> List<Text> {
  @manager.send(Server.history.page(@issue_id, "")).lines.map(it => it.summary)
}

pub fn Office.move_preview(self) -> MovePreview {
  copy (@board().hold_up else panic("nothing is blocking")).if_moved
}

pub fn Office.holding_over(self) -> HoldOver? {
  @manager.send(Server.plan.around(@issue_id))?.hold_over
}

pub fn Office.hold_over_preview(self) -> HoldOverPreview {
  some(:possible(preview)) = @holding_over() else panic("nothing can be held over")
  copy preview
}
