// The scenes' shared setting: a managing editor, a production editor and an issue.
import calls { Edit, Seen }
import server/scenarios { TestClient }
import ../share/terms { Stage }
import ./account { signed_in }
import ./article { ArticleDetails, PageCount, Report }
import ./articles { NewArticle, ShownArticle }
import ./board { Board, Entry, MovePreview }
import ./history
import ./hold_over { HoldOver, HoldOverPreview }
import ./issue_details { Allotment, FirstPage, IssueDetails, Serial }
import ./issues { NewFirstPage }
import ./order
import ./people { invited }
import ./plan
import ./releases
import ./reports

pub data Office { manager: TestClient, editor: TestClient, editor_id: Text, issue_id: Text }

// Sets up Vol. 58, No. 3, which starts at page 101. `counts` is its running order, as in
// "4! 10? 6", where "!" is finished, "?" is an estimate, and the rest are firm but still in
// corrections. The articles are A, B, C and so on, and Pia is their editor.
pub fn office_with(counts: Str) -> Office {
  office = office_at("").with_issue(3, first_page: 101)
  for i, word in counts.split(' ').list() {
    if not word.is_empty() { office.add("ABCDEFGHIJ"[i..i + 1], word) }
  }

  office
}

// Sets up a volume, with an issue for each running order, from No. 1. The articles' letters run on
// from one issue to the next.
pub fn volume_with(orders: [Str], first_page: FirstPage = 1) -> List<Office> {
  people = office_at("")
  var issues = List<Office>(), letter = 0
  for i, counts in orders {
    office = people.with_issue(i + 1, volume: 5, first_page: if i == 0 { first_page } else { none })
    for word in counts.words() {
      office.add("ABCDEFGHIJ"[letter..letter + 1], word.utf8_lossy())
      letter += 1
    }

    issues.push(office)
  }

  issues
}

// Returns the people, at work on an issue that's there already, or on none.
pub fn office_at(issue_id: Str) -> Office {
  (editor, editor_id) = invited("pia", :production_editor)
  Office { manager: signed_in("admin"), editor, editor_id, issue_id }
}

// Returns the same people, at work on a new issue. Only a volume's first has a first page.
pub fn Office.with_issue(
  self,
  number: Serial,
  volume: Serial = 58,
  first_page: FirstPage? = none,
) -> Office {
  issue_id = @manager.send(Server.issues.add(IssueDetails { volume, number }, first_page))
  Office { ..self, issue_id }
}

pub fn Office.add(self, code: Str, count: Str) {
  pages = count.replace("?", "").replace("!", "").to_int() else panic("not a count")
  details = ArticleDetails { code, title: "Paper {code}", editor_id: @editor_id }
  _ = @manager.send(Server.articles.add(@issue_id, NewArticle { details, pages }))
  if count.ends_with("?") { return }
  @report(code, pages, stage: if count.ends_with("!") { :finished } else { :corrections })
}

pub fn Office.report(
  self,
  code: Str,
  pages: PageCount,
  is_firm: Bool = true,
  stage: Stage = :corrections,
) {
  entry = @entry(code)
  change = Edit.of(entry.report, Report { stage, pages, is_firm })
  _ = @editor.send(Server.reports.save(@issue_id, entry.id, change))
}

// Edits an article's details.
pub fn Office.correct(self, code: Str, change: fn(edit ArticleDetails)) {
  entry = @entry(code)
  var details = copy entry.details
  change(edit details)
  _ = @manager.send(Server.articles.update(@issue_id, entry.id, Edit.of(entry.details, details)))
}

pub fn Office.release(self, count: Size) {
  @manager.send(Server.releases.release(@issue_id, @board().releasable[..count]))
}

// Tries to release the first article, whether or not the board offers it.
pub fn Office.release_regardless(self, count_revision: Int = 1) {
  shown = @board()
  line = Allotment {
    id: shown.entries[0].id,
    code: shown.entries[0].details.code,
    count_revision,
    volume: shown.details.volume,
    number: shown.details.number,
    span: shown.entries[0].span,
  }

  @manager.send(Server.releases.release(@issue_id, [line]))
}

pub fn Office.renumber(self, volume: Serial, number: Serial, first_page: FirstPage? = none) {
  shown = copy @board().details
  lowest = @manager.send(Server.issues.list()).first_where(it => it.details.volume == volume)?.id
  was = lowest.map(id => Office { ..self, issue_id: id }.board().first_page)
  typed = first_page.map(now => NewFirstPage { was: FirstPage.of(was else 0), now })
  change = Edit.of(shown, IssueDetails { ..shown, volume, number })
  _ = @manager.send(Server.issues.update(@issue_id, change, typed))
}

pub fn Office.delete(self) {
  @manager.send(Server.issues.delete(@issue_id, Seen.of(@board().details)))
}

pub fn Office.move(self, code: Str, before: Str?) {
  @manager.send(Server.order.move(@issue_id, @entry(code).id, before.map(it => @entry(it).id)))
}

pub fn Office.move_preview(self) -> MovePreview {
  copy (@board().hold_up else panic("nothing is blocking")).if_moved
}

pub fn Office.move_blocker(self, preview: MovePreview) {
  @manager.send(Server.order.move_blocker_to_end(@issue_id, Seen.of(some(preview))))
}

pub fn Office.holding_over(self) -> HoldOver? {
  @manager.send(Server.plan.around(@issue_id))?.hold_over
}

pub fn Office.hold_over_preview(self) -> HoldOverPreview {
  some(:possible(preview)) = @holding_over() else panic("nothing can be held over")
  copy preview
}

pub fn Office.hold_over(self, preview: HoldOverPreview) {
  @manager.send(Server.hold_over.send(Seen.of(some(preview))))
}

pub fn Office.transfer(self, code: Str, target: Office) { @transfer_as_seen(@entry(code), target) }

pub fn Office.transfer_as_seen(self, entry: Entry, target: Office) {
  @manager.send(Server.articles.transfer(@issue_id, entry.id, as_present(entry), target.issue_id))
}

pub fn Office.remove(self, entry: Entry) {
  @manager.send(Server.articles.remove(@issue_id, entry.id, as_seen(entry)))
}

// Puts back the latest to be removed with that manuscript ID.
pub fn Office.put_back(self, code: Str) {
  listed = @manager.send(Server.board.removed(@issue_id))
  id = listed.first_where(it => it.code == code)?.id else panic("not listed")
  @manager.send(Server.articles.put_back(@issue_id, id))
}

pub fn as_seen(entry: Entry) -> Seen<ShownArticle> {
  Seen.of(ShownArticle { details: entry.details, report: entry.report })
}

pub fn as_present(entry: Entry) -> Seen<ShownArticle?> { Seen.of(some(as_seen(entry).value)) }

pub fn Office.address(self) -> Text { "/issues/{@issue_id}" }
pub fn Office.board(self) -> Board { @manager.send(Server.board.get(@issue_id)) }

pub fn Office.entry(self, code: Str) -> Entry {
  copy (@board().entries.first_where(it => it.details.code == code) else panic("not listed"))
}

// Returns the running order as lines such as "A 101–104 ready".
pub fn Office.order(self) -> List<Text> {
  @board().entries.map(it => "{it.details.code} {it.span.label()} {it.standing.name}")
}

// Returns the removed articles as lines such as "B 4", with their page counts.
pub fn Office.removed(self) -> List<Text> {
  @manager.send(Server.board.removed(@issue_id)).map(it => "{it.code} {it.pages}")
}

pub fn Office.history(self) -> List<Text> {
  @manager.send(Server.history.page(@issue_id, "")).lines.map(it => it.summary)
}
