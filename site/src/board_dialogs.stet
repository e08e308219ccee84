// The board's dialogs. They belong to the screen and not to a row, so one stays open if someone
// else moves or releases its article.
import ../../src/board { Board }
import ../../src/plan { Outlook }
import ./article_forms { EditArticleDialog, NewArticleDialog }
import ./article_has_gone { ArticleHasGone }
import ./article_parts { find_entry }
import ./issue_forms { EditIssueDialog }
import ./move_dialog { MoveDialog }
import ./release_dialog { ReleaseDialog }
import ./report_form { ReportDialog }
import ./transfer_dialog { TransferDialog }

pub type ArticleForm = report | details

pub type OpenDialog =
  | issue
  | new_article
  | release
  | move_blocker
  | transfer(id: Text)
  | article(id: Text, form: ArticleForm)

pub view BoardDialog(issue: Board, outlook: Outlook?, open: OpenDialog, on.close) {
  match open {
    :issue => <EditIssueDialog key={issue.id} issue={issue} on.close={on.close()}/>
    :new_article => <NewArticleDialog issue_id={issue.id} on.close={on.close()}/>
    :release => <ReleaseDialog key={issue.id} issue={issue} on.close={on.close()}/>
    :move_blocker => <MoveDialog issue={issue} outlook={outlook} on.close={on.close()}/>
    :transfer(id) => <TransferDialog
      issue_id={issue.id}
      id={id}
      entry={find_entry(issue, id)}
      on.close={on.close()}
    />
    :article(id, wanted) => <ArticleDialog
      issue={issue}
      id={id}
      wanted={wanted}
      on.close={on.close()}
    />
  }
}

view ArticleDialog(issue: Board, id: Text, wanted: ArticleForm, on.close) {
  if find_entry(issue, id) is some(entry) {
    match wanted {
      :report => <ReportDialog key={id} issue_id={issue.id} entry={entry} on.close={on.close()}/>
      :details => <EditArticleDialog issue_id={issue.id} entry={entry} on.close={on.close()}/>
    }
  } else {
    <ArticleHasGone on.close={on.close()}/>
  }
}
