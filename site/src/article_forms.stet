// The managing editor's forms for an article.
import editing { Draft }
import widgets/dialog { AlertDialog }
import ../../share/terms { Kind }
import ../../src/articles { NewArticle }
import ../../src/board { ArticleDetails }
import ../../src/people
import ./layout { Field, FormButtons }

pub view NewArticleDialog(issue_id: Text, on.close) {
  var draft = Draft<NewArticle>.blank()

  <AlertDialog class="roomy" aria-label="Add an article" on.close={on.close()}>
    <h2>"Add an article"</h2>
    <form
      edits={edit @draft}
      key={issue_id}
      on.submit={
        _ = await Server.articles.add(issue_id, form)
        on.close()
      }
    >
      <ArticleFields details={edit @draft.details}>
        <Field label="Estimated pages" inputmode="numeric" value={edit @draft.pages} required/>
      </ArticleFields>
      <FormButtons label="Add to the end" on.cancel={on.close()}/>
    </form>
  </AlertDialog>
}

view ArticleFields(edit details: Draft<ArticleDetails>, children: view()) {
  live editors = Server.people.editors()

  <Field label="Title" value={edit @details.title} required autocomplete="off"/>
  <Field label="Authors" value={edit @details.authors} autocomplete="off"/>
  <div class="field-pair">
    <Field label="Manuscript ID" value={edit @details.code} required autocomplete="off"/>
    <label>
      "Kind"
      <select value={edit @details.kind}>
        for kind in Kind.all key kind { <option value={kind}>{kind.label}</option> }
      </select>
    </label>
    <label>
      "Editor"
      <select value={edit @details.editor_id}>
        <option value="">"Nobody yet"</option>
        for editor in @editors else [] { <option value={editor.id}>{editor.name}</option> }
      </select>
    </label>
    children()
  </div>
}
