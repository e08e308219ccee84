// The managing editor's forms for an article.
import editing { Draft }
import widgets/dialog { AlertDialog }
import ../../share/terms { Kind }
import ../../src/article { ArticleDetails }
import ../../src/articles { NewArticle }
import ../../src/board { Entry }
import ../../src/people
import ./layout { Field, FormButtons }

pub view NewArticleDialog(issue_id: Text, on.close) {
  var draft = Draft<NewArticle>.blank()

  <AlertDialog class="roomy" aria-label="Add an article" on.close={on.close()}>
    <h2>"Add an article"</h2>
    <form
      edits={edit @draft}
      key={issue_id}
      on.submit={
        _ = await Server.articles.add(issue_id, form)
        on.close()
      }
    >
      <ArticleFields details={edit @draft.details}>
        <Field label="Estimated pages" inputmode="numeric" value={edit @draft.pages} required/>
      </ArticleFields>
      <FormButtons label="Add to the end" on.cancel={on.close()}/>
    </form>
  </AlertDialog>
}

pub view EditArticleDialog(issue_id: Text, entry: Entry, on.close) {
  var draft = Draft.of(entry.details)

  <AlertDialog class="roomy" aria-label="Edit an article" on.close={on.close()}>
    <h2>"Edit {entry.details.code}"</h2>
    <form
      edits={edit @draft}
      key={entry.id}
      on.submit={
        await Server.articles.update(issue_id, entry.id, form)
        on.close()
      }
    >
      if entry.standing is :released {
        <p class="alert">
          "It has been released as {entry.span.phrase()}, so its manuscript ID is final."
        </p>
      }
      <ArticleFields details={edit @draft} saved={entry}/>
      <FormButtons label="Save" on.cancel={on.close()}/>
    </form>
  </AlertDialog>
}

view ArticleFields(edit details: Draft<ArticleDetails>, saved: Entry? = none, children: view()) {
  live loaded = Server.people.editors()
  live editors = @loaded else []

  // A release that comes while the form is open doesn't lock it, so that typing can be taken back.
  var is_locked = saved?.standing == :released

  <Field label="Title" value={edit @details.title} required autocomplete="off"/>
  <Field label="Authors" value={edit @details.authors} autocomplete="off"/>
  <div class="field-pair">
    <Field
      label="Manuscript ID"
      value={edit @details.code}
      disabled={@is_locked}
      required
      autocomplete="off"
    />
    <label>
      "Kind"
      <select value={edit @details.kind}>
        for kind in Kind.all key kind { <option value={kind}>{kind.label}</option> }
      </select>
    </label>
    <label>
      "Editor"
      <select value={edit @details.editor_id}>
        <option value="">"Nobody yet"</option>

        // Its present editor is offered even if they've left, so that the rest can still be edited.
        present_id = saved?.details.editor_id
        if present_id is some(id) { <option value={id}>{saved?.editor else ""}</option> }
        for editor in @editors if editor.id != present_id {
          <option value={editor.id}>{editor.name}</option>
        }
      </select>
    </label>
    children()
  </div>
}
