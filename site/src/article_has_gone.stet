// Takes the place of an open dialog whose article has left the issue.
import widgets/dialog { Dialog }

pub view ArticleHasGone(on.close) {
  <Dialog aria-label="The article has gone" on.close={on.close()}>
    <h2>"That article is no longer in this issue."</h2>
    <p>"The history says what happened to it."</p>
    <footer><button on.click={on.close()}>"Close"</button></footer>
  </Dialog>
}
