// Shows a link for copying by hand.
import browser
import widgets/dialog
import ../state/post

pub view LinkDialog(address: Str) {
  var field: HTMLTextAreaElement? = none

  <dialog.Dialog aria-labelledby="link-title" on.close={post.dismiss()}>
    <div class="by-hand">
      <h2 id="link-title">"Copy the link by hand"</h2>
      <p>"This browser wouldn't copy it for you."</p>
      <textarea
        aria-label="Link"
        rows="5"
        readonly
        autofocus
        value={address}
        on.mount={@field = element}
        on.focus={if @field is some(field) { field.select() }}
      ></textarea>
      <button on.click={post.dismiss()}>"Done"</button>
    </div>
  </dialog.Dialog>
}
