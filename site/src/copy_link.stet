// The button that copies a link to the line in practice.
import browser
import icons { Icon }
import widgets/dialog
import widgets/toasts
import ./copier { Copier }
import ./practice

// Returns the link if the browser wouldn't copy it.
fn try_to_copy() -> Text? {
  claim never uses Storage.set

  query = (try practice.current).link().query()
  address = "{window.location.origin}{window.location.pathname}?{query}"
  if await Copier.write(address) is not :copied { return address }
  toasts.show("The link was copied.", kind: :success)
  none
}

pub view CopyLink() {
  var uncopied: Text? = none

  <button on.click={@uncopied = await try_to_copy()}><Icon name={icons.link}/>"Copy link"</button>
  if @uncopied is some(address) { <ByHand address={address} on.close={@uncopied = none}/> }
}

view ByHand(address: Str, on.close) {
  <dialog.Dialog aria-label="Copy the link by hand" on.close={on.close()}>
    <div class="by-hand">
      <label>
        "This browser wouldn't copy the link, so copy it from here."
        <textarea readonly autofocus value={address} on.mount={element.select()}></textarea>
      </label>
      <button class="primary" on.click={on.close()}>"Done"</button>
    </div>
  </dialog.Dialog>
}
