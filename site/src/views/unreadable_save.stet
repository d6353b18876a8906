// The question that stands in for the game while its save can't be read.
import widgets/dialog
import ../state/saved
import ../state/shop

fn say_yes() {
  saved.replace_unreadable()
  shop.select(shop.first_purchase)
}

// There's no game to go back to, so Escape does nothing. The focus starts on the heading, so that a
// key that was meant for the game can't say yes.
pub view UnreadableSave() {
  <dialog.AlertDialog aria-labelledby="unreadable" on.close={}>
    <h2 id="unreadable" tabindex="-1" autofocus>"Your saved game can't be read"</h2>
    <p>
      "Would you like to start a new town? The old save will be set aside in this browser. "
      "Until then, it stays just as it is."
    </p>
    <footer><button class="primary" on.click={say_yes()}>"Start a new town"</button></footer>
  </dialog.AlertDialog>
}
