// Starts another game. A bequest's number makes its life, so friends can play the same one.
import widgets/dialog
import ../game
import ../rules/saved { BequestNumber, last_bequest }
import ../viewing

pub view BequestDialog(on.close) {
  var number: BequestNumber? = 1 + Random.below(last_bequest)

  fn start() {
    game.start(@number else return)
    viewing.reset_decade()
    on.close()

    // The button that opened this may have gone with the old game.
    Window.focus("dancer")
  }

  <dialog.Dialog aria-label="Another dancer" on.close={on.close()}>
    // If the focus began in the field, a second Enter would erase the game.
    <h2 tabindex="-1" autofocus>"Another dancer"</h2>
    <form on.submit={start()}>
      <p>
        "Each number makes a life of its own. {game.life.dancer.name} is number {game.bequest}, "
        "if you'd like a friend to try her. Starting again clears your case, notes and exhibitions."
      </p>
      <label>"Bequest number" <input inputmode="numeric" value={edit @number}/></label>
      <footer>
        <button type="button" on.click={on.close()}>"Cancel"</button>
        <button class="primary" disabled={@number is none}>"Unpack her boxes"</button>
      </footer>
    </form>
  </dialog.Dialog>
}
