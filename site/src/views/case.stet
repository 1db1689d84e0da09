// The six places in the case, and the buttons that undo a move and open the doors.
import ../game
import ../rules/life { case_size }
import ./pictures { ObjectPicture }
import ./scrolling

pub view Case() {
  <div class="case">
    <ul aria-label="In the case" tabindex="-1" on.focusin={scrolling.show_all_of_focus()}>
      for id in game.progress.shown {
        <li>
          <button
            class="plain"
            aria-label="Take out {game.life.name_of(id)}"
            disabled={game.progress.phase != :arranging}
            on.click={game.take_out(id)}
          >
            <ObjectPicture kind={game.life.objects[id].kind}/>
            "{game.life.year_of(id)}"
          </button>
        </li>
      }
      for place in game.progress.shown.size..case_size {
        <li class="vacant" aria-hidden="true">"{place + 1}"</li>
      }
    </ul>
    if game.progress.phase == :arranging {
      <div class="actions" role="group" aria-label="Undo, or open the doors" tabindex="-1">
        <UndoButton/>
        <OpenButton/>
      </div>
    }
  </div>
}

// A disabled button would drop the focus. A new key replaces it, which hands the focus to the group
// around it, whether it was this button's last press or another tab's move that disabled it.
view UndoButton() {
  <button key={game.can_undo} class="undo" disabled={not game.can_undo} on.click={undo()}>
    "Undo"
  </button>
}

action undo() {
  overlap if running

  await scrolling.keep_still(() => game.undo())
}

view OpenButton() {
  missing = case_size - game.progress.shown.size

  <button class="primary open" disabled={missing > 0} on.click={game.open()}>
    if missing > 0 { "Pick {missing} more" } else { "Open the doors" }
  </button>
}
