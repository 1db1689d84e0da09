// The six places in the case, and the button that opens the doors.
import ../game
import ../rules/life { case_size }
import ./pictures { ObjectPicture }

pub view Case() {
  <div class="case">
    <ul aria-label="In the case" tabindex="-1">
      for id in game.progress.shown {
        <li>
          <button
            class="plain"
            aria-label="Take out {game.life.name_of(id)}"
            disabled={game.progress.phase != :arranging}
            on.click={game.take_out(id)}
          >
            <ObjectPicture kind={game.life.objects[id].kind}/>
            "{game.life.year_of(id)}"
          </button>
        </li>
      }
      for place in game.progress.shown.size..case_size {
        <li class="vacant" aria-hidden="true">"{place + 1}"</li>
      }
    </ul>
    if game.progress.phase == :arranging { <OpenButton/> }
  </div>
}

view OpenButton() {
  missing = case_size - game.progress.shown.size

  <button class="primary open" disabled={missing > 0} on.click={game.open()}>
    if missing > 0 { "Pick {missing} more" } else { "Open the doors" }
  </button>
}
