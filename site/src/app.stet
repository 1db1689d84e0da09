import widgets/toasts
import ./game
import ./rules/curation { exhibition_count }
import ./views/bequests { BequestDialog }
import ./views/case { Case }
import ./views/ending { Ending }
import ./views/gallery { Gallery }
import ./views/handbook { Handbook }
import ./views/loss { LossNotice }
import ./views/opening { Opening }
import ./views/placard { Placard }
import ./views/storeroom { Storeroom }

view Page() {
  var is_handbook_open = false
  var is_starting_over = false

  dancer = game.life.dancer

  <div class="museum dark">
    <header class="masthead">
      <h1>"A Life in Six Objects"</h1>
      <p id="dancer" tabindex="-1">"{dancer.name}, dancer, {dancer.born}–{dancer.died}"</p>
      <span class="round">"Exhibition {game.progress.number()} of {exhibition_count}"</span>
      <div class="row">
        <button on.click={@is_handbook_open = true}>"How visitors think"</button>
        <button on.click={@is_starting_over = true}>"Another dancer"</button>
      </div>
    </header>
    <LossNotice/>
    <main class="phase-{game.progress.phase.name}">
      <div class="gallery">
        <div class="stage">
          <Gallery/>
          <Case/>
        </div>
        <Placard/>
      </div>
      match game.progress.phase {
        :arranging => <Storeroom/>
        :opening => <Opening/>
        :finished => <Ending on.replay={@is_starting_over = true}/>
      }
    </main>
    if @is_handbook_open { <Handbook on.close={@is_handbook_open = false}/> }
    if @is_starting_over { <BequestDialog on.close={@is_starting_over = false}/> }
    <toasts.ToastList/>
  </div>
}
