import widgets/toasts
import ./game
import ./rules/curation { exhibition_count }
import ./views/case { Case }
import ./views/gallery { Gallery }
import ./views/opening { Opening }
import ./views/placard { Placard }
import ./views/storeroom { Storeroom }

view Page() {
  dancer = game.life.dancer

  <div class="museum dark">
    <header class="masthead">
      <h1>"A Life in Six Objects"</h1>
      <p>"{dancer.name}, dancer, {dancer.born}–{dancer.died}"</p>
      <span class="round">"Exhibition {game.progress.number()} of {exhibition_count}"</span>
    </header>
    <main>
      <div class="gallery">
        <Gallery/>
        <Case/>
        <Placard/>
      </div>
      match game.progress.phase {
        :arranging => <Storeroom/>
        :opening => <Opening/>
        :finished => <p>"The last exhibition has closed."</p>
      }
    </main>
    <toasts.ToastList/>
  </div>
}
