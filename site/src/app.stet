import widgets/toasts
import ./game
import ./views/case { Case }
import ./views/gallery { Gallery }
import ./views/placard { Placard }
import ./views/storeroom { Storeroom }

view Page() {
  dancer = game.life.dancer

  <div class="museum dark">
    <header class="masthead">
      <h1>"A Life in Six Objects"</h1>
      <p>"{dancer.name}, dancer, {dancer.born}–{dancer.died}"</p>
    </header>
    <main>
      <div class="gallery">
        <Gallery/>
        <Case/>
        <Placard/>
      </div>
      <Storeroom/>
    </main>
    <toasts.ToastList/>
  </div>
}
