// The just case that was nearest to the third exhibition.
import ../game
import ../rules/life { ObjectId }
import ../viewing
import ./pictures { ObjectPicture }

pub view MightHaveBeen(objects: List<ObjectId>, on.show) {
  <section class="might-have-been" aria-labelledby="might-have-been">
    <header>
      <h2 id="might-have-been">"What might have been"</h2>
      <button aria-pressed={viewing.shows_might_have_been} on.click={on.show()}>
        "Show its shadow"
      </button>
    </header>
    <ul>
      for id in objects {
        <li>
          <ObjectPicture kind={game.life.objects[id].kind}/>
          <div>
            <b>{game.life.name_of(id)}</b>
            if game.progress.shown.has(id) { " " <span class="had">"You had this"</span> }
            <p>{game.life.objects[id].tag}</p>
          </div>
        </li>
      }
    </ul>
  </section>
}
