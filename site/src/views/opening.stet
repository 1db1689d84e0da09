// An opening night, at which the people who knew her have their say.
import ../game
import ../rules/curation { exhibition_count, guests_by }
import ../rules/life { AcquaintanceId, ObjectId, keepsake_of }
import ../rules/objections
import ../rules/signatures { signs }
import ../words/remarks { remark }
import ../words/replies
import ./pictures { CameoPicture, ObjectPicture }

pub view Opening() {
  held = game.progress.exhibitions.size
  returning = guests_by(held - 1)

  <section class="opening" aria-labelledby="opening">
    <header>
      <h2 id="opening" tabindex="-1" autofocus>"Opening night"</h2>
      <p>
        "Some of the crowd knew her. Each speaks only for their own years, and the rest goes unchallenged."
      </p>
    </header>
    <ul>
      for id in returning..game.progress.guest_count() { <Guest id={id} is_new={true}/> }
      for id in 0..returning { <Guest id={id} is_new={false}/> }
    </ul>
    <Overheard/>
    <button class="primary" on.click={leave()}>
      if held < exhibition_count { "Back to the storeroom" } else { "See who she was" }
    </button>
  </section>
}

// This button is about to go, so the focus moves to the open box, if there's arranging left to do.
fn leave() {
  game.close()
  if game.progress.phase == :arranging { Window.focus_match("[role=tab][aria-selected=true]", 0) }
}

view Guest(id: AcquaintanceId, is_new: Bool) {
  reading = game.reading else return
  person = game.life.acquaintances[id]
  raised = objections.objections(game.life, person, reading)

  <li class="guest">
    <CameoPicture is_man={person.is_man} variety={id}/>
    <div class="speech">
      <h3>
        <b>{person.name}</b> ", {person.relation} " <small>"knew her {person.knew.label()}"</small>
      </h3>
      for objection in raised key objection.years.from {
        <q>{replies.protest(person, objection)}</q>
        <p class="objection">
          "{objection.years.label()}: "
          <span class="word theme-{objection.truth.name}">{objection.truth.label}</span>
          ", not "
          <s class="word">{objection.believed.label}</s>
        </p>
      }
      if raised.is_empty() {
        <q>{replies.approvals[id]}</q>
        <p class="approval">"No objection"</p>
      }
      if signs(game.life, id, game.progress.exhibitions.size, game.progress.shown) {
        <p class="signature">"Signs the visitors' book"</p>
      }
    </div>
    if is_new { <Gift id={keepsake_of(id)}/> }
  </li>
}

view Gift(id: ObjectId) {
  <div class="gift">
    <small>"Offers you"</small>
    <ObjectPicture kind={game.life.objects[id].kind}/>
    <b>{game.life.name_of(id)}</b>
  </div>
}

// The crowd's remarks, which the gallery paints in bubbles, one at a time.
view Overheard() {
  reading = game.reading else return

  <section class="overheard" aria-labelledby="overheard">
    <h3 id="overheard">"Overheard"</h3>
    <ul>
      for id in game.life.oldest_first(game.progress.shown) {
        <li>"{game.life.name_of(id)}: " <q>{remark(game.life.exhibit(id), reading)}</q></li>
      }
    </ul>
  </section>
}
