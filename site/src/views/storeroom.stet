// A box for each decade, and the tagged objects in the one that's open.
import widgets/tabs
import ../game
import ../rules/life { ObjectId, giver_of }
import ../rules/years { Decade, decade_name, decades }
import ../viewing
import ./hints { HintDesk }
import ./notes { NoteField, NoteMark }
import ./pictures { JumblePicture, ObjectPicture }
import ./scrolling

pub view Storeroom() {
  <section class="storeroom" aria-label="Storeroom" style.min-height="{scrolling.least_height}px">
    <tabs.Tabs
      id="boxes"
      aria-label="Her boxes"
      items={decades}
      selected={viewing.decade}
      on.select={viewing.show_decade(value)}
    >
      view label(decade) { <BoxFront decade={decade}/> }
    </tabs.Tabs>
    <tabs.Panel id="boxes">
      <BoxHeading decade={viewing.decade}/>
      <ul class="objects" on.focusin={scrolling.show_all_of_focus()}>
        for id in game.progress.box(game.life, viewing.decade) { <li><TaggedObject id={id}/></li> }
      </ul>
    </tabs.Panel>
    <HintDesk/>
  </section>
}

view BoxFront(decade: Decade) {
  live kinds = game.progress.box(game.life, decade).map(id => game.life.objects[id].kind)

  <JumblePicture kinds={@kinds}/>
  <span class="carton">{decade_name(decade)}</span>
  if game.reading is some(reading) {
    belief = reading.beliefs[decade]
    <span class="belief theme-{belief.theme.name}" class.guessed={belief.basis == :gap}>
      <small>
        if belief.basis == :gap { "They guess " } else { "They see " }
      </small>
      {belief.theme.label}
    </span>
  } else {
    <span class="belief guessed"><small>"They see "</small> "Nothing"</span>
  }
  <NoteMark decade={decade}/>
}

view BoxHeading(decade: Decade) {
  age = years.years_of(decade).from - game.life.dancer.born

  <header>
    <h2>"The {decade_name(decade)} " <small>"aged {age} to {age + 9}"</small></h2>
    <NoteField decade={decade}/>
  </header>
}

view TaggedObject(id: ObjectId) {
  object = game.life.objects[id]
  is_shown = game.progress.shown.has(id)

  <button
    class="plain object"
    aria-pressed={is_shown}
    on.click={if is_shown { game.take_out(id) } else { game.put_in(id) }}
  >
    <ObjectPicture kind={object.kind}/>
    <span class="facts">
      if giver_of(id) is some(giver) {
        <span class="giver">"Gift of {game.life.acquaintances[giver].name}"</span>
      }
      <b>{game.life.name_of(id)}</b>
      <span>
        "Suggests " <span class="theme-{object.kind.face.name} word">{object.kind.face.label}</span>
      </span>
      <span>
        "or at a stretch "
        <span class="theme-{object.kind.stretch.name} word">{object.kind.stretch.label}</span>
      </span>
    </span>
    <span class="tag">{object.tag}</span>
  </button>
}
