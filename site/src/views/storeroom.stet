// A box for each decade, and the tagged objects in the one that's open.
import widgets/tabs
import ../game
import ../rules/life { ObjectId }
import ../rules/years { Decade, decade_name, decades }
import ./pictures { JumblePicture, ObjectPicture }

pub view Storeroom() {
  <section class="storeroom" aria-label="Storeroom">
    <tabs.Tabs
      id="boxes"
      aria-label="Her boxes"
      items={decades}
      selected={game.open_box}
      on.select={game.look_in(value)}
    >
      view label(decade) { <BoxFront decade={decade}/> }
    </tabs.Tabs>
    <tabs.Panel id="boxes">
      <BoxHeading decade={game.open_box}/>
      <ul class="objects">
        for id in game.progress.box(game.life, game.open_box) { <li><TaggedObject id={id}/></li> }
      </ul>
    </tabs.Panel>
  </section>
}

view BoxFront(decade: Decade) {
  live kinds = game.progress.box(game.life, decade).map(id => game.life.objects[id].kind)

  <JumblePicture kinds={@kinds}/>
  <span class="carton">{decade_name(decade)}</span>
}

view BoxHeading(decade: Decade) {
  age = years.years_of(decade).from - game.life.dancer.born

  <header>
    <h2>"The {decade_name(decade)} " <small>"aged {age} to {age + 9}"</small></h2>
  </header>
}

view TaggedObject(id: ObjectId) {
  object = game.life.objects[id]

  <div class="object">
    <ObjectPicture kind={object.kind}/>
    <span class="facts">
      <b>"{object.kind.noun}, {game.life.year_of(id)}"</b>
      <span>
        "Suggests " <span class="theme-{object.kind.face.name} word">{object.kind.face.label}</span>
      </span>
      <span>
        "or at a stretch "
        <span class="theme-{object.kind.stretch.name} word">{object.kind.stretch.label}</span>
      </span>
    </span>
    <span class="tag">{object.tag}</span>
  </div>
}
