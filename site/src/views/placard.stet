// The story that visitors would tell of the case as it stands.
import ../game
import ../rules/visitors { Reading, count_explained }
import ../words/gossip

pub view Placard() {
  <section class="placard" aria-label="What visitors see">
    if game.reading is some(reading) {
      <Tale reading={reading}/>
    } else {
      <h2>"Sixty objects, and room for six"</h2>
      <p>
        "{game.life.dancer.name} left the museum everything she owned. Read her tags to work out what each decade "
        "of her life was really about, and pick six things for the case. "
        <strong>"Visitors never see the tags."</strong>
        " They see objects and dates, and fill the gaps with a story they already know. "
        "You have three exhibitions to do her justice, and the last one stays for good."
      </p>
    }
  </section>
}

view Tale(reading: Reading) {
  explained = count_explained(reading.story, game.exhibits)

  <header role="status">
    <h2>"Visitors see " <em>{reading.story.title}</em></h2>
    <span class="fit">
      "It explains {explained} of {game.exhibits.size.with_noun("object", "objects")}"
    </span>
  </header>
  <p class="tale">
    for decade, belief in reading.beliefs key decade {
      <span class="theme-{belief.theme.name} {belief.basis.name}">
        {gossip.sentence(belief.theme, decade)}
      </span>
      " "
    }
  </p>
  <p class="legend">
    <span class="evidence">"Fits the story"</span>
    <span class="exception">"An exception you forced"</span>
    <span class="gap">"A gap they filled in"</span>
  </p>
}
