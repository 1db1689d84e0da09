// The verdict on the three exhibitions, and the life that she really had.
import ../game
import ../rules/years { Decade, decade_count, decade_name, decade_of, decades }
import ../viewing
import ./might_have_been { MightHaveBeen }

const time_per_decade = 3s

table verdict(decades_right: Int) -> Str {
  8     => "You did her justice."
  7     => "Very nearly her."
  5..=6 => "Her friends would know her."
  3..=4 => "A distant relation."
  else  => "A fine portrait of somebody else."
}

pub view Ending(on.replay) {
  var is_touring = not Window.matches_media("(prefers-reduced-motion: reduce)")

  live readings = game.progress.exhibitions.map(shown => game.life.reading_of(shown))
  live score = game.life.justice(game.life.reading_of(game.progress.shown))

  // The shadow dances through her decades until the player chooses one.
  task tour {
    run while @is_touring

    loop {
      for decade in decades {
        viewing.show_decade(decade)
        await sleep(time_per_decade)
      }
    }
  }

  <section class="ending" aria-labelledby="verdict">
    <header>
      <h2 id="verdict" tabindex="-1" autofocus>{verdict(@score)}</h2>
      <p class="score">
        "The last case stays for good. It gets {@score} of her {decade_count} decades right."
      </p>
      <p class="hints-used">"Hints used: {game.hints.paid_count()}"</p>
    </header>
    <ol class="attempts" aria-label="Your exhibitions">
      for index, reading in @readings key index {
        <li>
          "{index + 1}. {reading.story.title} "
          <b>"{game.life.justice(reading)} of {decade_count}"</b>
        </li>
      }
    </ol>
    <ol class="chapters" aria-label="What really happened">
      for decade in decades {
        <li>
          <Chapter
            decade={decade}
            on.choose={
              @is_touring = false
              viewing.show_decade(decade)
              Window.scroll_into_view("chapter-{decade}")
            }
          />
        </li>
      }
    </ol>
    if game.might_have_been is some(objects) {
      <MightHaveBeen
        objects={objects}
        on.show={
          @is_touring = false
          viewing.show_might_have_been()
          Window.scroll_into_view("gallery")
        }
      />
    }
    <button class="primary" on.click={on.replay()}>"Take on another bequest"</button>
  </section>
}

view Chapter(decade: Decade, on.choose) {
  reading = game.reading else return
  (truth, believed) = (game.life.truth[decade], reading.beliefs[decade].theme)
  events = game.life.events.filter(it => decade_of(it.year) == decade)

  <button
    id="chapter-{decade}"
    class="plain chapter theme-{truth.name}"
    aria-pressed={viewing.decade == decade and not viewing.shows_might_have_been}
    on.click={on.choose()}
  >
    <span class="when">"{decade_name(decade)} " <b>{truth.label}</b></span>
    <span class="events">{events.map(it => it.account).join(" ")}</span>
    <span class="outcome" class.missed={believed != truth}>
      if believed == truth { "✓ Understood" } else { "✗ Taken for {believed.label.lower_ascii()}" }
    </span>
  </button>
}
