// How visitors think, and how each of their stories compares with the case and the player's notes.
import fields
import extra/data_table
import widgets/dialog
import ../game
import ../rules/stories { Story }
import ../rules/themes { Theme }
import ../rules/visitors { count_explained }
import ../rules/years { Decade, decade_name, decades }

data Row { story: Story, explained: Int, agreed: Int }
Row is fields.Fields

fn agrees(story: Story, decade: Decade) -> Bool { game.notes[decade] == story.theme_in(decade) }

pub view Handbook(on.close) {
  <dialog.Dialog class="handbook" aria-labelledby="handbook" on.close={on.close()}>
    <h2 id="handbook" tabindex="-1" autofocus>"How visitors think"</h2>
    <ol>
      <li>
        "They know eight stories. A story "
        <b>"explains"</b>
        " an object that suggests, even at a stretch, its theme for that decade."
      </li>
      <li>
        "They believe the story that explains the most objects. In a tie, they take the one that's higher in this list, which starts with the simplest."
      </li>
      <li>
        "A decade with no object is a "
        <b>"gap"</b>
        ", and the story fills it. There are eight decades, so you'll leave at least two."
      </li>
      <li>
        "If the story explains nothing that you show from a decade, they make an "
        <b>"exception"</b>
        ", and take its earliest object at face value. If several share that year, they take the first that applies of "
        "{Theme.all.map(theme => theme.label).join(", ")}."
      </li>
    </ol>
    <p>
      "So find a story that's about half true, give it just enough evidence to win, and spend the rest of the case on exceptions."
    </p>
    <Stories/>
    <footer>
      <small>"A filled label agrees with your notes."</small>
      <button class="primary" on.click={on.close()}>"Close"</button>
    </footer>
  </dialog.Dialog>
}

fn columns() -> List<data_table.Column> {
  var found: List<data_table.Column> = [data_table.column("story", "Story", sortable: false)]
  for name in decades.map(decade_name) {
    found.push(data_table.column(name, name, has_data: false))
  }

  found.push(data_table.column("explained", "Objects explained", sortable: false))
  found.push(data_table.column("agreed", "Notes matched", sortable: false))
  found
}

view Stories() {
  live rows = Story.all.map(story => Row {
    story,
    explained: count_explained(story, game.exhibits),
    agreed: decades.count(decade => agrees(story, decade)),
  })

  live table = data_table.table(@rows, row => row.story.name, columns())

  <data_table.Table table={@table} label="The stories that visitors know">
    view cell(row, field) {
      match field {
        "story" => <span class.believed={game.reading?.story == row.story}>{row.story.title}</span>
        "explained" => <span class="explained">"{row.explained}"</span>
        "agreed" => <span class="agreed">"{row.agreed}"</span>
        else => if decades.first_where(it => decade_name(it) == field) is some(decade) {
          theme = row.story.theme_in(decade)
          <span class="beat theme-{theme.name}" class.agrees={agrees(row.story, decade)}>
            {theme.label}
          </span>
        }
      }
    }
  </data_table.Table>
}
