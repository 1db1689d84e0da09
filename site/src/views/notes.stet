// What the player thinks, or has been told, that each decade was really about.
import ../game
import ../rules/knowledge { voucher }
import ../rules/themes { Theme }
import ../rules/years { Decade }

// This goes under a box, and says whether visitors agree with the player.
pub view NoteMark(decade: Decade) {
  <span class="note">
    if game.notes[decade] is some(theme) {
      if game.reading is some(reading) {
        if reading.beliefs[decade].theme == theme { "✓ " } else { <b>"✗ "</b> }
      }
      <span class="word theme-{theme.name}">{theme.label}</span>
      if not game.hints.is_settled(game.life, game.progress, decade) { "?" }
    } else {
      "no note"
    }
  </span>
}

pub view NoteField(decade: Decade) {
  if game.hints.is_settled(game.life, game.progress, decade) {
    theme = game.life.truth[decade]
    <p class="vouched">
      match voucher(game.life, game.progress, decade) {
        some(person) => "{person.name} was there. It was "
        none => "You asked. It was "
      }
      <span class="word theme-{theme.name}">{theme.label}</span> "."
    </p>
  } else {
    <label>
      "Your note: these years were really about"
      <select
        key={decade}
        value={game.notes[decade]?.name else ""}
        on.change={game.set_note(decade, Theme.from_name(value))}
      >
        <option value="">"not sure yet"</option>
        for theme in Theme.all { <option value={theme.name}>{theme.label}</option> }
      </select>
    </label>
  }
}
