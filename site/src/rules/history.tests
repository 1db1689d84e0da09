import ../lives/generator { generate }
import ./arranging { arranged, prodigy }

const first_life = generate(1)

fn play(edit history: History, edit game: Saved, move: Undoable) {
  history.record(game, move)
  game = after(game, move)
}

// Returns false if there's nothing to take back.
fn undo(edit history: History, edit game: Saved) -> Bool {
  step = history.last_step(game) else return false
  game = step.before
  history.drop_last()
  true
}

// With only eight objects, random presses often fill the case, and meet one that's in it.
type Few = Int where 0 <= it < 8
type Press = toggle(Few) | note(Decade, Theme?) | ask(Decade) | exhibit | undo

test "Undo agrees with a plain list of cases and notes" (presses: List<Press>) {
  var game = Saved { curation: arranged(prodigy[..5], prodigy, 1) }, history = History()
  var shown = game.curation.shown, notes = game.guesses
  var earlier = List<(List<ObjectId>, List<Theme?>)>()
  for press in presses {
    if game.curation.phase == :finished { return }
    was = (shown, notes)
    match press {
      :toggle(id) if shown.has(id) => {
        play(edit history, edit game, :take_out(id))
        shown.retain(other => other != id)
      }
      :toggle(id) => {
        play(edit history, edit game, :put_in(id))
        if shown.size < 6 { shown.push(id) }
      }
      :note(decade, theme) => {
        play(edit history, edit game, :note(decade, theme))
        notes[decade] = theme
      }
      :ask(decade) => {
        asked = game.hints.given.size
        game.hints.ask(first_life, game.curation, :years(decade))
        if game.hints.given.size > asked { earlier.clear() }
      }
      :exhibit => {
        game.curation.open()
        game.curation.close()
        if shown.size == 6 { earlier.clear() }
      }
      :undo => {
        expect undo(edit history, edit game) == not earlier.is_empty()
        if earlier.pop() is some(last) { (shown, notes) = last }
      }
    }

    if press != :undo and (shown, notes) != was { earlier.push(was) }
    expect game.curation.shown == shown and game.guesses == notes
    expect (history.last_step(game) is none) == earlier.is_empty()
  }
}

test "there's no limit on how many moves can be taken back" {
  var game = Saved {}, history = History()
  for _ in 0..5000 {
    play(edit history, edit game, :put_in(53))
    play(edit history, edit game, :take_out(53))
  }

  for _ in 0..10_000 { expect undo(edit history, edit game) }
  expect not undo(edit history, edit game) and game == Saved {}
}
