// The moves that Undo can take back. Each tab has its own, and they aren't saved.
import ./life { ObjectId }
import ./saved { Saved }
import ./themes { Theme }
import ./years { Decade }

// Asking and opening the doors aren't here, since hints and exhibitions are spent for good.
pub type Undoable = put_in(ObjectId) | take_out(ObjectId) | note(Decade, Theme?)

pub fn after(take game: Saved, move: Undoable) -> Saved {
  // The move is made wherever the rules of the case allow it.
  spec was = old game.curation
  claim match move {
    :put_in(id) => if was.phase == :arranging and was.shown.size < 6 and was.owns(id) {
      result.curation.shown.has(id)
    }
    :take_out(id) => if was.phase == :arranging { not result.curation.shown.has(id) }
    :note(decade, theme) => result.guesses[decade] == theme
  }

  match move {
    :put_in(id) => _ = game.curation.put_in(id)
    :take_out(id) => game.curation.take_out(id)
    :note(decade, theme) => game.guesses[decade] = theme
  }

  game
}

pub data Step { before: Saved, move: Undoable }

// `steps` has the oldest first.
pub type History { steps: List<Step> }
  // A move that was refused, or changed nothing, never uses up a press of Undo.
  claim every step in @steps { after(step.before, step.move) != step.before }

pub fn History.new() -> History {
  claim result.steps.is_empty()

  History { steps: [] }
}

pub fn History.record(edit self, before: Saved, move: Undoable) {
  // The move is the next to be taken back, to just the game that it was made in.
  claim if after(before, move) == before {
    identical(self, old self)
  } else {
    @steps == old @steps + [Step { before, move }]
      and @last_step(after(before, move)) == Step { before, move }
  }

  if after(before, move) != before { @steps.push(Step { before, move }) }
}

// Returns the step that Undo would take back. There's none unless the game is just as that step
// left it, so Undo stops at a hint or an opening.
pub fn History.last_step(self, game: Saved) -> Step? {
  claim if @steps.last() is some(last) and after(last.before, last.move) == game {
    result == last
  } else {
    result is none
  }

  // Going back refunds no hint, returns no exhibition, and brings back no other dancer.
  claim if result is some(step) {
    step.before.hints == game.hints
      and step.before.curation.exhibitions == game.curation.exhibitions
      and step.before.curation.phase == game.curation.phase
      and step.before.bequest == game.bequest
  }

  // It loses nothing but the one move that the player is told of.
  claim if result is some(step) {
    (was, is_now) = (step.before.curation.shown, game.curation.shown)
    match step.move {
      :put_in(id) => is_now == was + [id] and game.guesses == step.before.guesses
      :take_out(id) => was.has(id)
        and is_now == was.filter(other => other != id)
        and game.guesses == step.before.guesses
      :note(noted, _) => is_now == was and every decade: Decade {
        (game.guesses[decade] != step.before.guesses[decade]) == (decade == noted)
      }
    }
  }

  step = try @steps.last()
  if after(step.before, step.move) == game { step } else { none }
}

pub fn History.drop_last(edit self) {
  claim @steps == (old @steps)[..max(old @steps.size - 1, 0)]

  _ = @steps.pop()
}
