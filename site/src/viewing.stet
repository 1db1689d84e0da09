// What the player has chosen to look at. It's each tab's own, isn't saved, and is never a move.
import ./game
import ./rules/years { Decade }

// In the storeroom this is the open box, and at the ending it's the decade of her real life that's
// shown. So an ending with no tour starts at the box that was open.
pub var decade: Decade = 0

// Whether the ending shows what might have been, in place of that decade.
pub var shows_might_have_been = false

pub fn show_decade(chosen: Decade) {
  @decade = chosen
  @shows_might_have_been = false
}

pub fn show_might_have_been() { @shows_might_have_been = true }

pub fn reset_decade() { @decade = 0 }

// The next game may be started from another tab.
task leave_might_have_been {
  restart on game.bequest, game.progress

  @shows_might_have_been = false
}
