// The game that's on the table, and what the player can do to it.
import ./catalog { levels }
import ./game { Game }

pub var game = Game(levels[0].puzzle())

// The game changes on every frame, so each view reads just the part that it draws.
pub live board = @game.board
pub live puzzle = @game.puzzle
pub live frame = @game.frame()
