// Whose game the card and the stage are showing, and what the card reports of it.
import ./collection { Piece }
import ./orders
import ./play
import ./rules/demo { Demo }
import ./rules/game { Game }
import ./watch
import ./words

// A finished piece fades in over the game that's on the table.
pub type Subject = demo(read Demo) | piece(read Piece, read Game) | own_try(read Game)

// Show me comes before a finished piece, and that before the player's try. The subject is lent to
// `use_subject`, since a game is too large to copy for every frame.
pub fn lend<R: Owned>(use_subject: fn(Subject) -> R) -> R {
  if watch.demo is some(demo) { return use_subject(:demo(demo)) }
  if play.on_display is some(piece) { return use_subject(:piece(piece, play.game)) }
  use_subject(:own_try(play.game))
}

pub fn Subject.game(self) -> read Game {
  match self {
    :demo(demo) => demo.game
    :piece(_, game) | :own_try(game) => game
  }
}

// Which set of buttons the card has.
pub type Controls = watching | finished(Piece) | playing

pub data Report {
  alone_count: Int,
  crack_count: Int,
  advice: Text,
  hints: List<Text> = [],
  controls: Controls,
}

pub live report: Report = {
  var found = lend(subject => report_on(subject))
  if orders.in_kiln is some(label) { found.advice = words.firing(label) }
  found
}

fn report_on(subject: Subject) -> Report {
  match subject {
    :demo(demo) => Report {
      alone_count: demo.game.alone_count(),
      crack_count: demo.game.glaze.crack_count,
      advice: words.commentary(demo),
      hints: words.hints(demo),
      controls: :watching,
    }
    :piece(piece, game) => Report {
      alone_count: game.hearts.size,
      crack_count: piece.crack_count(),
      advice: words.verdict(piece),
      controls: :finished(piece),
    }
    :own_try(game) => Report {
      alone_count: game.alone_count(),
      crack_count: game.glaze.crack_count,
      advice: words.advice(game),
      controls: :playing,
    }
  }
}
