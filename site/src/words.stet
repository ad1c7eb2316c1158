// What the page says about a game.
import ./bowls { Bowl }
import ./collection { Piece }
import ./kiln/label { Label }
import ./paint/marks { marks_for }
import ./rules/demo { Demo }
import ./rules/game { End, Game }

pub fn advice(game: Game) -> Text {
  match game.phase() {
    :running => "Lead the bright tip between the flowers."
    :finished => "Every flower has its island."
    :spent => "No line has the tension left for a useful branch. Undo, or start over."
    :aiming => {
      end = game.ends.last()
        else return "Press just inside the rim to start a crack, then lead it across."
      "{how_it_ended(game, end)} Press beside a line to branch."
    }
  }
}

fn how_it_ended(game: Game, end: End) -> Str {
  is_at_flower = game.design.flowers.any(it => it.place.distance_to(end.place) < it.radius + 2.5)
  match end.ending {
    :met_rim => "It reached the rim."
    :met_crack if game.glaze.ends_on_older_crack() => "It met an older crack."
    :met_crack => "It looped back and met itself."
    :stalled if is_at_flower => "It stalled at a flower, where there's no tension."
    :stalled => "It stalled in slack glaze."
  }
}

pub fn commentary(demo: Demo) -> Text {
  if demo.stroke() is none {
    return "You're watching a flawless way. Press at each gold number, and lead to its ring."
  }

  step = if demo.game.phase() == :running { "lead to the ring" } else { "press at the gold number" }
  "You're watching. Crack {demo.game.ends.size + 1} of {demo.way.size}: {step}."
}

// These are for the way's end, when all of its marks are on the bowl.
pub fn hints(demo: Demo) -> List<Text> {
  if demo.stroke() is not none { return [] }
  var found = List<Text>()
  if marks_for(demo.way).any(mark => mark.stands_aside()) {
    found.push("Where a number stands aside, its place is at the end of its line.")
  }

  found.push("If you take over now, the last crack is left to you.")
  found
}

pub fn firing(label: Label) -> Text { "Firing {label.title()}…" }

pub fn verdict(piece: Piece) -> Text {
  if piece.is_flawless() {
    return "Flawless! Every flower has its island, and not one crack was wasted."
  }

  fewest = piece.bowl.design().fewest_cracks()
  "Finished in {piece.crack_count()} cracks, and stained with gold. It can be done in {fewest}."
}

pub fn save_warning(refused: Set<Bowl>) -> Text? {
  if refused.is_empty() { return none }
  titles = titles_of(refused.map(bowl => bowl)).join(" or ")
  "This browser couldn't save {titles}. You can play on, but a reload may lose cracks."
}

pub fn piece_warning(unsaved: [Piece]) -> Text? {
  var titles = titles_of(unsaved.map(piece => piece.bowl))
  last = try titles.pop()
  if titles.is_empty() {
    "{last} isn't saved. This browser couldn't save the finished piece, so a reload would lose it."
  } else {
    "{titles.join(", ")} and {last} aren't saved. This browser couldn't save the finished pieces, so a reload would lose them."
  }
}

fn titles_of(bowls: [Bowl]) -> List<Text> {
  bowls.sorted_by(bowl => bowl.position()).map(bowl => bowl.title())
}

pub const not_given_away =
  "This browser couldn't save that change, so a reload may bring the bowl back."

pub const bad_link = "That address names no bowl. A link ends like #hard-417: easy, medium or hard, and a number from 1 to 999999."

pub const kiln_failure = "The kiln couldn't be loaded. Check your connection, and fire it again."
