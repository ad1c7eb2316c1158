// The finished bowls that the player keeps, in the form in which they're saved.
import json { Json }
import ./bowls { Bowl, nine }
import ./kiln/label { Label }
import ./rules/game { Game }
import ./rules/vector { Vector, xy }

// These are in tenths of a cell.
data Point { x: i16, y: i16 }
Point is Json

pub type Piece { pub readonly bowl: Bowl, cracks: List<List<Point>> }
pub Piece is Json

// This is the only way for other files to make a piece, so its gold is the cracks that were played.
pub fn Piece.of(bowl: Bowl, game: Game) -> Piece? {
  claim (result is not none) == (game.phase() == :finished)
  claim if result is some(piece) {
    piece.bowl == bowl and piece.crack_count() == game.glaze.crack_count
  }

  claim if result is some(piece) and game.lines() returns lines { piece.holds(lines) }

  if game.phase() == :finished { Piece(bowl, game.lines()) } else { none }
}

fn Piece.new(bowl: Bowl, lines: [List<Vector>]) -> Piece {
  cracks = lines.map(line => line.map(place => Point { x: tenths(place.x), y: tenths(place.y) }))
  Piece { bowl, cracks }
}

// Whether it has every point of these lines, and no other.
spec fn Piece.holds(self, lines: [List<Vector>]) -> Bool {
  @cracks.size == lines.size and every i, line in lines {
    @cracks[i].size == line.size and every j, place in line {
      @cracks[i][j].x == tenths(place.x) and @cracks[i][j].y == tenths(place.y)
    }
  }
}

fn tenths(cells: F64) -> i16 {
  claim if cells.abs() <= 100.0 { (F64(result) / 10.0 - cells).abs() <= 0.051 }

  i16((10.0 * cells).round().to_int_clamped(-1000, 1000))
}

pub fn Piece.lines(self) -> List<List<Vector>> {
  claim result.size == @cracks.size
  claim every i, crack in @cracks {
    result[i].size == crack.size and every j, point in crack {
      identical(result[i][j], xy(F64(point.x) / 10.0, F64(point.y) / 10.0))
    }
  }

  @cracks.map(crack => crack.map(point => xy(F64(point.x), F64(point.y)) / 10.0))
}

pub fn Piece.crack_count(self) -> Int { @cracks.size }
pub fn Piece.is_flawless(self) -> Bool { @crack_count() == @bowl.design().fewest_cracks() }

pub data Collection { pieces: List<Piece> = [] }
pub Collection is Json

// No bowl can be finished in fewer cracks than its flawless number, so such a piece is damaged.
pub fn Collection.read(text: Str) -> Collection? {
  claim (result is none) == (json.try_decode<Collection>(text) is none)
  claim if result is some(shelf) and json.try_decode<Collection>(text) is some(saved) {
    every piece: Piece {
      shelf.pieces.has(piece)
        == (saved.pieces.has(piece) and piece.crack_count() >= piece.bowl.design().fewest_cracks())
    }
  }

  var shelf = try json.try_decode<Collection>(text)
  shelf.pieces.retain(piece => piece.crack_count() >= piece.bowl.design().fewest_cracks())
  shelf
}

pub fn Collection.piece_of(self, bowl: Bowl) -> Piece? {
  @pieces.first_where(it => it.bowl == bowl)
}

// A new piece takes the place of the same bowl, unless that one took fewer cracks.
pub fn Collection.keep(edit self, take piece: Piece) {
  claim any kept in @pieces {
    kept.bowl == piece.bowl and kept.crack_count() <= piece.crack_count()
  }

  // Playing again never costs the player a bowl, or a best score.
  claim @pieces.size >= old @pieces.size
  claim every i, before in old @pieces {
    @pieces[i].bowl == before.bowl and @pieces[i].crack_count() <= before.crack_count()
  }

  // No piece is touched but for this one to take its place, and no other is added.
  claim every i, kept in @pieces {
    kept == piece or (i < old @pieces.size and kept == (old @pieces)[i])
  }

  // What the shelf then shows for this bowl is the better of the two, and the newer in a tie.
  claim @piece_of(piece.bowl) == match (old self).piece_of(piece.bowl) {
    some(before) if before.crack_count() < piece.crack_count() => some(before)
    else => some(piece)
  }

  at = @pieces.find_where(it => it.bowl == piece.bowl) else {
    @pieces.push(piece)
    return
  }

  if piece.crack_count() <= @pieces[at].crack_count() { @pieces[at] = piece }
}

pub fn Collection.joined_by(self, others: Collection) -> Collection {
  claim every piece in result.pieces { @pieces.has(piece) or others.pieces.has(piece) }
  claim every piece in @pieces { result.has_as_good_as(piece) }
  claim every piece in others.pieces { result.has_as_good_as(piece) }

  var joined = copy self
  for piece in others.pieces { joined.keep(piece) }
  joined
}

spec fn Collection.has_as_good_as(self, piece: Piece) -> Bool {
  any kept in @pieces {
    kept.bowl == piece.bowl and kept.crack_count() <= piece.crack_count()
  }
}

pub fn Collection.without(self, unwanted: [Piece]) -> Collection {
  claim every piece: Piece {
    result.pieces.has(piece) == (@pieces.has(piece) and not unwanted.has(piece))
  }

  Collection { pieces: @pieces.filter(piece => not unwanted.has(piece)) }
}

pub fn Collection.give_away(edit self, label: Label) {
  claim every piece: Piece {
    @pieces.has(piece) == ((old @pieces).has(piece) and not piece.bowl.has_label(label))
  }

  @pieces.retain(piece => not piece.bowl.has_label(label))
}

pub fn Collection.finished_count(self) -> Int { nine.count(bowl => @piece_of(bowl) is not none) }

pub fn Collection.first_unfinished(self) -> Bowl? {
  nine.first_where(bowl => @piece_of(bowl) is none)
}
