// The finished bowls that the player keeps, in the form in which they're saved.
import json { Json }
import ./bowls { Bowl }
import ./rules/vector { Vector, xy }

// These are in tenths of a cell.
data Point { x: i16, y: i16 }
Point is Json

pub type Piece { pub readonly bowl: Bowl, cracks: List<List<Point>> }
pub Piece is Json

pub fn Piece.new(bowl: Bowl, lines: [List<Vector>]) -> Piece {
  cracks = lines.map(line => line.map(place => Point { x: tenths(place.x), y: tenths(place.y) }))
  Piece { bowl, cracks }
}

fn tenths(cells: F64) -> i16 { i16((10.0 * cells).round().to_int_clamped(-1000, 1000)) }

pub fn Piece.lines(self) -> List<List<Vector>> {
  @cracks.map(crack => crack.map(point => xy(F64(point.x), F64(point.y)) / 10.0))
}

pub fn Piece.crack_count(self) -> Int { @cracks.size }
pub fn Piece.is_flawless(self) -> Bool { @crack_count() == @bowl.design().fewest_cracks() }

pub data Collection { pieces: List<Piece> = [] }
pub Collection is Json

pub fn Collection.piece_of(self, bowl: Bowl) -> Piece? {
  @pieces.first_where(it => it.bowl == bowl)
}

// A new piece takes the place of the same bowl, unless that one took fewer cracks.
pub fn Collection.keep(edit self, take piece: Piece) {
  claim any kept in @pieces {
    kept.bowl == piece.bowl and kept.crack_count() <= piece.crack_count()
  }

  // Playing again never costs the player a bowl, or a best score.
  claim @pieces.size >= old @pieces.size
  claim every i, before in old @pieces {
    @pieces[i].bowl == before.bowl and @pieces[i].crack_count() <= before.crack_count()
  }

  at = @pieces.find_where(it => it.bowl == piece.bowl) else {
    @pieces.push(piece)
    return
  }

  if piece.crack_count() <= @pieces[at].crack_count() { @pieces[at] = piece }
}

pub fn Collection.finished_count(self) -> Int {
  Bowl.all.count(bowl => @piece_of(bowl) is not none)
}

pub fn Collection.first_unfinished(self) -> Bowl? {
  Bowl.all.first_where(bowl => @piece_of(bowl) is none)
}
