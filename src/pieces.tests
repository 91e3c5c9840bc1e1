// A plan's pieces as plain lists of cubes, for the tests to look at and the models to make.
import ./mold { Mold }
import ./plans { Plan }
import ./space { Direction, Point }

// Its cubes are in the order of a drawing.
pub data Piece { side: Direction, cubes: List<Point> }

pub data Pieces { cores: List<Piece> = [], halves: List<Piece> = [], inserts: List<Piece> = [] }

pub fn in_order(mold: Mold) -> List<Piece> {
  var all = mold.pulls.map(side => Piece { side, cubes: [] })
  for cube in mold.owners.bounds.cubes() {
    if mold.owners.at(cube) is :piece(turn) { all[turn].cubes.push(cube) }
  }

  all
}

pub fn by_kind(plan: Plan) -> Pieces {
  var sorted = Pieces {}
  for turn, piece in take in_order(plan.mold) {
    match plan.kind(turn) {
      :core(_) => sorted.cores.push(piece)
      :plus_half | :minus_half => sorted.halves.push(piece)
      :insert(_) => sorted.inserts.push(piece)
    }
  }

  sorted
}
