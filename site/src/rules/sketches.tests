// Layouts for tests, given in meters as a player gives them.
import ./layout { Layout, blank }
import ./materials { Material }
import ./piece { Extent, Piece, Spot, Steepness, steps }
import ./shot { Aim, Line, Strength }

fn in_steps(length: F64) -> Int { steps(length) else panic("it isn't a length") }

pub fn spot(x: F64, y: F64) -> Spot { Spot { x: in_steps(x), y: in_steps(y) } }

fn extent(width: F64, height: F64) -> Extent {
  Extent { width: in_steps(width), height: in_steps(height) }
}

pub fn patch(material: Material, x: F64, y: F64, width: F64, height: F64) -> Piece {
  Piece { center: spot(x, y), form: :patch(material, extent(width, height)) }
}

pub fn slope(x: F64, y: F64, width: F64, height: F64, toward: Line, tenths: Steepness) -> Piece {
  Piece { center: spot(x, y), form: :slope(extent(width, height), toward, tenths) }
}

pub fn post(x: F64, y: F64) -> Piece { Piece { center: spot(x, y), form: :post } }

pub fn blank_with(pieces: [Piece]) -> Layout { Layout { ..blank, pieces } }

// Putts that are all at 0°.
pub fn straight(strengths: [Strength]) -> List<Aim> {
  strengths.map(strength => Aim { line: 0, strength })
}
