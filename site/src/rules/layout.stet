// All that decides how a hole plays, in a form that can be edited, saved and sent.
import ./course { HoleNumber }
import ./hole { Hole, Patch, Slope }
import ./piece { Piece, Spot }
import ./shot { heading_of }

pub const max_pieces = 16

// `rails` says which of the nine holes lends its rails. A later piece is in front of an earlier
// one.
pub data Layout { rails: HoleNumber, tee: Spot, cup: Spot, pieces: List<Piece> = [] }
  where pieces.size <= max_pieces

pub const blank = Layout { rails: 6, tee: Spot { x: 20, y: 50 }, cup: Spot { x: 180, y: 50 } }

pub fn Layout.hole(self) -> Hole {
  var hole = Hole { tee: @tee.place(), cup: @cup.place(), fairway: course.plan(@rails).fairway }
  for piece in @pieces {
    outline = piece.outline()
    match piece.form {
      :patch(material, _) => hole.patches.push(Patch { material, outline })
      :slope(_, direction, steepness) =>
        hole.slopes.push(Slope { outline, pull: heading_of(direction) * (F64(steepness) / 10.0) })
      :post => hole.blocks.push(outline)
    }
  }

  hole
}
