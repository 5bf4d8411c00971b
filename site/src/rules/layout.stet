// All that decides how a hole plays, in a form that can be edited, saved and sent.
import ./course { HoleNumber }
import ./hole { Hole, Patch, Slope }
import ./piece { Form, Piece, Spot }
import ./shot { heading_of }

pub const max_pieces = 16

// `rails` says which of the nine holes lends its rails. A later piece is in front of an earlier
// one.
pub data Layout { rails: HoleNumber, tee: Spot, cup: Spot, pieces: List<Piece> = [] }
  where pieces.size <= max_pieces

pub const blank = Layout { rails: 6, tee: Spot { x: 20, y: 50 }, cup: Spot { x: 180, y: 50 } }

pub fn Layout.hole(self) -> Hole {
  var hole = Hole { tee: @tee.place(), cup: @cup.place(), fairway: course.plan(@rails).fairway }
  for piece in @pieces {
    outline = piece.outline()
    match piece.form {
      :patch(material, _) => hole.patches.push(Patch { material, outline })
      :slope(_, direction, steepness) =>
        hole.slopes.push(Slope { outline, pull: heading_of(direction) * (F64(steepness) / 10.0) })
      :post => hole.posts.push(outline)
    }
  }

  hole
}

pub type Marker = tee | cup

// Something that can be picked and moved.
pub type Part = marker(Marker) | piece(index: Size)

pub fn Layout.piece_at(self, part: Part) -> Piece? {
  if part is :piece(index) { @pieces.get(index) } else { none }
}

pub fn Layout.spot_of(self, part: Part) -> Spot {
  match part {
    :marker(:tee) => @tee
    :marker(:cup) => @cup
    :piece(index) => @pieces[index].center
  }
}

pub fn Layout.moved(self, part: Part, to: Spot) -> Layout {
  var moved = copy self
  match part {
    :marker(:tee) => moved.tee = to
    :marker(:cup) => moved.cup = to
    :piece(index) => moved.pieces[index].center = to
  }

  moved
}

pub fn Layout.reshaped(self, index: Size, form: Form) -> Layout {
  var reshaped = copy self
  reshaped.pieces[index].form = form
  reshaped
}

// This is none if there's no room for another piece.
pub fn Layout.adding(self, piece: Piece) -> Layout? {
  claim (result is none) == (@pieces.size == 16)
  claim if result is some(added) { added.pieces == @pieces + [piece] }

  if @pieces.size == max_pieces { none } else { Layout { ..self, pieces: @pieces + [piece] } }
}

pub fn Layout.without(self, index: Size) -> Layout {
  Layout { ..self, pieces: @pieces[..index] + @pieces[index + 1..] }
}

pub fn Layout.brought_to_front(self, index: Size) -> Layout {
  Layout { ..self, pieces: @without(index).pieces + [@pieces[index]] }
}

// Only pools and islands can cover one another, and only slopes can cover slopes.
pub fn Layout.is_at_front(self, index: Size) -> Bool {
  not @pieces[index + 1..].any(later => {
    (@pieces[index].form, later.form) is (:patch(_, _), :patch(_, _))
      | (:slope(_, _, _), :slope(_, _, _))
  })
}
