import ./course { is_held }
import ./shot { Aim, Shot }
import ./sketches { blank_with, post }

test "a wall of posts turns a putt back, and doesn't stop it dead between two of them" {
  gap = each(0.4, 0.5, 0.6)
  hole = blank_with(List.filled_by(9, i => post(4.0, 2.5 + gap * F64(i - 4)))).hole()
  for line in -30..=30 {
    for strength in 30..=60 by 3 {
      expect not is_held(Shot(hole, hole.tee, Aim { line, strength }))
    }
  }
}
