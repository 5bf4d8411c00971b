// Plain holes for tests, on which an answer can be worked out by hand.
import crc
import ./hole { Hole, Patch, Slope }
import ./materials { Material }
import ./outline { Outline }
import ./vector { at }

fn between(left: F64, right: F64) -> Outline {
  Outline([at(left, 0.0), at(right, 0.0), at(right, 4.0), at(left, 4.0)])
}

// A pool right across the lane, between two distances from the tee.
pub fn pool(material: Material, from: F64, to: F64) -> Patch {
  Patch { material, outline: between(from, to) }
}

pub fn ramp(from: F64, to: F64, pull: F64) -> Slope {
  Slope { outline: between(from, to), pull: at(pull, 0.0) }
}

// The tee is at x = 0, with a rail 1 m behind it and 2 m to each side.
pub fn lane(patches: List<Patch> = [], slopes: List<Slope> = [], cup_at: F64 = 29.0) -> Hole {
  Hole { tee: at(0.0, 2.0), cup: at(cup_at, 2.0), fairway: between(-1.0, 30.0), patches, slopes }
}

// A checksum of every bit that the ball can feel of a hole.
pub fn fingerprint(hole: Hole) -> u32 {
  places = [hole.tee, hole.cup]
    + hole.fairway.points
    + hole.patches.flat_map(it => it.outline.points + [at(F64(Int(it.material)), 0.0)])
    + hole.slopes.flat_map(it => it.outline.points + [it.pull])
    + hole.posts.flat_map(it => it.points)
  crc.crc32(0, places.map(it => "{it.x},{it.y}").join(" "))
}
