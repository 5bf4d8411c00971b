// The layout of one hole. It says where each material lies, and has no say in how one behaves.
import ./materials { Material }
import ./outline { Outline }
import ./vector { Vector }

// Every hole fits on a table of this size, in meters.
pub const table_length = 10.0
pub const table_width = 5.0

pub data Patch { material: Material, outline: Outline }

// This points downhill, and its length is the ball's acceleration in meters a second squared. No
// slope can pull harder than a fall does.
pub type SlopePull = Vector where it.x.abs() <= 9.8 and it.y.abs() <= 9.8

pub data Slope { outline: Outline, pull: SlopePull }

pub data Hole {
  tee: Vector,
  cup: Vector,
  fairway: Outline,
  patches: List<Patch> = [],
  slopes: List<Slope> = [],
  posts: List<Outline> = [],
}

// What's under the ball. `slope` is none where it's level.
pub data Ground { material: Material, slope: SlopePull? }

// The fairway is turf, and each patch covers the ones before it.
pub fn Hole.ground_at(self, point: Vector) -> Ground {
  // The rule about speeding up lets slopes off, so no ground may pass for one.
  claim if result.slope is some(pull) {
    any slope in @slopes {
      slope.outline.contains(point) and identical(slope.pull, pull)
    }
  } else {
    every slope in @slopes { not slope.outline.contains(point) }
  }

  claim result.material == :turf or any patch in @patches {
    patch.outline.contains(point) and patch.material == result.material
  }

  claim every i, patch in @patches {
    if patch.outline.contains(point)
        and every j in i + 1..@patches.size { not @patches[j].outline.contains(point) } {
      result.material == patch.material
    }
  }

  Ground {
    material: @patches.last_where(patch => patch.outline.contains(point))?.material else :turf,
    slope: @slopes.last_where(slope => slope.outline.contains(point))?.pull,
  }
}

pub fn Hole.is_in_bounds(self, point: Vector) -> Bool {
  @fairway.contains(point) and not @posts.any(post => post.contains(point))
}

// If a rail or a post is within reach, this leads straight away from the nearest.
pub fn Hole.away_from_rail(self, point: Vector, reach: F64) -> Vector? {
  var edge = @fairway.edge_near(point, reach)
  for post in @posts {
    edge = post.edge_near(point, edge?.distance_to(point) else reach) else edge
  }

  (point - try edge).direction()
}
