// The nine holes. Places are in meters from the top left corner of the table.
import ./hole { Hole }
import ./layout { Layout }
import ./materials { Material }
import ./outline { Outline, rounded }
import ./piece { Extent, Piece, Spot, Steepness, steps }

pub const hole_count = 9
pub type HoleNumber = Int where 1 <= it <= hole_count

pub data Plan {
  name: Text,
  tip: Text,
  par: Int,
  tee: Spot,
  cup: Spot,
  fairway: Outline,
  pieces: List<Piece>,
}

pub fn hole(number: HoleNumber) -> Hole { layout(number).hole() }

pub fn layout(number: HoleNumber) -> Layout {
  planned = plan(number)
  Layout { rails: number, tee: planned.tee, cup: planned.cup, pieces: planned.pieces }
}

pub fn plan(number: HoleNumber) -> Plan {
  match number {
    1 => first_dip()
    2 => easy_does_it()
    3 => quick_then_slow()
    4 => custard_corner()
    5 => the_slide()
    6 => stepping_stones()
    7 => the_moat()
    8 => trifle()
    else => kitchen_sink()
  }
}

fn in_steps(length: F64) -> Int { steps(length) else panic("a length on the course is finite") }

fn spot(x: F64, y: F64) -> Spot { Spot { x: in_steps(x), y: in_steps(y) } }

fn extent(width: F64, height: F64) -> Extent {
  Extent { width: in_steps(width), height: in_steps(height) }
}

// `across` and `down` are from the center to the edge.
fn spill(material: Material, x: F64, y: F64, across: F64, down: F64) -> Piece {
  Piece { center: spot(x, y), form: :patch(material, extent(2.0 * across, 2.0 * down)) }
}

// A slope that pulls to the right.
fn ramp(left: F64, top: F64, right: F64, bottom: F64, steepness: Steepness) -> Piece {
  Piece {
    center: spot((left + right) / 2.0, (top + bottom) / 2.0),
    form: :slope(extent(right - left, bottom - top), 0, steepness),
  }
}

fn post(x: F64, y: F64) -> Piece { Piece { center: spot(x, y), form: :post } }

fn box(left: F64, top: F64, right: F64, bottom: F64, reach: F64 = 0.0) -> Outline {
  rounded([(left, top), (right, top), (right, bottom), (left, bottom)], reach)
}

fn first_dip() -> Plan {
  Plan {
    name: "First Dip",
    tip: "Cornstarch is solid only while you hit it hard. Be bold, and skim across.",
    par: 2,
    tee: spot(1.4, 2.5),
    cup: spot(8.5, 2.1),
    fairway: rounded([(0.3, 1.1), (5.0, 0.5), (9.7, 0.3), (9.7, 4.7), (5.0, 4.5), (0.3, 3.9)], 1.3),
    pieces: [spill(:cornstarch, 4.5, 2.5, 1.3, 2.7)],
  }
}

fn easy_does_it() -> Plan {
  Plan {
    name: "Easy Does It",
    tip: "A gel holds firm until it's disturbed. Creep on, and feel free to stop there.",
    par: 3,
    tee: spot(1.2, 3.5),
    cup: spot(8.7, 1.4),
    fairway: rounded([(0.3, 2.0), (3.4, 0.3), (9.7, 0.3), (9.7, 3.0), (6.6, 4.7), (0.3, 4.7)], 1.2),
    pieces: [spill(:blue_gel, 4.9, 2.5, 1.9, 3.2)],
  }
}

fn quick_then_slow() -> Plan {
  Plan {
    name: "Quick, Then Slow",
    tip: "Fast enough for the cornstarch, slow enough for the gel. Thread the gap in the strip.",
    par: 2,
    tee: spot(1.1, 2.5),
    cup: spot(8.3, 3.1),
    fairway: rounded([(0.3, 1.3), (3.0, 0.4), (9.7, 0.9), (9.7, 4.6), (3.0, 4.2), (0.3, 3.7)], 1.2),
    pieces: [spill(:cornstarch, 3.6, 2.4, 1.45, 2.9), spill(:blue_gel, 6.4, 2.6, 0.9, 2.9)],
  }
}

fn custard_corner() -> Plan {
  Plan {
    name: "Custard Corner",
    tip: "Custard needs a harder knock than cornstarch. Bank off the corner, with speed to spare.",
    par: 3,
    tee: spot(1.2, 1.3),
    cup: spot(2.6, 3.8),
    fairway: rounded(
      [
        (0.3, 0.3), (8.0, 0.3), (9.7, 2.0), (9.7, 3.0), (8.0, 4.7), (1.5, 4.7), (1.5, 2.9),
        (6.9, 2.9), (6.9, 2.3), (0.3, 2.3),
      ],
      0.45,
    ),
    pieces: [spill(:custard, 4.4, 1.0, 1.35, 1.65), spill(:cornstarch, 5.3, 4.1, 0.95, 1.5)],
  }
}

fn the_slide() -> Plan {
  Plan {
    name: "The Slide",
    tip: "Only a slope can speed you up. Allow for it, or the gel at the bottom will give way.",
    par: 2,
    tee: spot(1.2, 1.6),
    cup: spot(8.8, 3.5),
    fairway: rounded([(0.3, 0.3), (5.2, 0.3), (9.7, 1.5), (9.7, 4.7), (4.8, 4.7), (0.3, 3.1)], 1.1),
    pieces: [
      spill(:custard, 5.3, 2.5, 0.95, 3.2), spill(:berry_gel, 7.0, 2.9, 1.05, 3.0),
      ramp(2.1, 0.0, 4.2, 5.0, 28),
    ],
  }
}

fn stepping_stones() -> Plan {
  Plan {
    name: "Stepping Stones",
    tip: "Berry gel can take a firmer putt than blue. Think about how you'll leave each stone.",
    par: 3,
    tee: spot(1.0, 3.6),
    cup: spot(9.0, 3.7),
    fairway: box(0.3, 0.3, 9.7, 4.7, reach: 1.2),
    pieces: [
      spill(:cornstarch, 5.0, 2.5, 3.3, 4.6),
      spill(:berry_gel, 4.6, 1.6, 1.5, 0.85),
      spill(:blue_gel, 5.5, 3.7, 1.0, 0.6),
      post(7.7, 4.05),
      post(7.5, 3.3),
    ],
  }
}

fn the_moat() -> Plan {
  Plan {
    name: "The Moat",
    tip: "Let the cornstarch bog you down a little. It's the best brake on the course.",
    par: 3,
    tee: spot(1.1, 2.5),
    cup: spot(7.3, 2.5),
    fairway: rounded(
      [
        (0.3, 1.5), (3.4, 1.5), (5.2, 0.3), (9.7, 0.3), (9.7, 4.7), (5.2, 4.7), (3.4, 3.5),
        (0.3, 3.5),
      ],
      1.5,
    ),
    pieces: [
      spill(:cornstarch, 7.1, 2.5, 2.15, 1.85), spill(:turf, 7.2, 2.5, 0.95, 0.8), post(3.3, 2.5),
    ],
  }
}

fn trifle() -> Plan {
  Plan {
    name: "Trifle",
    tip: "Four layers: quick, slow, quick, slow. One well-judged putt can cross them all.",
    par: 2,
    tee: spot(0.9, 2.5),
    cup: spot(9.0, 2.5),
    fairway: box(0.3, 0.6, 9.7, 4.4, reach: 1.6),
    pieces: [
      spill(:custard, 2.6, 2.5, 1.05, 3.2),
      spill(:berry_gel, 4.2, 2.4, 0.95, 3.2),
      spill(:cornstarch, 5.8, 2.6, 1.0, 3.2),
      spill(:blue_gel, 7.4, 2.5, 0.85, 3.2),
    ],
  }
}

fn kitchen_sink() -> Plan {
  Plan {
    name: "Kitchen Sink",
    tip: "Everything at once. Plan where each putt will stop before you play it.",
    par: 4,
    tee: spot(1.0, 3.8),
    cup: spot(1.2, 1.2),
    fairway: rounded(
      [
        (0.3, 2.8), (7.4, 2.8), (7.4, 2.2), (0.3, 2.2), (0.3, 0.3), (9.7, 0.3), (9.7, 4.7),
        (0.3, 4.7),
      ],
      0.9,
    ),
    pieces: [
      spill(:custard, 3.0, 4.0, 1.0, 1.4),
      spill(:berry_gel, 5.4, 4.0, 1.0, 1.4),
      spill(:blue_gel, 8.6, 2.5, 1.6, 0.8),
      spill(:cornstarch, 3.4, 0.9, 1.1, 1.5),
      ramp(5.2, 0.0, 6.7, 2.4, 16),
      post(2.0, 1.65),
    ],
  }
}
