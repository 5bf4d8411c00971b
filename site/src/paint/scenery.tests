// The scenery is read back by pixel, and compared with the ground that the ball is played on.
import test_tabs { BoundingBox, BrowserTab, TestColor, css, wait }
import ../maker { play_hole, store_holes }
import ../player { open_game, pixel_in, plain_color }
import ../rules/course { HoleNumber, hole_count }
import ../rules/made { SavedHole }
import ../rules/materials { Material }
import ../rules/piece { Piece }
import ../rules/sketches { blank_with }
import ../rules/vector { toward }

with test_tabs

// What a place is to the ball, or what it looks like to the player.
type Sight = ground(Material) | wood | cup | nothing

// This goes by hue, as a player does, so shadows and gloss don't change it. It doesn't use the
// page's own colors.
fn looks_like(color: TestColor) -> Sight {
  TestColor { r, g, b, a } = color
  (most, least) = (max(r, max(g, b)), min(r, min(g, b)))
  if a < 255 { return :nothing }
  if most < 60 and g <= r { return :cup }
  if b > g and b > r + 15 { return :ground(:blue_gel) }
  if b > g and r > g + 15 { return :ground(:berry_gel) }
  if g > r + 20 { return :ground(:turf) }
  if (most - least) * 100 < most * 27 { return :ground(:cornstarch) }
  if (g - b) * 100 > (r - b) * 62 { :ground(:custard) } else { :wood }
}

// It's none on the cup's white rim, and where a rail fades into its shadow.
fn plays_like(hole: Hole, place: Vector) -> Sight? {
  if not hole.fairway.contains(place) {
    if hole.fairway.edge_near(place, 0.15) is not none { return :wood }
    return if hole.fairway.edge_near(place, 0.2) is none { :nothing } else { none }
  }

  if not hole.is_in_bounds(place) { return :wood }
  from_cup = place.distance_to(hole.cup)
  if from_cup < cup_radius { return :cup }
  if from_cup < cup_radius + 0.02 { none } else { :ground(hole.ground_at(place).material) }
}

// A place that's within this many meters of an edge, which is about three pixels, isn't judged.
const blur = 0.03

fn around(center: Vector, reach: F64) -> List<Vector> {
  List.filled_by(8, i => center + toward(tau * F64(i) / 8.0) * reach)
}

// A grid over the table, and places close to each side of every edge.
fn probes(hole: Hole) -> List<Vector> {
  var places = List.filled_by(200, i => at(0.25 + 0.5 * F64(i % 20), 0.25 + 0.5 * F64(i / 20)))
  for outline in [hole.fairway] + hole.patches.map(it => it.outline) + hole.posts {
    for i in 1..outline.points.size by outline.points.size / 12 {
      (from, to) = (outline.points[i - 1], outline.points[i])
      along = (to - from).direction() else continue
      for side in [-0.05, 0.05] { places.push(to + at(-along.y, along.x) * side) }
    }
  }

  places + [hole.cup] + around(hole.cup, cup_radius - 0.04) + around(hole.cup, cup_radius + 0.06)
}

// This keeps the canvas's size, since it's read at hundreds of places.
data Picture { tab: BrowserTab, box: BoundingBox }

fn open_hole(number: HoleNumber) -> Picture {
  tab = open_game()
  tab.click("Hole {number}")
  wait(500ms)
  Picture { tab, box: tab.bounding_box(css("#scenery")) }
}

fn open_made(pieces: [Piece]) -> Picture {
  tab = open_game()
  store_holes(tab, [SavedHole { name: "Mine", layout: blank_with(pieces) }])
  play_hole(tab, "Mine")
  Picture { tab, box: tab.bounding_box(css("#scenery")) }
}

fn Picture.color(self, place: Vector) -> TestColor {
  (across, down) = pixel_in(@box, place.x, place.y)
  @tab.color_at(css("#scenery"), across, down)
}

test "every pool, island, post, rail and cup is drawn where it's played" {
  set_time_limit(120s)
  number = each(1..=hole_count)
  expect_to_be_drawn(course.hole(number), open_hole(number))
}

test "so is every piece of a made hole, where they cover one another" {
  set_time_limit(120s)
  pieces = [
    sketches.post(4.0, 1.5),
    sketches.patch(:turf, 3.0, 2.5, 1.0, 1.0),
    sketches.patch(:custard, 3.5, 2.5, 3.0, 6.0),
    sketches.patch(:blue_gel, 5.0, 3.0, 3.0, 2.0),
    sketches.patch(:turf, 5.0, 3.5, 1.5, 1.5),
    sketches.patch(:berry_gel, 7.5, 0.5, 2.0, 2.5),
    sketches.patch(:cornstarch, 7.5, 3.5, 0.75, 1.25),
  ]
  expect_to_be_drawn(blank_with(pieces).hole(), open_made(pieces))
}

fn expect_to_be_drawn(hole: Hole, picture: Picture) {
  var seen = List<Sight>()
  for place in probes(hole) {
    sight = plays_like(hole, place) else continue
    is_on_table = 0.0 < place.x < table_length and 0.0 < place.y < table_width
    if not is_on_table or around(place, blur).any(it => plays_like(hole, it) != sight) { continue }
    expect (place, looks_like(picture.color(place))) == (place, sight)
    seen.push(sight)
  }

  // Nothing on the hole has slipped between the probes.
  expect seen.count(it => it == :cup) >= 9
    and seen.count(it => it == :wood) >= 10 * (1 + hole.posts.size)
  for patch in hole.patches { expect seen.count(it => it == :ground(patch.material)) >= 5 }
}

fn Picture.brightness(self, place: Vector) -> Int {
  color = @color(place)
  color.r + color.g + color.b
}

// Where an arrow crosses a line down the slope, in meters downhill from `center`.
fn Picture.arrow_along(self, center: Vector, downhill: Vector) -> F64 {
  steps = List.filled_by(41, i => F64(i - 20) / 100.0)
  steps.max_by(step => @brightness(center + downhill * step)) else panic("there are no steps")
}

// The last place on the slope, going this way from one that's on it.
fn far_end(hole: Hole, from: Vector, way: Vector) -> Vector {
  var place = from
  while hole.ground_at(place + way * 0.01).slope is not none { place += way * 0.01 }
  place
}

const sloping_holes =
  List.filled_by(hole_count, i => i + 1).filter(it => not course.hole(it).slopes.is_empty())

expect sloping_holes == [5, 9]

test "a slope is lit at its top and dark at its foot, and its arrows point the way that it pulls" {
  set_time_limit(120s)
  number = sloping_holes[each(0..sloping_holes.size)]
  (hole, picture) = (course.hole(number), open_hole(number))
  for slope in hole.slopes {
    center = (slope.outline.top_left + slope.outline.bottom_right) / 2.0
    downhill = hole.ground_at(center).slope?.direction() else panic("it's level here")

    // Each end stands out from the level ground beyond it, which shows where the slope stops too.
    // These are read between two rows of arrows.
    across = at(-downhill.y, downhill.x)
    top = far_end(hole, center - across * 0.3, -downhill)
    foot = far_end(hole, center - across * 0.3, downhill)
    expect picture.brightness(top + downhill * 0.05)
      > picture.brightness(top - downhill * 0.05) + 50
    expect picture.brightness(foot - downhill * 0.05)
      < picture.brightness(foot + downhill * 0.05) - 50

    // An arrow's tip is further downhill than either of its arms.
    tip = picture.arrow_along(center, downhill)
    for side in [-0.11, 0.11] {
      expect tip > picture.arrow_along(center + across * side, downhill) + 0.04
    }
  }
}

test "where slopes overlap, only the front one is drawn" {
  set_time_limit(120s)
  (back, front) =
    (sketches.slope(4.0, 2.5, 3.0, 3.0, 90, 20), sketches.slope(5.0, 2.5, 2.0, 2.0, 180, 20))
  places = List.filled_by(30, i => at(4.1 + 0.06 * F64(i), 1.6 + 0.06 * F64(i)))
  both = open_made([back, front])
  (seen, beside) = (places.map(it => both.color(it)), both.color(at(3.0, 3.9)))
  alone = open_made([front])
  expect places.map(it => alone.color(it)) == seen and alone.color(at(3.0, 3.9)) != beside
}

test "a slope that's as long as the table has arrows at its far end" {
  picture = open_made([sketches.slope(5.0, 2.5, 10.0, 5.0, 90, 20)])
  tip = picture.arrow_along(at(9.2, 1.9), at(0.0, 1.0))
  expect picture.brightness(at(9.2, 1.9 + tip)) > picture.brightness(at(9.45, 1.9 + tip)) + 100
}

test "level ground isn't shaded as if it sloped" {
  set_time_limit(120s)
  number = each(1..=hole_count)
  (hole, picture) = (course.hole(number), open_hole(number))
  for place in probes(hole)[..200] {
    material = hole.ground_at(place).material
    is_open = (around(place, 0.4) + [place]).all(it => {
      plays_like(hole, it) == :ground(material) and hole.ground_at(it).slope is none
    })

    // A bubble or a swirl may be in the way, but there's plain ground close to it.
    if is_open and min(place.distance_to(hole.tee), place.distance_to(hole.cup)) > 0.4 {
      expect (
        place,
        ([place] + around(place, 0.12)).any(it => is_plain(picture.color(it), material)),
      ) == (place, true)
    }
  }
}

// This allows for a mown stripe.
fn is_plain(color: TestColor, material: Material) -> Bool {
  (r, g, b) = plain_color(material)
  [color.r - r, color.g - g, color.b - b].all(gap => gap.abs() <= 14)
}
