import ./layout { blank }
import ./sketches { blank_with, patch, slope, spot, straight }

const gel = patch(:blue_gel, 5.0, 2.5, 2.0, 6.0)
const custard_hole = blank_with([patch(:custard, 5.0, 2.5, 2.0, 6.0)])

fn holed(layout: Layout, strengths: [Int]) -> MadeHole {
  var hole = MadeHole("Mine", layout)
  hole.play(strengths)
  hole
}

fn MadeHole.play(edit self, strengths: [Int]) {
  @apply(:hole_out(copy @layout, straight(strengths.map(it => it))))
}

test "the par is the fewest strokes that the hole has taken, and renaming keeps it" {
  var hole = MadeHole("Mine", blank)
  expect hole.par is none
  hole.play([30, 27])
  expect hole.par == Par { strokes: 2, putts: straight([30, 27]) }
  hole.play([41])
  hole.play([30, 27])
  hole.apply(:rename("Still mine"))
  expect hole.par == Par { strokes: 1, putts: straight([41]) } and hole.name == "Still mine"
}

test "a tie keeps the earlier putts" {
  expect holed(blank, [42]).par?.strokes == 1
  var hole = holed(blank, [41])
  hole.play([42])
  expect hole.par?.putts == straight([41])
}

test "penalties count, and it takes 9 strokes or fewer" {
  expect holed(custard_hole, [25, 43]).par?.strokes == 3
  expect holed(custard_hole, [25, 25, 25, 25, 43]).par?.strokes == 9
  expect strokes_to_hole(custard_hole, straight([3, 25, 25, 25, 25, 43])) == 10
  expect holed(custard_hole, [3, 25, 25, 25, 25, 43]).par is none
}

test "putts earn nothing if they stop short, go on after the drop, or were for another layout" {
  expect holed(blank, each<List<Int>>([], [30], [41, 10])).par is none
  var hole = MadeHole("Mine", blank)
  hole.apply(:hole_out(Layout { ..blank, cup: spot(8.95, 2.5) }, straight([41])))
  expect hole.par is none
}

test "a layout that can't be played has no par, though the putt would drop" {
  expect holed(Layout { ..blank, cup: spot(2.0, 2.5) }, [15]).par?.strokes == 1
  expect holed(Layout { ..blank, cup: spot(1.9, 2.5) }, [15]).par is none
  expect holed(blank_with([patch(:custard, 1.0, 2.5, 1.0, 1.0)]), [41]).par is none
}

test "any change to the layout clears the par, and going back brings it back" {
  earlier = holed(blank, [41])
  var hole = copy earlier
  hole.apply(:lay_out(blank))
  expect hole == earlier
  hole.apply(
    :lay_out(
      each(
        blank_with([patch(:turf, 5.0, 0.0, 0.5, 0.5)]),
        Layout { ..blank, tee: spot(1.05, 2.5) },
        Layout { ..blank, cup: spot(9.0, 2.55) },
      )
    )
  )
  expect hole.par is none
  hole.play([41])
  hole.apply(:go_back_to(earlier))
  expect hole == earlier
}

test "going back to an earlier name keeps a par that's been earned since" {
  earlier = each(MadeHole("Mine", blank), holed(blank, [30, 27]), holed(blank, [42]))
  var hole = copy earlier
  hole.apply(:rename("Other"))
  hole.play([41])
  par = copy hole.par
  hole.apply(:go_back_to(earlier))
  expect hole.name == "Mine" and hole.par == par and par?.strokes == 1
}

test "a saved par is only believed if its putts make it" {
  saved = holed(custard_hole, [25, 43]).saved()
  expect saved.checked().par?.strokes == 3
  forged = each(
    SavedHole { ..saved, layout: blank_with([gel]) },
    SavedHole { ..saved, par: Par { strokes: 2, putts: straight([25, 43]) } },
    SavedHole { ..saved, par: Par { strokes: 4, putts: straight([25, 43]) } },
    SavedHole { ..saved, par: Par { strokes: 2, putts: straight([25]) } },
  )
  expect forged.checked() == MadeHole("Mine", forged.layout)
}

test "a later pool or island covers an earlier one" {
  island = patch(:turf, 5.0, 2.5, 3.0, 1.0)
  expect holed(blank_with([gel, island]), [41]).par?.strokes == 1
  expect holed(blank_with([island, gel]), [41]).par is none
}

test "where slopes overlap, only the front one pulls" {
  (down, up) = (slope(4.0, 2.5, 2.0, 5.0, 0, 20), slope(4.0, 2.5, 2.0, 5.0, 180, 20))
  expect holed(blank_with([up, down]), [30]).par?.strokes == 1
  expect holed(blank_with([down, up]), [30]).par is none
  expect holed(blank_with([down, up]), [50]).par?.strokes == 1
}

test "a name has 1 to 30 characters, however many bytes they take" {
  expect name_from(" Crème ") == "Crème" and name_from("⛳".repeat(30)) is not none
  expect name_from(each("", "  ", "\u{3000}", "a".repeat(31))) is none
}
