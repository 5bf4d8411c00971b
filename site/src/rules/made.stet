// A hole that a player has made. Its par is never taken on trust: whether the putts come from the
// green, from storage or from a link, they're played again before they count.
import bytes { Bytes }
import unicode
import ./flaw { is_playable, flaw_in }
import ./hole { Hole }
import ./layout { Layout }
import ./play { Play }
import ./shot { Aim, Ending, Shot }
import ./vector { Vector }

pub const longest_name = 30
pub type Name = Text where it.char_count() <= longest_name and not it.is_blank()

pub fn name_from(typed: Str) -> Name? { Name.of(unicode.trim(typed)) }

pub const highest_par = 9

// `strokes` counts the penalties too.
pub data Par { strokes: Int, putts: List<Aim> }
  where 1 <= strokes <= highest_par and putts.size <= highest_par

pub fn par_text(strokes: Int?) -> Text { strokes.map(it => "{it}") else "–" }

// A hole as it's saved or sent. Anyone could have written its par.
pub data SavedHole { name: Name, layout: Layout, par: Par? = none }
pub SavedHole is Bytes

pub type MadeHole {
  pub readonly name: Name,
  pub readonly layout: Layout,
  pub readonly par: Par? = none,
}
  // A par has really been made, from the tee, on exactly this layout.
  claim if @par is some(par) { holes_out(@layout, par.putts, par.strokes) }

// These three are the rules of a hole, written apart from `Play`.
spec fn lie_before(hole: Hole, putts: [Aim], index: Int) -> Vector {
  decreases index

  if index <= 0 or index > putts.size { return hole.tee }
  lie = lie_before(hole, putts, index - 1)
  shot = Shot(hole, lie, putts[index - 1])
  if shot.ending == :at_rest { shot.last().place } else { lie }
}

spec fn ending_of(hole: Hole, putts: [Aim], index: Int) -> Ending {
  Shot(hole, lie_before(hole, putts, index), putts[index]).ending
}

// The last putt drops and no other does, and each that sinks costs one more stroke.
pub spec fn holes_out(layout: Layout, putts: [Aim], strokes: Int) -> Bool {
  hole = layout.hole()
  is_playable(layout)
    and putts.size > 0
    and (every i in 0..putts.size {
      (ending_of(hole, putts, i) == :holed) == (i == putts.size - 1)
    })
    and strokes
      == putts.size + range_list(0, putts.size).count(i => ending_of(hole, putts, i) == :sunk)
}

// The strokes that these putts take from the tee, or none unless they end as the ball drops.
pub fn strokes_to_hole(layout: Layout, putts: [Aim]) -> Int? {
  claim every strokes: Int { holes_out(layout, putts, strokes) == (result == strokes) }

  if flaw_in(layout) is not none { return none }
  spec hole = layout.hole()
  var play = Play(layout.hole())
  for done, aim in putts {
    // The play is where the putts so far would leave it, and only the latest can have dropped.
    invariant identical(play.hole, hole) and identical(play.lie, lie_before(hole, putts, done))
    invariant play.putts == done
    invariant play.penalties == range_list(0, done).count(i => ending_of(hole, putts, i) == :sunk)
    invariant play.is_holed == (done > 0 and ending_of(hole, putts, done - 1) == :holed)
    invariant every i in 0..done - 1 { ending_of(hole, putts, i) != :holed }

    if play.is_holed { return none }
    _ = play.putt(aim)
  }

  if play.is_holed { play.strokes() } else { none }
}

pub fn MadeHole.new(name: Name, layout: Layout) -> MadeHole {
  claim result.name == name and result.layout == layout and result.par is none

  MadeHole { name, layout }
}

// A par that its putts don't bear out is left behind.
pub fn SavedHole.checked(self) -> MadeHole {
  claim result.name == @name and result.layout == @layout
  claim result.par
    == if @par is some(par) and holes_out(@layout, par.putts, par.strokes) { @par } else { none }

  is_true = @par is some(par) and strokes_to_hole(@layout, par.putts) == par.strokes
  MadeHole { name: @name, layout: @layout, par: if is_true { @par } else { none } }
}

pub fn MadeHole.saved(self) -> SavedHole { SavedHole { name: @name, layout: @layout, par: @par } }

// All that can happen to a hole. A try says which layout it was played on, since another tab may
// have changed that while the ball rolled.
pub type Change =
  | rename(Name)
  | lay_out(Layout)
  | hole_out(layout: Layout, putts: List<Aim>)
  | go_back_to(MadeHole)

pub fn MadeHole.apply(edit self, change: Change) {
  // A par never gets worse, or gives way to a tie, for as long as the layout stays.
  claim if @layout == old @layout and old @par is some(before) {
    @par is some(after) and (after == before or after.strokes < before.strokes)
  }

  claim match change {
    :rename(name) => @name == name and @layout == old @layout and @par == old @par
    :lay_out(layout) => @name == old @name
      and @layout == layout
      and @par == if layout == old @layout { old @par } else { none }
    :hole_out(layout, putts) => @name == old @name
      and @layout == old @layout
      and (@par == old @par or (layout == @layout and @par?.putts == putts))
      and every strokes in 1..=9 {
        if layout == @layout and holes_out(layout, putts, strokes) {
          @par?.strokes == min(strokes, (old @par)?.strokes else strokes)
        }
      }
    :go_back_to(earlier) => @name == earlier.name
      and @layout == earlier.layout
      and @par == if @layout == old @layout { better(old @par, earlier.par) } else { earlier.par }
  }

  match change {
    :rename(name) => @name = name
    :lay_out(layout) => if layout != @layout { self = MadeHole(@name, layout) }
    :hole_out(layout, putts) => if layout == @layout { @par = better(@par, par_for(layout, putts)) }
    :go_back_to(earlier) => {
      // Undoing a new name mustn't lose a par that's been earned since.
      par = if earlier.layout == @layout { better(@par, earlier.par) } else { earlier.par }
      self = MadeHole { ..earlier, par }
    }
  }
}

fn par_for(layout: Layout, putts: [Aim]) -> Par? {
  strokes = try strokes_to_hole(layout, putts)
  if strokes <= highest_par { Par { strokes, putts } } else { none }
}

fn better(held: Par?, challenger: Par?) -> Par? {
  (some(to_beat), some(made)) = (held, challenger)
    else return if held is none { challenger } else { held }
  if made.strokes < to_beat.strokes { challenger } else { held }
}
