import ./hole { Hole }
import ./lanes { lane, pool }
import ./shot { Aim, Line, Strength }

fn heard(hole: Hole, line: Line, strength: Strength) -> List<Cue> {
  shot = Shot(hole, hole.tee, Aim { line, strength })
  List.filled_by(shot.path.size, tick => cue_at(shot, tick)).filter_map(cue => cue)
}

expect heard(lane(), 180, 20) == [:strike, :bounce]

expect heard(lane(patches: [pool(:cornstarch, 1.0, 5.0)]), 0, 30)
  == [:strike, :crunch, :squelch, :gulp]

expect heard(lane(patches: [pool(:blue_gel, 1.0, 5.0)]), 0, 40) == [:strike, :splash]

expect heard(lane(patches: [pool(:blue_gel, 0.5, 1.0)], cup_at: 2.0), 0, 20)
  == [:strike, :wobble, :drop]
