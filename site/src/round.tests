// A round that's played at random, against a plain model of what the player is owed and owes.
import random
import test_tabs { BrowserTab, css, wait }
import ./player { heading, lie, on_card, open_game, strike, tally, wait_out_shot }
import ./rules/course { HoleNumber }
import ./rules/shot { Aim, Shot, line_along }
import ./rules/vector { Vector }

with test_tabs

data Owed { lie: Vector, strokes: Int = 0, sunk: Int = 0, is_holed: Bool = false }

fn on_the_tee(number: HoleNumber) -> Owed { Owed { lie: course.hole(number).tee } }

// `practice` is the try that's on show, if that's at a hole which already has its score.
data Model {
  number: HoleNumber = 1,
  round: List<Owed> = List.filled_by(9, i => on_the_tee(i + 1)),
  practice: Owed? = none,
  is_rolling: Bool = false,
}

fn Model.on_show(self) -> Owed { @practice else @round[@number - 1] }

fn Model.open(edit self, number: HoleNumber) {
  @number = number
  @practice = if @round[number - 1].is_holed { on_the_tee(number) } else { none }
  @is_rolling = false
}

fn Model.putt(edit self, aim: Aim) {
  var owed = @on_show()
  shot = Shot(course.hole(@number), owed.lie, aim)
  owed.strokes += if shot.ending == :sunk { 2 } else { 1 }
  match shot.ending {
    :at_rest => owed.lie = shot.last().place
    :holed => owed.is_holed = true
    :sunk => owed.sunk += 1
  }

  if @practice is none { @round[@number - 1] = owed } else { @practice = owed }

  // A hard putt from a gel is over at once.
  @is_rolling = shot.seconds() > 0.25
}

type Step = wait | leave | reload | restart

// From the tees of holes 1 and 8, the first strength sinks, the second stops and the third drops.
fn putt(tab: BrowserTab, edit model: Model, choice: Int) {
  line = line_along(course.hole(model.number).cup - model.on_show().lie)
  aim = Aim { line, strength: [20, 8, if model.number == 1 { 39 } else { 38 }][choice] }
  strike(tab, aim.line, aim.strength)
  model.putt(aim)
  if not model.is_rolling { wait(1s) }
}

fn take_step(tab: BrowserTab, edit model: Model, step: Step) {
  match step {
    :wait => {}
    :leave => {
      model.open(if model.number == 1 { 8 } else { 1 })
      tab.click("Hole {model.number}")
    }
    :reload => {
      tab.reload()
      first_unscored = model.round.find_where(it => not it.is_holed) else panic("it's complete")
      model.open(
        if model.round[model.number - 1].is_holed { first_unscored + 1 } else { model.number }
      )
    }
    :restart => {
      tab.click("Restart hole")
      if model.practice is not none or (model.on_show().is_holed and not model.is_rolling) {
        model.open(model.number)
      } else if not model.is_rolling and model.on_show().lie != on_the_tee(model.number).lie {
        tab.click("Back to the tee")
        model.round[model.number - 1].lie = on_the_tee(model.number).lie
      }
    }
  }

  if model.is_rolling { wait_out_shot() }
  model.is_rolling = false
}

fn expect_to_show(tab: BrowserTab, model: Model) {
  (hole, owed) = (course.hole(model.number), model.on_show())
  name = course.plan(model.number).name
  expect heading(tab)
    == ["{model.number}. {name}{if model.practice is none { "" } else { " Practice" }}"]
  expect tally(tab)[1..] == ["{owed.strokes}", "{owed.sunk}"] and tab.count(css("dialog")) == 0
  expect lie(tab).ends_with(
    if owed.is_holed {
      "in the cup."
    } else {
      " {owed.lie.distance_to(hole.cup).to_fixed(1)} m from the cup."
    }
  )
}

test "every stroke of a round is counted once, whatever the player does between and during putts" {
  set_time_limit(120s)
  var dice = random.new(each(1, 2, 3, 4)), model = Model {}
  tab = open_game(width: 900, height: 620)
  for _ in 0..16 {
    if dice.below(3) > 0 and not model.on_show().is_holed { putt(tab, edit model, dice.below(3)) }
    take_step(tab, edit model, Step.all[dice.below(Step.all.size)])
    expect_to_show(tab, model)
  }

  for number in [1, 2, 8] {
    owed = model.round[number - 1]
    expect on_card(tab, number)[0] == if owed.is_holed { "{owed.strokes}" } else { "" }
  }
}
