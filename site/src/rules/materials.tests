test "each threshold belongs to the band above it" {
  edges: List<(Material, Speed, Footing, Footing)> = [
    (:cornstarch, 1000, :sinking, :bogging),
    (:cornstarch, 2000, :bogging, :firm),
    (:custard, 2000, :sinking, :bogging),
    (:custard, 3000, :bogging, :firm),
    (:blue_gel, 2000, :firm, :bogging),
    (:blue_gel, 2500, :bogging, :sinking),
    (:berry_gel, 3500, :firm, :bogging),
    (:berry_gel, 4000, :bogging, :sinking),
  ]
  for (material, threshold, below, above) in edges {
    expect material.footing(threshold - 1) == below
    expect material.footing(threshold) == above
  }
}

test "turf is firm at any speed" (speed: Speed) { expect Material.turf.footing(speed) == :firm }

test "the speed that's shown has the same footing as the real one" (
  material: Material,
  speed: Speed,
) {
  shown = speed_text(speed).replace(".", "").to_int() else panic("that isn't a number")
  expect material.footing(shown * 100) == material.footing(speed)
}

expect Material.all.filter(it => it.holds_a_still_ball()) == [:turf, :blue_gel, :berry_gel]
expect speed_text(0) == "0.0" and speed_text(999) == "0.9" and speed_text(2500) == "2.5"
