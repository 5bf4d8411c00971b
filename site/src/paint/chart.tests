import ../rules/materials { Material }

test "each liquid is labeled with the speed at which it sinks the ball" {
  sinking = Material.all.filter_map(it => it.bands().first_where(band => band.footing == :sinking))
  expect sinking.map(threshold_labels) == [
    ["sinks under 1.0", "1.0"],
    ["sinks under 2.0", "2.0"],
    ["sinks from 2.5", "2.5"],
    ["sinks from 4.0", "4.0"],
  ]
}
