import ../rules/course { HoleNumber }
import ../rules/materials { Material }
import ../rules/profile { of_shot }
import ../rules/shot { Aim, Line, Shot, strongest, weakest }
import ./marks { tag_area }

test "each liquid is labeled with the speed at which it sinks the ball" {
  sinking = Material.all.filter_map(it => it.bands().first_where(band => band.footing == :sinking))
  expect sinking.map(threshold_labels) == [
    ["sinks under 1.0", "1.0"],
    ["sinks under 2.0", "2.0"],
    ["sinks from 2.5", "2.5"],
    ["sinks from 4.0", "4.0"],
  ]
}

type Width = Int where 250 <= it <= 2500
type Height = Int where 100 <= it <= 230

table broken(material: Material) -> Str {
  :turf       => "none"
  :cornstarch => "1.0"
  :custard    => "2.0"
  :blue_gel   => "2.5"
  :berry_gel  => "4.0"
}

test "any sinking has its threshold, tag and cross apart, and on the strip" (
  number: HoleNumber,
  heading: Line,
  across: Width,
  down: Height,
) {
  set_time_limit(120s)
  (hole, width, height) = (course.hole(number), F64(across), F64(down))
  for strength in weakest..=strongest by 5 {
    played = Shot(hole, hole.tee, Aim { line: heading, strength })
    if played.ending != :sunk { continue }
    plotted = of_shot(hole, played)
    axes = Axes(width, height, plotted.length)
    place = axes.point(played.last())
    (text, figure) =
      broken_threshold(axes, plotted.last_stretch(), place, width, it => 7.0 * F64(it.size))
    tag = tag_area(place, 95.0, width, figure)
    cross = area_around(place, 18.0, 18.0)
    expect text.ends_with(broken(played.last().ground.material))
    expect not figure.overlaps(tag) and not figure.overlaps(cross) and not tag.overlaps(cross)
    for area in [figure, tag] {
      expect 0.0 <= area.left
        and area.right <= width + 0.001
        and 0.0 <= area.top
        and area.bottom <= height
    }
  }
}

expect [10.0, 22.0, 30.0, 100.0].map(it => Axes(370.0, 128.0, it).meters_between_labels())
  == [2, 2, 5, 20]

expect [10.0, 22.0, 30.0, 100.0].map(it => Axes(900.0, 176.0, it).meters_between_labels())
  == [1, 2, 5, 5]
