// The thresholds of every material. They come from the bands that are proved to match the ground,
// and a needle shows the speed that the strip's cursor is at.
import ./paint/colors
import ./rules/materials { Band, Material, speed_text, top_speed }
import ./rules/shot { too_fast_for_cup }
import ./strip

fn percent(speed: Int) -> F64 { 100.0 * F64(speed) / F64(top_speed + 1) }

fn in_words(band: Band) -> Text {
  limit = if band.from == 0 {
    "under {speed_text(band.below)}"
  } else {
    "from {speed_text(band.from)}"
  }

  match band.footing {
    :firm => "firm {limit}"
    :bogging => "bogs down"
    :sinking => "sinks {limit}"
  }
}

pub view Legend() {
  <section class="panel legend" aria-labelledby="legend-title">
    <h2 id="legend-title">"Safe speeds " <small>"in m/s, on every hole"</small></h2>
    <ul>
      for material in Material.all {
        if material != :turf { <Thresholds material={material}/> }
      }
    </ul>
    <p>"Turf is always firm. The cup takes a ball that's under {speed_text(too_fast_for_cup)}."</p>
  </section>
}

view Thresholds(material: Material) {
  <li class.underfoot={strip.cursor?.ground.material == material}>
    <span class="swatch" style.background-color={colors.body(material)}></span>
    <strong>{material.label}</strong>
    <div class="gauge" aria-hidden="true">
      for band in material.bands() key band.from {
        <span
          class="band-{band.footing.name}"
          style.width="{percent(band.below - band.from)}%"
        ></span>
      }
      if strip.cursor is some(ball) { <i style.left="{percent(ball.speed)}%"></i> }
    </div>
    <small>{material.bands().map(in_words).join(" · ")}</small>
  </li>
}
