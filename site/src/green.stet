// The green, as the player sees it from above.
import browser
import ./paint/scenery
import ./paint/surface
import ./rules/hole { Hole }

pub view Green(hole: Hole) {
  // The scenery is costly, so it's only painted again for another hole or another size.
  fn keep_scenery(canvas: HTMLCanvasElement) {
    var painted: (Text, (F64, F64, F64))? = none
    loop {
      wanted = (copy hole.name, surface.size_of(canvas))
      if painted != wanted and surface.blank(canvas) is some(blank) {
        scenery.paint(blank, hole)
        painted = wanted
      }

      _ = await Window.next_frame()
    }
  }

  <div class="green">
    <canvas
      id="scenery"
      role="img"
      aria-label="The green"
      on.mount={await keep_scenery(element)}
    ></canvas>
  </div>
}
