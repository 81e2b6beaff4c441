import browser
import ./painting
import ./scene { Scene }

// A canvas that's painted again whenever its scene changes.
pub view Wheel(scene: Scene, label: Str, pixels: Int = 1120) {
  var pen: CanvasRenderingContext2D? = none
  live shown = scene

  task repaint {
    run while @pen is not none
    restart on @shown

    if @pen is some(pen) { painting.paint(pen, @shown) }
  }

  <canvas
    class="wheel"
    width={pixels}
    height={pixels}
    role="img"
    aria-label={label}
    on.mount={@pen = element.get_context("2d")}
  ></canvas>
}
