import browser
import ./painting
import ./scene { Scene }

// A canvas that's painted again whenever its scene or its size changes, or the browser wipes it.
pub view Wheel(scene: Scene, label: Str) {
  var pen: CanvasRenderingContext2D? = none
  var pixels = 0
  var wipes = 0
  live shown = scene

  fn measure(canvas: HTMLCanvasElement) {
    @pixels = (F64(canvas.client_width) * window.device_pixel_ratio).to_int_clamped(1, 2400)
  }

  fn attach(canvas: HTMLCanvasElement) {
    @pen = canvas.get_context("2d")
    measure(canvas)
    ResizeObserver(_ => measure(canvas)).observe(canvas)

    // A canvas comes back blank when the browser has restarted its graphics.
    canvas.on_contextrestored(_ => @wipes += 1)

    // Another screen may have finer pixels, though the canvas keeps its size.
    loop {
      _ = await window.match_media("(resolution: {window.device_pixel_ratio}dppx)").next_change()
      measure(canvas)
    }
  }

  task repaint {
    restart on @shown, @pixels, @wipes

    if @pen is some(pen) {
      if pen.canvas.width != @pixels or pen.canvas.height != @pixels {
        pen.canvas.width = @pixels
        pen.canvas.height = @pixels
      }

      painting.paint(pen, @shown)
    }
  }

  <canvas class="wheel" role="img" aria-label={label} on.mount={await attach(element)}></canvas>
}
