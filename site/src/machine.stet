// The canvas that shows the machine.
import browser
import ./camera { picture_height, picture_width }
import ./scene
import ./shift { Shift }

pub view Machine() {
  <canvas
    id="machine"
    role="img"
    aria-label="The coin pusher"
    on.mount={await keep_drawing(element)}
  ></canvas>
}

fn keep_drawing(canvas: HTMLCanvasElement) {
  pen = canvas.get_context("2d") else return
  first = Shift(1)
  loop {
    fit(canvas, pen)
    scene.draw(pen, first.game.shelf)
    _ = await Window.next_frame()
  }
}

// Gives the canvas as many pixels as it covers on the screen, so that it stays sharp.
fn fit(canvas: HTMLCanvasElement, pen: CanvasRenderingContext2D) {
  pixels = (F64(canvas.client_width) * window.device_pixel_ratio).to_int_clamped(300, 1800)
  scale = F64(pixels) / picture_width
  height = (picture_height * scale).to_int_clamped(1, 2000)
  if canvas.width != pixels or canvas.height != height {
    canvas.width = pixels
    canvas.height = height
  }

  pen.set_transform(scale, 0, 0, scale, 0, 0)
}
