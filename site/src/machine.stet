// The canvas that shows the machine, on which the player aims.
import browser
import ./camera { aim_at, picture_height, picture_width }
import ./chute
import ./coins { money }
import ./guide
import ./play
import ./scene
import ./shelf { Piece, edge }

pub view Machine() {
  var is_pressed = false
  var fingers = Set<Int>()

  // Where the chute was aimed before the first of those fingers came down.
  var earlier_aim = chute.aim

  // A finger only aims, since it can't hover to study a drop before making it.
  fn press(event: PointerEvent) {
    if @fingers.is_empty() { @earlier_aim = chute.aim }
    if event.touch { _ = @fingers.add(event.id) }
    follow(event)
    @is_pressed = play.is_aiming and event.button == 0 and not event.touch
  }

  // Letting go outside the machine calls the drop off. This hears a click and not a pointerup, so
  // that the page ignores the rest of a double click on a button that was covering the machine.
  fn release(event: PointerEvent) {
    is_inside = 0.0 <= event.x <= event.width and 0.0 <= event.y <= event.height
    if @is_pressed and is_inside { chute.drop_coin() }
    @is_pressed = false
  }

  // The browser only says that a touch is for scrolling after it has moved the chute.
  fn cancel(event: PointerEvent) {
    _ = @fingers.swap_remove(event.id)
    @is_pressed = false
    chute.restore_aim(@earlier_aim)
  }

  // The keys and the Drop button do the same jobs, so this isn't announced as a control.
  <div
    class="playfield"
    role="presentation"
    on.pointerdown={press(event)}
    on.pointermove={follow(event)}
    on.pointerup={_ = @fingers.swap_remove(event.id)}
    on.click={release(event)}
    on.pointercancel={cancel(event)}
  >
    <canvas
      id="machine"
      role="img"
      aria-label={describe(play.current.game.shelf.pieces)}
      on.mount={await keep_drawing(element)}
    ></canvas>
  </div>
  <p id="forecast" class="sr-only" role="status">
    if chute.outlook is some(seen) { {guide.caption(seen, chute.wanted, chute.sight)} }
  </p>
}

fn follow(event: PointerEvent) { chute.move_to(aim_at(event.x * picture_width / event.width)) }

fn describe(pieces: [Piece]) -> Text {
  var hanging = pieces.filter(piece => piece.disk.y + piece.disk.radius > edge)
  hanging.sort_by(piece => piece.disk.x.ordered_bits())
  amounts = hanging.map(piece => money(piece.coin.cents)).join(", ")
  "A shelf of {pieces.size} coins. Over the edge, from the left: "
    + (if hanging.is_empty() { "none." } else { "{amounts}." })
}

fn keep_drawing(canvas: HTMLCanvasElement) {
  pen = canvas.get_context("2d") else return
  var now = 0.0
  loop {
    is_calm = Window.matches_media("(prefers-reduced-motion: reduce)")
    fit(canvas, pen)
    scene.draw(pen, if is_calm { 0.0 } else { now / 400.0 })
    now = await Window.next_frame()
  }
}

// Gives the canvas as many pixels as it covers on the screen, so that it stays sharp.
fn fit(canvas: HTMLCanvasElement, pen: CanvasRenderingContext2D) {
  pixels = (F64(canvas.client_width) * window.device_pixel_ratio).to_int_clamped(300, 1800)
  scale = F64(pixels) / picture_width
  height = (picture_height * scale).to_int_clamped(1, 2000)
  if canvas.width != pixels or canvas.height != height {
    canvas.width = pixels
    canvas.height = height
  }

  pen.set_transform(scale, 0, 0, scale, 0, 0)
}
