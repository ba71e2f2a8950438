// Draws the machine itself: its sign, shelf, wall, chute and change tray.
import browser
import ./camera { picture_height, picture_width, project }
import ./paint { box, fill, letter, outline, oval, path, shade }
import ./physics { width }
import ./shelf { edge }

const brass: [Str; 3] = ["#ffe7a3", "#d9a441", "#8d5f1a"]

// The shelf runs back this far, to where the wall slides out from under the back board.
const back = -18.0

// The height in the picture of the coin that waits in the chute.
pub const chute_y = 92.0

// `glow` moves the bright bulbs along the sign.
pub fn draw_case(pen: CanvasRenderingContext2D, glow: F64) {
  box(pen, 0.0, 0.0, picture_width, picture_height, 0.0)
  shade(pen, 0.0, picture_height, ["#7d1f2c", "#5a1520", "#3a0d16"])
  box(pen, 66.0, 52.0, 468.0, 110.0, 10.0)
  shade(pen, 52.0, 150.0, ["#170709", "#33101a"])
  box(pen, 66.0, 62.0, 468.0, 6.0, 3.0)
  shade(pen, 62.0, 68.0, brass)

  box(pen, 165.0, 10.0, 270.0, 32.0, 16.0)
  shade(pen, 10.0, 56.0, brass)
  letter(pen, "EXACT CHANGE ONLY", 300.0, 26.0, 18.0, "#4a1019")
  for i in 0..6 {
    brightness = 0.6 + 0.4 * (glow - F64(i)).sin()
    draw_bulb(pen, 28.0 + 23.0 * F64(i), brightness)
    draw_bulb(pen, 572.0 - 23.0 * F64(i), brightness)
  }
}

fn draw_bulb(pen: CanvasRenderingContext2D, x: F64, brightness: F64) {
  oval(pen, x, 26.0, 10.0)
  fill(pen, "rgb(255 190 90 / {brightness * 0.25})")
  oval(pen, x, 26.0, 5.0)
  fill(pen, "rgb(255 238 180 / {brightness})")
}

pub fn draw_shelf(pen: CanvasRenderingContext2D) {
  lip = project(0.0, edge)
  span = picture_width - 2.0 * lip.x
  box(pen, lip.x, lip.y, span, 90.0, 0.0)
  shade(pen, lip.y, lip.y + 90.0, ["#050203", "#22090e"])
  box(pen, lip.x, lip.y, span, 9.0, 0.0)
  fill(pen, "#6b4713")

  strip(pen, back, edge, 0.0)
  shade(pen, project(0.0, back).y, lip.y, ["#0a2f30", "#11504c", "#176a60"])
  path(pen, [(lip.x, lip.y), (lip.x + span, lip.y)])
  outline(pen, "#ffe7a3", 2.5)
  draw_rail(pen, 0.0, -16.0)
  draw_rail(pen, width, 16.0)
}

// Traces the whole width of the shelf between two depths, `lift` above the felt.
fn strip(pen: CanvasRenderingContext2D, from: F64, to: F64, lift: F64) {
  corners = [project(0.0, from), project(width, from), project(width, to), project(0.0, to)]
  path(pen, corners.map(corner => (corner.x, corner.y - lift)))
}

fn draw_rail(pen: CanvasRenderingContext2D, x: F64, outward: F64) {
  (far, near) = (project(x, back), project(x, edge))
  inner = [(far.x, far.y - 14.0), (far.x, far.y), (near.x, near.y), (near.x, 545.0)]
  path(pen, inner + inner.reversed().map(point => (point.0 + outward, point.1)))
  shade(pen, far.y, 545.0, ["#8d5f1a", "#d9a441", "#ffe7a3", "#d9a441", "#6b4713"])
}

pub fn draw_wall(pen: CanvasRenderingContext2D, wall: F64) {
  face = project(0.0, wall)
  strip(pen, back, wall, 14.0)
  shade(pen, project(0.0, back).y - 14.0, face.y - 14.0, ["#39434a", "#93a1a8", "#dde6e8"])
  box(pen, face.x, face.y - 14.0, picture_width - 2.0 * face.x, 16.0, 0.0)
  shade(pen, face.y - 14.0, face.y, ["#e2523f", "#992a22"])
  for rivet in 0..11 {
    oval(pen, project(20.0 + 40.0 * F64(rivet), wall).x, face.y - 6.5, 2.0)
    fill(pen, "#ffe7a3")
  }
}

// The chute's jaws open to hold a coin of this radius.
pub fn draw_chute(pen: CanvasRenderingContext2D, x: F64, radius: F64) {
  box(pen, x - radius - 7.0, 54.0, 2.0 * radius + 14.0, 72.0, 9.0)
  shade(pen, 54.0, 126.0, brass)
  box(pen, x - radius - 2.0, 61.0, 2.0 * radius + 4.0, 66.0, 5.0)
  fill(pen, "#12060a")
}

pub fn draw_tray(pen: CanvasRenderingContext2D, is_empty: Bool) {
  box(pen, 18.0, 522.0, 564.0, 88.0, 22.0)
  shade(pen, 522.0, 610.0, brass)
  box(pen, 26.0, 528.0, 548.0, 74.0, 17.0)
  shade(pen, 528.0, 602.0, ["#140b06", "#3d2811"])
  if is_empty { letter(pen, "C H A N G E", 300.0, 567.0, 20.0, "#ffe7a330") }
}
