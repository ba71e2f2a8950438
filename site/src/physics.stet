// How disks slide and shoulder one another. Nothing here knows what a disk is worth, so no slip in
// the physics can make or lose money.
//
// x runs from the left rail to the right one, and y from the wall's home toward the player.

pub const width = 440.0

// A push travels along a chain of disks in several passes within each tick. With too few, a tight
// pile is left squeezed, and springs back when the wall withdraws.
const most_passes = 40

// Disks that overlap by less than this are just touching.
const slack = 0.05

// A disk keeps this share of its speed from one tick to the next.
const glide = 0.6

// Friction holds a disk that would move less than this in a tick.
const grip = 0.02

// `dx` and `dy` are how far the disk moved in the last tick. `turn` is in radians.
pub data Disk { x: F64, y: F64, radius: F64, dx: F64 = 0.0, dy: F64 = 0.0, turn: F64 = 0.0 }

pub fn Disk.halted(self) -> Disk { Disk { ..self, dx: 0.0, dy: 0.0 } }

// Returns the disks one tick later, with the wall's face at `wall`.
pub fn slide(disks: [Disk], wall: F64) -> List<Disk> {
  claim result.size == disks.size

  // A disk that the tick leaves as it was has no speed left.
  claim every i, disk in disks {
    if result[i] == disk { disk.dx == 0.0 and disk.dy == 0.0 }
  }

  var moved = disks.map(coast)
  pairs = neighbors(moved)
  for pass in 0..most_passes {
    var is_squeezed = false
    for (a, b) in pairs {
      if separate(edit moved, a, b) { is_squeezed = true }
    }

    for edit disk in moved { disk.confine(wall) }
    if pass > 0 and not is_squeezed { break }
  }

  List.filled_by(disks.size, i => with_friction(disks[i], moved[i]))
}

fn coast(disk: Disk) -> Disk {
  Disk { ..disk, x: disk.x + disk.dx * glide, y: disk.y + disk.dy * glide }
}

// The pairs of disks that are near enough to meet within this tick.
fn neighbors(disks: [Disk]) -> List<(Size, Size)> {
  var pairs = List<(Size, Size)>()
  for b in 0..disks.size {
    for a in 0..b {
      (x, y) = (disks[b].x - disks[a].x, disks[b].y - disks[a].y)
      reach = disks[a].radius + disks[b].radius + 8.0
      if x * x + y * y < reach * reach { pairs.push((a, b)) }
    }
  }

  // The newest disks are nearest the wall, so this order carries a push furthest in a pass.
  pairs.reverse()
  pairs
}

// Moves two disks apart until they only touch. The smaller one gives way more.
// Returns false if they didn't overlap.
fn separate(edit disks: [Disk], a: Size, b: Size) -> Bool {
  (x, y) = (disks[b].x - disks[a].x, disks[b].y - disks[a].y)
  distance = (x * x + y * y).sqrt()
  reach = disks[a].radius + disks[b].radius
  overlap = reach - distance
  if overlap < slack { return false }

  // Disks with the same center have no line between them, so they part along the shelf.
  (along_x, along_y) = if distance > 0.0 { (x / distance, y / distance) } else { (0.0, -1.0) }
  share = overlap * disks[b].radius / reach
  disks[a].x -= along_x * share
  disks[a].y -= along_y * share
  disks[b].x += along_x * (overlap - share)
  disks[b].y += along_y * (overlap - share)
  true
}

fn Disk.confine(edit self, wall: F64) {
  @x = @x.clamp(@radius, width - @radius)
  @y = max(@y, wall + @radius)
}

fn with_friction(before: Disk, after: Disk) -> Disk {
  (dx, dy) = (after.x - before.x, after.y - before.y)
  if dx * dx + dy * dy < grip * grip { return before.halted() }

  // A disk that's shouldered sideways rolls a little against its neighbor.
  Disk { ..after, dx, dy, turn: before.turn + 0.4 * dx / before.radius }
}
