// How fallen coins tumble into the change tray and line up there. This is only for show: the books
// count a coin as soon as it has passed the edge.
import ./camera { Spot, picture_width, project }
import ./coins { Coin }
import ./shelf { Piece }

const fall_ticks = 20
const room = 530.0
const floor_y = 563.0
const resting_scale = 0.88

// `age` is in ticks since the coin left the shelf.
pub data Fallen { coin: Coin, at: Spot, turn: F64 = 0.0, age: Int = 0 }

pub data Tray { fallen: List<Fallen> = [] }

// A tray in which these coins have already come to rest.
pub fn Tray.holding(change: [Coin]) -> Tray {
  places = slots(change)
  Tray {
    fallen: List.filled_by(change.size, i => Fallen {
      coin: change[i],
      at: places[i],
      age: fall_ticks,
    }),
  }
}

pub fn Tray.add(edit self, piece: Piece) {
  at = project(piece.disk.x, piece.disk.y)
  @fallen.push(Fallen { coin: piece.coin, at, turn: piece.disk.turn })
}

// Moves the coins on by one tick, and returns those that have just landed.
pub fn Tray.tick(edit self) -> List<Coin> {
  for i, slot in slots(@fallen.map(it => it.coin)) { @fallen[i].move_toward(slot) }
  @fallen.filter(it => it.age == fall_ticks).map(it => it.coin)
}

fn Fallen.move_toward(edit self, slot: Spot) {
  @age += 1
  @turn *= 0.9
  if @age > fall_ticks {
    @at = @at.toward(slot, 0.16)
    return
  }

  // It gathers speed, so as to reach the floor on its last tick, and turns over once on the way.
  @at.y += (slot.y - @at.y) * F64(2 * @age - 1) / F64(fall_ticks.pow(2) - (@age - 1).pow(2))
  @at.squash = max(0.1, 0.9 * (3.14 * F64(@age) / F64(fall_ticks)).cos().abs())
}

// The coins lie in a row in the middle of the tray, and overlap if there are too many to fit.
fn slots(change: [Coin]) -> List<Spot> {
  widths = change.map(coin => 2.0 * coin.radius * resting_scale + 4.0)
  squeeze = min(1.0, room / max(widths.sum(), 1.0))
  var left = (picture_width - widths.sum() * squeeze) / 2.0, places = List<Spot>()
  for width in widths {
    places.push(Spot {
      x: left + width * squeeze / 2.0,
      y: floor_y,
      scale: resting_scale,
      squash: 0.9,
    })

    left += width * squeeze
  }

  places
}
