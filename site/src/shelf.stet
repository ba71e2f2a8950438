// The shelf, with its coins, its moving wall and its edge.
import ./coins { Coin }
import ./physics { Disk, width }

// The edge is this far from the wall's home.
pub const edge = 330.0

// The wall comes this far forward, which leaves room behind the pile for the largest coin.
pub const reach = 80.0

// The chute runs from the left rail to the right one, and the controls move it a notch at a time.
pub const furthest_aim = 440
pub const notch = 5
pub type Aim = Int where 0 <= it <= furthest_aim

// The shelf moves in fixed ticks, so a drop has the same result at any frame rate.
pub const tick_ms = 1000.0 / 60.0

// A stroke is timed in ticks. The wall waits for the coin to land, goes out, and comes home.
pub const landed_tick = 14
const furthest_tick = 64
const home_tick = 86

// Once in a long while, a wedged coin never stops trembling. A brake stops it at this tick.
pub const brake_tick = 240

// A coin on the shelf. Its id lets a forecast say which coin it means.
pub data Piece { id: Int, coin: Coin, disk: Disk }

pub fn Piece.is_past_edge(self) -> Bool { @disk.y > edge }

pub fn value(pieces: [Piece]) -> Int { pieces.sum(piece => piece.coin.cents) }

// Which coin is where.
pub spec fn layout(pieces: [Piece]) -> [(Int, Coin, F64, F64)] {
  pieces.map(piece => (piece.id, piece.coin, piece.disk.x, piece.disk.y))
}

// `stroke` counts the ticks since the last drop, and is none once everything has stopped.
pub type Shelf {
  pub readonly pieces: List<Piece> = [],
  pub readonly stroke: Int? = none,
  pub readonly next_id: Int = 0,
}
  claim if @stroke is some(tick) { 0 <= tick <= brake_tick }
  // No coin whose center has passed the edge outlasts a tick.
  claim if @stroke != 0 {
    every piece in @pieces { not (piece.disk.y > edge) }
  }
  // No two coins share an id, so a forecast can't ring the wrong one.
  claim every piece in @pieces { piece.id < @next_id }
  claim every later in 0..@pieces.size {
    every earlier in 0..later { @pieces[earlier].id < @pieces[later].id }
  }
  // A still shelf has no coin that's frozen in mid-glide.
  claim if @stroke is none {
    every piece in @pieces { piece.disk.dx == 0.0 and piece.disk.dy == 0.0 }
  }

pub fn Shelf.new() -> Shelf { Shelf {} }

pub fn Shelf.cents(self) -> Int { value(@pieces) }

pub fn Shelf.is_still(self) -> Bool { @stroke is none }

// Where the wall's face is.
pub fn Shelf.wall(self) -> F64 {
  tick = @stroke else return 0.0
  if tick <= landed_tick or tick >= home_tick { return 0.0 }
  share = if tick <= furthest_tick {
    F64(tick - landed_tick) / F64(furthest_tick - landed_tick)
  } else {
    F64(home_tick - tick) / F64(home_tick - furthest_tick)
  }

  reach * share * share * (3.0 - 2.0 * share)
}

// Where a coin lands if the chute is at `aim`. The rails keep it from landing further out.
pub fn landing(coin: Coin, aim: Int) -> (F64, F64) {
  claim if coin.radius <= F64(aim) <= width - coin.radius { result.0 == F64(aim) }
  claim coin.radius <= result.0 <= width - coin.radius

  (F64(aim).clamp(coin.radius, width - coin.radius), reach / 2.0)
}

// Puts a coin on the shelf, and starts a stroke.
pub fn Shelf.place(edit self, coin: Coin, at: (F64, F64)) {
  claim @cents() == old @cents() + coin.cents
  claim @stroke == 0
  claim identical(layout(@pieces), layout(old @pieces) + [(old @next_id, coin, at.0, at.1)])

  @pieces.push(Piece { id: @next_id, coin, disk: Disk { x: at.0, y: at.1, radius: coin.radius } })
  @next_id += 1
  @stroke = 0
}

// Moves everything on by one tick, and returns the coins that fell.
pub fn Shelf.tick(edit self) -> List<Piece> {
  claim @cents() + value(result) == old @cents()

  // A coin falls only when its center has passed the edge.
  claim every piece in result { piece.disk.y > edge }

  // The shelf becomes still just when the wall is home and the physics would move no coin, or else
  // when it's braked after four seconds. Until then the count goes up, so every stroke ends.
  spec next = slid(old @pieces, old @wall())
  claim if old @stroke is some(before) {
    @is_still() == (before == 240 or (before >= home_tick and next == old @pieces))
  }

  claim if old @stroke is some(before) and not @is_still() { @stroke == before + 1 }

  // Before that, no move is thrown away, and the coins that fall are just those past the edge.
  claim if not @is_still() {
    identical(@pieces, next.filter(piece => not (piece.disk.y > edge)))
      and identical(result, next.filter(piece => piece.disk.y > edge))
  }

  // In the last tick the wall is back, and every coin stays where it is. Then nothing changes.
  claim if @is_still() { old @wall() == 0.0 and result.is_empty() }
  claim if @is_still() { identical(layout(@pieces), layout(old @pieces)) }

  claim if old @is_still() { identical(self, old self) }

  tick = @stroke else return []
  moved = slid(@pieces, @wall())
  if tick == brake_tick or (tick >= home_tick and moved == @pieces) {
    @pieces = halted(@pieces)
    @stroke = none
    return []
  }

  @pieces = moved.filter(piece => not piece.is_past_edge())
  @stroke = tick + 1
  moved.filter(piece => piece.is_past_edge())
}

// A claim can't call a method that edits, so it uses these to speak of a drop and a tick.
pub fn Shelf.after_drop(take self, coin: Coin, aim: Int) -> Shelf {
  @place(coin, landing(coin, aim))
  self
}

pub fn Shelf.after_tick(take self) -> (Shelf, List<Piece>) {
  fallen = @tick()
  (self, fallen)
}

fn slid(pieces: [Piece], wall: F64) -> List<Piece> {
  claim value(result) == value(pieces)

  // They're the same coins, each where the physics puts it.
  spec after = physics.slide(pieces.map(piece => piece.disk), wall)
  claim result.size == pieces.size
  claim every i, piece in pieces { identical(result[i], Piece { ..piece, disk: after[i] }) }

  disks = physics.slide(pieces.map(piece => piece.disk), wall)
  var moved = List<Piece>()
  for i, piece in pieces { moved.push(Piece { ..piece, disk: disks[i] }) }
  moved
}

fn halted(pieces: [Piece]) -> List<Piece> {
  claim value(result) == value(pieces)

  pieces.map(piece => Piece { ..piece, disk: piece.disk.halted() })
}

// The coins that will fall, in order, if the shelf is ticked until it's still.
pub spec fn Shelf.will_fall(self) -> [Piece] {
  decreases if @stroke is some(tick) { brake_tick + 1 - tick } else { 0 }

  if @is_still() { return [] }
  (next, fallen) = @try_tick() else return []
  fallen + next.will_fall()
}

// The shelf as it will then be.
pub spec fn Shelf.at_rest(self) -> Shelf {
  decreases if @stroke is some(tick) { brake_tick + 1 - tick } else { 0 }

  if @is_still() { return self }
  (next, _) = @try_tick() else return self
  next.at_rest()
}

// What these drops will push off a still shelf, if each is left to come to rest.
pub spec fn Shelf.takings(self, drops: [(Coin, Int)]) -> Int {
  decreases drops.size
  claim result >= 0

  (coin, aim) = drops.first() else return 0
  dropped = @try_drop(coin, aim) else return 0
  dropped.cents_to_fall() + dropped.at_rest().takings(drops[1..])
}

pub spec fn Shelf.cents_to_fall(self) -> Int { @will_fall().sum(piece => piece.coin.cents) }

// A recursive spec function can only use a call whose result is optional. To the prover, this is
// none just if the tick never returns.
fn Shelf.try_tick(self) -> (Shelf, List<Piece>)? { @after_tick() }
fn Shelf.try_drop(self, coin: Coin, aim: Int) -> Shelf? { @after_drop(coin, aim) }

// Runs the rest of the stroke at once, and returns the coins that fell.
pub fn Shelf.finish_stroke(edit self) -> List<Piece> {
  claim terminates
  claim @is_still() and @cents() + value(result) == old @cents()
  claim identical(result, (old self).will_fall()) and identical(self, (old self).at_rest())

  var fallen = List<Piece>()
  while not @is_still() {
    decreases if @stroke is some(tick) { brake_tick + 1 - tick } else { 0 }
    invariant identical(fallen + @will_fall(), (old self).will_fall())
    invariant identical(@at_rest(), (old self).at_rest())

    fallen.append(@tick())
  }

  fallen
}
