// The page is compared with a model of "What the browser keeps" in README.md, in which nothing is
// saved or replayed: each shift has a game, which stays as it is until the player does something.
import random
import test_tabs { BrowserTab, css, role, wait }
import ./coins { Coin, money, worth }
import ./helpers { open_game, stock, text_of, throw_away }
import ./shift { Move, Shift, ShiftNumber }

with test_tabs

// `shown` is the game in this tab, which another tab on the same shift may since have replaced.
data Player { tab: BrowserTab, shown: Shift, can_go_back: Bool = false }

data Model { games: Map<Int, Shift> = Map(), latest: ShiftNumber = 1 }

fn expect_shown(player: Player) {
  (tab, game) = (player.tab, player.shown.game)
  counts = Coin.all.map(kind => "×{game.books.stock.count(other => other == kind)}")
  fallen = game.receipt()?.paid else worth(game.books.change)
  expect text_of(tab, "#shift") == "Shift {player.shown.number}"
  expect stock(tab) == counts.join(" ")
  expect text_of(tab, ".peek") == "Peek ×{player.shown.peeks_left()}"
  expect text_of(tab, ".again") == "Again ×{player.shown.chances_left()}"
  expect text_of(tab, "#order dd").starts_with("{money(game.owed)}, {money(fallen)},")
  expect text_of(tab, "#reserve") == money(game.books.reserve)
  expect text_of(tab, ".counter hgroup p").starts_with("{game.customer() + 1} of 8")
  expect (tab.count(css(".summary")) == 1) == (game.phase is :over(_))
}

fn Model.arrive(self, edit player: Player, number: ShiftNumber) {
  player.shown = copy @games.get(number) else Shift(number)
  expect_shown(player)
}

fn Model.arrive_by_address(self, edit player: Player) {
  (_, named) = player.tab.address().cut('=')
  @arrive(edit player, ShiftNumber.of(named?.to_int() else 0) else @latest)
}

fn Model.follow_link(self, edit player: Player, address: Str) {
  player.can_go_back = address != player.tab.address()
  player.tab.visit(address)
  @arrive_by_address(edit player)
}

fn Model.go_back(self, edit player: Player) {
  player.can_go_back = false
  player.tab.back()
  @arrive_by_address(edit player)
}

fn Model.press(edit self, edit player: Player, button: Str, number: ShiftNumber) {
  // By its name alone, an arrow can't be told from its tooltip.
  player.tab.click(role(:button, button))
  @latest = number
  @arrive(edit player, number)
}

table key_for(move: Move) -> Str {
  :drop_coin(_, _) => "down"
  :peek            => "p"
  :second_chance   => "a"
  :show_me         => "s"
}

// Waits for the push and the verdict, and first for the attendant if they may be at work.
fn let_finish(player: Player) {
  wait(if player.shown.moves.last() == :show_me { 11s } else { 4500ms })
}

// It doesn't wait afterward, so the next step may leave a drop in mid-push.
fn Model.make(edit self, edit player: Player, move: Move) {
  let_finish(player)
  if not player.shown.play(move) { return }
  if move is :drop_coin(kind, at) { helpers.aim(player.tab, kind, at) }
  player.tab.press(key_for(move))
  player.shown.skip_ahead()
  @games[player.shown.number] = copy player.shown
  @latest = player.shown.number
}

fn Model.start_afresh(edit self, edit player: Player, ended_button: Str) {
  let_finish(player)
  (number, moves) = (player.shown.number, copy player.shown.moves)
  is_over = player.shown.game.phase is :over(_)
  button = if is_over { ended_button } else { "Start over" }
  is_asked = if is_over { player.shown.chances_left() > 0 } else { not moves.is_empty() }
  if is_asked {
    throw_away(player.tab, button: button)
  } else {
    player.tab.click(role(:button, button))
  }

  if @games.get(number)?.moves == moves { @games[number] = Shift(number) }
  @latest = number
  player.shown = Shift(number)
  expect_shown(player)
}

fn Model.take_step(edit self, edit player: Player, edit rng: random.Rng) {
  number = player.shown.number
  largest = player.shown.game.books.stock.last() else panic("no run is 24 drops long")
  match rng.below(18) {
    0..=3 => @make(edit player, :drop_coin(largest, 5 * rng.between(30, 58)))
    4 => @make(edit player, :peek)
    5 => @start_afresh(edit player, if rng.below(2) == 0 { "Start over" } else { "Try it again" })
    6 => @follow_link(edit player, "/?shift={rng.between(1, 3)}")
    7 => @follow_link(edit player, "/")
    8 | 9 if player.can_go_back => @go_back(edit player)
    8..=11 if number > 1 => @press(edit player, "Previous shift", number - 1)
    14 | 15 => @make(edit player, :second_chance)
    16 | 17 => @make(edit player, :show_me)
    else => if player.tab.count(css(".summary")) == 1 {
      @press(edit player, "On to shift {number + 1}", number + 1)
    } else {
      @press(edit player, "Next shift", number + 1)
    }
  }
}

test "whatever two tabs do, each shift is found as it was left" {
  set_time_limit(5m)
  var rng = random.new(each(1, 2, 3)), model = Model {}
  var players = List.filled_by(2, _ => Player { tab: open_game(), shown: Shift(1) })
  for _ in 0..13 {
    edit player = players[rng.below(2)]
    for _ in 0..3 { model.take_step(edit player, edit rng) }
  }

  for number, _ in model.games { model.follow_link(edit players[0], "/?shift={number}") }
}
