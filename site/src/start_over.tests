// "Start over" and "Try it again": when they ask, and which game they throw away.
import random
import test_tabs { BrowserTab, css, role, wait }
import ./helpers {
  aim, break_reserve, canvas, drop_at, expect_first_shift, expect_fresh, full_stock, old_save_of,
  open_game, order, play_two_shifts, question, resume_after, save_of, serve, stock, text_of,
  throw_away,
}
import ./sample_games { two_halves }
import ./shift { Move }

with test_tabs

fn expect_broken_reserve(tab: BrowserTab) {
  expect tab.count(question) == 0 and text_of(tab, ".summary h2") == "Your reserve is gone"
  expect order(tab) == "Owed 25¢, Fallen 92¢, Over 67¢" and stock(tab) == "×7 ×6 ×6 ×3 ×0"
  expect tab.is_enabled("Again ×3")
}

test "starting over asks first, and leaves nothing of the customer who was going" {
  tab = open_game()
  drop_at(tab, :nickel, 40)
  tab.click("Start over")
  tab.click("Keep playing")
  expect text_of(tab, "#reserve") == "45¢"
  throw_away(tab)
  wait(3s)
  expect stock(tab) == full_stock and order(tab) == "Owed 25¢, Fallen 0¢, To go 25¢"
  expect text_of(tab, "#reserve") == "35¢" and tab.color_at(canvas, 300.0, 549.0).r < 60
}

test "a shift that was given up doesn't come back after a reload" {
  tab = open_game()
  drop_at(tab, :nickel, 220)
  throw_away(tab)
  tab.reload()
  expect stock(tab) == full_stock
}

test "starting over throws away that shift's game, and no other" {
  tab = open_game()
  play_two_shifts(tab)
  throw_away(tab)
  for _ in 0..2 {
    expect text_of(tab, "#shift") == "Shift 2" and stock(tab) == full_stock
    expect order(tab) == "Owed 11¢, Fallen 0¢, To go 11¢"
    tab.reload()
  }

  tab.click("Previous shift")
  expect_first_shift(tab)
}

test "an ended game is kept, with its summary, until it's tried again" {
  tab = open_game()
  break_reserve(tab)
  tab.click("On to shift 2")
  tab.click("Previous shift")
  expect text_of(tab, ".summary h2") == "Your reserve is gone"
  throw_away(tab, button: "Try it again")
  expect stock(tab) == full_stock and text_of(tab, "#reserve") == "35¢"
}

test "starting over sends the attendant away" {
  tab = open_game()
  tab.click("Show me")
  throw_away(tab)
  wait(3s)
  expect stock(tab) == full_stock
  drop_at(tab, :nickel, 40)
  expect text_of(tab, "#speech") == "Exact change in par! You get a 5¢ tip and a 5¢ bonus."
}

test "pressing Space twice on a summary that offers a second chance keeps the game" {
  set_time_limit(2m)
  tab = open_game()
  break_reserve(tab)
  tab.press("space")
  expect tab.is_focused("Keep playing")
  tab.press("space")
  expect_broken_reserve(tab)
  tab.reload()
  expect_broken_reserve(tab)

  tab.click("Second chance")
  expect stock(tab) == full_stock and text_of(tab, "#reserve") == "35¢"
  expect text_of(tab, ".again") == "Again ×2"
}

test "clicking on while the summary appears under the pointer keeps the game" {
  set_time_limit(2m)
  tab = open_game()
  aim(tab, :half, 220)
  tab.point_at(canvas, 300.0, 254.0 - tab.bounding_box(canvas).y)
  for _ in 0..8 {
    tab.pointer_down()
    tab.pointer_up()
    wait(1s)
  }

  expect tab.count(question) == 1
  tab.reload()
  expect_broken_reserve(tab)
}

test "both buttons ask while a second chance is on offer, and declining changes nothing" {
  set_time_limit(2m)
  tab = open_game()
  break_reserve(tab)
  for button in ["Try it again", "Start over"] {
    tab.click(button)
    expect text_of(tab, "dialog[open] h2") == "Give up shift 1?" and tab.is_focused("Keep playing")
    tab.click("Keep playing")
    expect_broken_reserve(tab)
    tab.click(button)
    tab.press("escape")
    expect_broken_reserve(tab)
  }

  throw_away(tab, button: each("Start over", "Try it again"))
  expect_fresh(tab, "$7.47")
  tab.reload()
  expect_fresh(tab, "$7.47")
}

test "an ended game with no second chance on offer starts afresh unasked" {
  set_time_limit(3m)
  tab = open_game()
  for _ in 0..3 {
    break_reserve(tab)
    tab.click("Second chance")
  }

  break_reserve(tab)
  expect tab.is_visible("3 second chances used.")
  expect text_of(tab, ".summary button") == "Try it again, On to shift 2"
  tab.click(each("Try it again", "Start over"))
  expect_fresh(tab, "$7.47")
}

test "a question that was left unanswered is gone after Back, and both games are kept" {
  set_time_limit(2m)
  tab = open_game()
  serve(tab, :nickel, 40)
  tab.visit("/")
  tab.click("Start over")
  expect tab.count(question) == 1
  tab.visit("/?shift=2")
  serve(tab, :half, 360)
  tab.back()
  expect tab.count(question) == 0

  tab.visit("/?shift=2")
  expect order(tab).starts_with("Owed 16¢") and text_of(tab, "#reserve") == "5¢"
  tab.visit("/?shift=1")
  expect order(tab).starts_with("Owed 7¢") and text_of(tab, "#reserve") == "45¢"
}

// While the page is away, the game that it comes back to is replaced: by one of the same shift, or
// by one of another shift that has become the latest.
test "no question outlasts leaving the page, and the next one is about the game that's shown" {
  set_time_limit(2m)
  (button, leaves_by_back) = each(("Start over", true), ("Try it again", false))
  number = each(1, 2)
  tab = open_game("/?shift=3")
  tab.store(:local, "progress/1", save_of(1, two_halves))
  tab.visit("/")
  tab.click(button)
  expect tab.count(question) == 1
  if leaves_by_back { tab.back() } else { tab.visit("/?shift=3") }

  tab.store(:local, "progress/{number}", save_of(number, [:peek]))
  tab.store(:local, "latest", "{number}")
  if leaves_by_back { tab.forward() } else { tab.back() }
  expect tab.count(question) == 0 and text_of(tab, "#shift") == "Shift {number}"
  expect tab.stored(:local, "progress/{number}") == save_of(number, [:peek])

  tab.click("Start over")
  expect text_of(tab, "dialog[open] h2") == "Give up shift {number}?"
  tab.click("Give it up")
  expect tab.stored(:local, "progress/{number}") == save_of(number, [])
  expect number == 1 or tab.stored(:local, "progress/1") == save_of(1, two_halves)
}

test "a save with a drop after its ending opens without that drop, and stays thrown away" {
  tab = open_game()
  resume_after(tab, 1, two_halves + [:drop_coin(:penny, 220)])
  expect_broken_reserve(tab)
  throw_away(tab)
  tab.reload()
  expect_fresh(tab, "$7.47")
}

// These pay no heed to the rules, so most lists have some that are refused.
fn any_moves(edit rng: random.Rng) -> List<Move> {
  var moves: List<Move> = [:drop_coin(:half, 5 * rng.between(30, 58))]
  for _ in 0..rng.between(1, 5) {
    moves.push(match rng.below(4) {
      0 => :peek
      1 => :second_chance
      2 => :show_me
      else => :drop_coin(:half, 5 * rng.between(30, 58))
    })
  }

  moves
}

// Stores moves in one of the three ways that the page has saved them, and opens them.
fn open_any_save(tab: BrowserTab, number: Int, edit rng: random.Rng) {
  moves = any_moves(edit rng)
  pre_bonus_moves = rng.between(0, moves.size)
  match number % 3 {
    0 => tab.store(:local, "progress", old_save_of(number, moves))
    1 => tab.store(:local, "progress/{number}", old_save_of(number, moves))
    else => tab.store(
      :local,
      "progress/{number}",
      save_of(number, moves, pre_bonus_moves: pre_bonus_moves),
    )
  }

  tab.visit("/?shift={number}")
}

fn nearest_button(tab: BrowserTab) -> Str {
  if tab.count(css(".summary")) == 1 { "Try it again" } else { "Start over" }
}

// No game that has begun looks like this, since its first drop can only be taken back at a price.
fn expect_unplayed(tab: BrowserTab) {
  expect stock(tab) == full_stock and text_of(tab, ".again") == "Again ×3"
}

type Room = enough | full | full_before_a_move

// In the last case, this tab's game has a move that isn't in storage.
fn limit_storage(tab: BrowserTab, room: Room) {
  tab.set_storage_full(room != :enough)
  if room == :full_before_a_move {
    tab.press(if tab.is_enabled("Drop") { "down" } else { "a" })
    expect tab.is_visible("Your changes couldn't be saved on this device.")
  }
}

test "any save that opens can be thrown away for good, unless another tab has replaced it" {
  set_time_limit(3m)
  room = each(Room.enough, Room.full, Room.full_before_a_move)
  var rng = random.new(Int(room) + 1)
  tab = open_game()
  for number in 2..=7 {
    open_any_save(tab, number, edit rng)
    limit_storage(tab, room)
    throw_away(tab, button: nearest_button(tab))
    tab.click(role(:button, "Next shift"))
    tab.click(role(:button, "Previous shift"))
    expect_unplayed(tab)
    tab.reload()
    expect_unplayed(tab)
    tab.set_storage_full(false)
  }

  for number in 8..=10 {
    open_any_save(tab, number, edit rng)
    limit_storage(tab, room)
    tab.set_storage_full(false)
    other_game = save_of(number, [Move.peek] + any_moves(edit rng))
    tab.store(:local, "progress/{number}", other_game)
    throw_away(tab, button: nearest_button(tab))
    expect tab.stored(:local, "progress/{number}") == other_game
  }
}

test "a game that's thrown away while storage is full doesn't come back after a reload" {
  tab = open_game()
  tab.click("Drop")
  tab.set_storage_full(true)
  throw_away(tab)
  tab.reload()
  expect_unplayed(tab)
}

test "giving up a game that couldn't be saved spares the one that another tab has saved since" {
  tab = open_game()
  tab.set_storage_full(true)
  tab.click("Drop")
  tab.set_storage_full(false)
  other_game = save_of(1, [:drop_coin(:nickel, 40)])
  tab.store(:local, "progress/1", other_game)
  throw_away(tab)
  expect tab.stored(:local, "progress/1") == other_game
}
