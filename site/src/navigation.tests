// Going from shift to shift, by an arrow, an address or Back, and what is found there.
import test_tabs { wait }
import ./helpers {
  canvas, drop_at, expect_first_shift, expect_second_shift, full_stock, open_game, order,
  play_two_shifts, stock, text_of,
}

with test_tabs

test "the arrows go between shifts, and the address follows" {
  tab = open_game()
  expect tab.is_disabled("Previous shift")
  tab.click("Next shift")
  expect text_of(tab, "#shift") == "Shift 2" and tab.address() == "/?shift=2"
  tab.click("Previous shift")
  expect text_of(tab, "#shift") == "Shift 1"
}

test "an address names a shift, and one that makes no sense is ignored" {
  tab = open_game("/?shift=2")
  expect text_of(tab, "#shift") == "Shift 2" and order(tab) == "Owed 11¢, Fallen 0¢, To go 11¢"
  for nonsense in ["0", "10000", "two"] {
    tab.visit("/?shift={nonsense}")
    expect text_of(tab, "#shift") == "Shift 1"
  }
}

test "a link to another shift starts it afresh, and it's not the latest until a move is made" {
  tab = open_game()
  drop_at(tab, :nickel, 220)
  tab.visit("/?shift=2")
  expect text_of(tab, "#shift") == "Shift 2" and stock(tab) == full_stock
  tab.visit("/")
  expect text_of(tab, "#shift") == "Shift 1" and stock(tab) == "×7 ×5 ×6 ×3 ×2"

  tab.visit("/?shift=2")
  tab.click("Drop")
  tab.visit("/")
  expect text_of(tab, "#shift") == "Shift 2" and stock(tab) == "×7 ×5 ×6 ×3 ×2"
}

test "a shift that was only looked at is still the one that opens next time" {
  tab = open_game()
  for _ in 0..2 { tab.click("Next shift") }
  tab.visit("/")
  expect text_of(tab, "#shift") == "Shift 3"
}

test "the arrow back from a friend's link finds the shift as it was left" {
  tab = open_game()
  drop_at(tab, :nickel, 220)
  tab.visit("/?shift=2")
  tab.click("Previous shift")
  expect stock(tab) == "×7 ×5 ×6 ×3 ×2" and order(tab) == "Owed 25¢, Fallen 1¢, To go 24¢"
  wait(500ms)
  expect tab.color_at(canvas, 310.0, 563.0).r > 200
}

test "a move in a friend's shift leaves mine as it was, and the arrow back doesn't ask" {
  tab = open_game()
  play_two_shifts(tab)
  tab.visit("/?shift=1")
  expect_first_shift(tab)
  tab.click("Next shift")
  expect_second_shift(tab)
}

test "a drop that's left in mid-push still counts" {
  tab = open_game()
  tab.click("Drop")
  tab.click("Next shift")
  wait(3s)
  expect stock(tab) == full_stock and order(tab) == "Owed 11¢, Fallen 0¢, To go 11¢"
  tab.click("Previous shift")
  expect_first_shift(tab)
}

// The browser may bring the earlier page back just as it was, without loading it again.
test "the browser's Back button finds the moves that were made since" {
  tab = open_game("/?shift=1")
  tab.visit("/?shift=2")
  tab.click("Previous shift")
  tab.click("Drop")
  tab.back()
  expect_first_shift(tab)
}
