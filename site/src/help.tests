import test_tabs
import ./helpers { full_stock, open_game, stock, text_of }

with test_tabs

test "no key drops a coin while the instructions are open" {
  tab = open_game()
  tab.click("How to play")
  tab.press("down")
  tab.click("Got it")
  expect stock(tab) == full_stock
  tab.press("down")
  expect stock(tab) != full_stock
}

test "the instructions explain the bonus, both kinds of help and their keys" {
  tab = open_game()
  tab.click("How to play")
  expect text_of(tab, ".help p b") == "Peek, Par, bonus, Again, Show me"
  tab.click("Keys")
  expect text_of(tab, ".help dt").contains("Peek, Again, Show me")
}
