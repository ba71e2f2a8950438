import test_tabs { BrowserTab, becomes_true, css, wait }
import ./helpers {
  audit, canvas, drop_at, full_stock, open_game, order, par_line, resume_after, save_of, serve,
  stock, text_of,
}

with test_tabs

// Waits for the attendant to finish, and for the next customer.
fn show_me(tab: BrowserTab) {
  served = tab.count(css("#queue b"))
  tab.click("Show me")
  expect becomes_true(12s, () => tab.count(css("#queue b")) > served)
  wait(2500ms)
}

fn coins_left(tab: BrowserTab) -> Int {
  tab.texts(css(".stock small")).sum(count => count.replace("×", "").to_int() else panic("{count}"))
}

// Whether the chute's brass top is over this aim.
fn is_chute_at(tab: BrowserTab, at: Int) -> Bool {
  tab.color_at(canvas, 300.0 + F64(at - 220) / 0.98, 57.0).r > 200
}

test "the attendant holds a coin at its aim, as on a peek, and then pays for no star or tip" {
  tab = open_game()
  tab.set_frame_rate(10)
  tab.click("Show me")
  wait(900ms)
  expect stock(tab) == full_stock and is_chute_at(tab, 35) and not is_chute_at(tab, 220)
  expect text_of(tab, "#speech") == "Watch the attendant drop a quarter."
  expect text_of(tab, "#forecast") == "Exactly 25¢ will fall"

  // These are the quarter in the chute, and the green ring round the one that will fall.
  gold = tab.color_at(canvas, 111.0, 76.0)
  expect gold.r > 200 and gold.g > 160 and gold.b < 130
  expect tab.color_at(canvas, 88.0, 476.0).g == 255

  wait(200ms)
  expect stock(tab) == "×7 ×6 ×6 ×2 ×2"
  wait(1s)
  expect is_chute_at(tab, 35) and text_of(tab, "#queue b") == ""
  wait(1s)
  expect order(tab) == "Owed 25¢, Fallen 25¢, To go 0¢"
  expect text_of(tab, "#speech") == "Exact change with help, so no star and no tip."
  expect text_of(tab, "#queue b") == "25¢ with help" and tab.count(css("#queue .exact")) == 0
  expect audit(tab) == "$4.00, $2.47, 0¢, 25¢, 40¢, 35¢, $7.47"

  wait(2s)
  expect text_of(tab, ".counter hgroup") == "Pip 2 of 8 · Par 1 · 0 drops"
    and tab.is_enabled("Peek, 3 left")
  expect order(tab) == "Owed 61¢, Fallen 0¢, To go 61¢"
  tab.press("s")
  wait(500ms)
  expect is_chute_at(tab, 20) and text_of(tab, "#forecast") == "Exactly 61¢ will fall"
  wait(3s)
  expect text_of(tab, "#queue b") == "25¢ with help, 61¢ with help"
  expect stock(tab) == "×7 ×5 ×6 ×2 ×2"
}

test "until the order is settled my controls do nothing, and a peek that was showing has ended" {
  set_time_limit(2m)
  tab = open_game()
  resume_after(tab, 1, [:drop_coin(:nickel, 40), :peek])
  tab.key_down("s")

  // This covers both of the attendant's waits, and both pushes.
  for _ in 0..6 {
    for key in ["left", "down", "p", "a"] { tab.press(key) }
    tab.point_at(canvas, 480.0, 300.0)
    tab.pointer_down()
    tab.pointer_up()
    expect ["Again ×3", "Show me", "Peek, 2 left", "Drop"].all(button => tab.is_disabled(button))
    wait(800ms)
  }

  wait(4s)
  tab.key_repeat("s")
  expect text_of(tab, "#queue b") == "25¢ in par, 7¢ with help" and tab.is_enabled("Peek, 2 left")
  tab.press("down")
  expect tab.stored(:local, "progress/1")
    == save_of(1, [:drop_coin(:nickel, 40), :peek, :show_me, :drop_coin(:nickel, 220)])
}

test "a customer stays helped after a second chance, and leaving partway counts all the work" {
  set_time_limit(2m)
  tab = open_game()
  show_me(tab)
  tab.click("Again ×3")
  serve(tab, :nickel, 40)
  expect text_of(tab, "#queue b") == "25¢ with help" and text_of(tab, "#reserve") == "35¢"
  expect text_of(tab, ".counter hgroup") == "Pip 2 of 8 · Par 2 · 0 drops"
  expect order(tab) == "Owed 7¢, Fallen 0¢, To go 7¢"

  tab.click("Show me")
  wait(each(0s, 3s))
  if each(true, false) {
    tab.reload()
  } else {
    tab.click("Next shift")
    wait(2s)
    expect stock(tab) == full_stock
    tab.click("Previous shift")
  }

  expect text_of(tab, ".counter hgroup p").starts_with("3 of 8")
  expect order(tab) == "Owed 60¢, Fallen 0¢, To go 60¢" and text_of(tab, "#reserve") == "35¢"
  expect coins_left(tab) == 21
}

test "an excess is charged as usual for a customer who has been shown" {
  tab = open_game()
  resume_after(tab, 1, [:show_me, :second_chance])
  drop_at(tab, :half, 20)
  expect text_of(tab, "#speech") == "Too much with help! 10¢ comes out of your reserve."
  expect text_of(tab, "#queue b") == "10¢ over with help" and text_of(tab, "#reserve") == "25¢"

  resume_after(tab, 1, [:drop_coin(:nickel, 40), :show_me, :second_chance, :drop_coin(:half, 220)])
  expect text_of(tab, "#speech").ends_with("too much with help, and your reserve had only 45¢.")
  expect text_of(tab, ".summary p")
    == "1 of 8 paid exactly, with 0¢ in reserve., 1 paid in par., 1 second chance used., 1 customer shown."
}

test "the attendant can serve everyone, which earns no star and no best" {
  set_time_limit(4m)
  tab = open_game()
  for i, par in [1, 1, 1, 1, 2, 3, 2, 3] {
    expect text_of(tab, ".counter hgroup p") == "{i + 1} of 8 · Par {par} · 0 drops"
    show_me(tab)
  }

  expect text_of(tab, ".summary h2") == "Everyone is served" and tab.count(css(".won")) == 0
  expect text_of(tab, ".summary p")
    == "0 of 8 paid exactly, with 35¢ in reserve., 8 customers shown."
  expect audit(tab).ends_with("0¢, $1.98, 40¢, 35¢, $7.47") and coins_left(tab) == 10
  expect tab.stored(:local, "bests") == `{"exact":[[1,0]]}`
}

test "a coin that's picked while the attendant waits is the player's next, and not the attendant's" {
  tab = open_game()
  tab.click("Show me")
  wait(500ms)
  tab.press("3")
  expect tab.attribute("Dime, 6 left", "aria-pressed") == "true"
  expect text_of(tab, "#speech") == "Watch the attendant drop a quarter."
  wait(5s)
  expect stock(tab) == "×7 ×6 ×6 ×2 ×2"
  expect text_of(tab, ".counter h2") == "Pip" and order(tab) == "Owed 61¢, Fallen 0¢, To go 61¢"

  tab.press("down")
  expect stock(tab) == "×7 ×6 ×5 ×2 ×2"
  expect tab.stored(:local, "progress/1") == save_of(1, [:show_me, :drop_coin(:dime, 220)])
}

test "an order is paid as usual though the brake stops the attendant's last push" {
  set_time_limit(3m)
  tab = open_game("/?shift=4993")
  for _ in 0..4 { show_me(tab) }
  expect order(tab) == "Owed 10¢, Fallen 0¢, To go 10¢" and par_line(tab).contains("Par 2")
  tab.click("Show me")
  expect becomes_true(6s, () => par_line(tab).contains("2 drops"))

  // Any other push is over within two seconds, and the brake comes on after four.
  wait(3500ms)
  expect text_of(tab, "#speech") == "Wait for the shelf to stop…"
  wait(3500ms)
  for _ in 0..2 {
    expect tab.texts(css("#queue b"))[4..] == ["10¢ with help"]
    expect text_of(tab, ".counter h2") == "Auntie Lin" and order(tab).starts_with("Owed 26¢")
    expect audit(tab).ends_with(", 86¢, 40¢, 35¢, $7.49")
    tab.reload()
  }
}
