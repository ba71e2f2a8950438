// What fits in the window, and overlaps nothing, at each size of window.
import test_tabs { BoundingBox, BrowserTab, css, wait }
import ./coins { Coin }
import ./helpers { aim, break_reserve, canvas, open_game, order, resume_after, save_of, text_of }
import ./sample_games { drops_of, two_halves, whole_shift }
import ./shelf { Aim }
import ./shift { Move }

with test_tabs

test "on a phone, the reserve, the order and the Drop button are on one screen" {
  tab = open_game()
  tab.resize(360, 740)
  expect not tab.overflows_horizontally(css("html"))
  button = tab.bounding_box("Drop")
  expect button.y + button.height <= 740.0
  expect tab.is_visible("Reserve 35¢")
}

test "a reserve of over a dollar doesn't make a phone's header wrap" {
  tab = open_game(is_touch: true, size: (390, 800))
  height = tab.bounding_box(css("header")).height
  resume_after(tab, 1, whole_shift(1, 8))
  expect tab.is_visible("Reserve $1.15") and tab.bounding_box(css("header")).height == height
}

fn is_within(inner: BoundingBox, outer: BoundingBox) -> Bool {
  outer.x <= inner.x
    and inner.x + inner.width <= outer.x + outer.width
    and outer.y <= inner.y
    and inner.y + inner.height <= outer.y + outer.height
}

const sideways_query = "(orientation: landscape) and (min-width: 560px) and ((max-width: 940px) or (max-height: 619px)) \{"

const page_styles: [u8] = embed "../style.css"
const controls_styles: [u8] = embed "controls.css"
const counter_styles: [u8] = embed "counter.css"
const summary_styles: [u8] = embed "summary.css"

test "the four style sheets agree on which windows get the sideways layout" {
  for sheet in [page_styles, controls_styles, counter_styles, summary_styles] {
    expect sheet.contains(sideways_query)
  }
}

test "on a phone that's held sideways, a coin can be aimed and dropped without scrolling" {
  (width, height) = each((667, 375), (844, 390), (900, 650))
  tab = open_game()
  tab.resize(width, height)
  screen = BoundingBox { x: 0.0, y: 0.0, width: F64(width), height: F64(height) }
  expect is_within(tab.bounding_box(canvas), screen) and is_within(tab.bounding_box("Drop"), screen)

  aim(tab, :nickel, 40)
  tab.click("Drop")
  wait(2s)
  expect order(tab) == "Owed 25¢, Fallen 25¢, To go 0¢"
  expect tab.stored(:local, "progress/1") == save_of(1, [:drop_coin(:nickel, 40)])
}

const counter_parts: List<Str> = [".portrait", ".counter hgroup", "#order dd", "#speech"]

// Each of these is wholly in the window, and overlaps none of the others.
fn expect_in_view(tab: BrowserTab, width: Int, height: Int, selectors: [Str]) {
  screen = BoundingBox { x: 0.0, y: 0.0, width: F64(width), height: F64(height) }
  var seen = List<BoundingBox>(), misfits = List<Text>()
  for selector in selectors {
    boxes = tab.bounding_boxes(css(selector))
    expect not boxes.is_empty()
    for box in boxes {
      if not is_within(box, screen) or seen.any(other => other.overlaps(box)) {
        misfits.push("{selector} at {width} by {height}")
      }

      seen.push(box)
    }
  }

  expect misfits == []
}

// The sizes lie on both sides of each point where the layout changes, and go up to a square.
fn expect_fit_in_wide_windows(tab: BrowserTab, machine: [Str]) {
  for width in [667, 844, 900, 940, 941, 1280, 2560] {
    for height in [375, 390, 519, 520, 619, 620, 650, width - 1] {
      tab.resize(width, height)
      reserve = if tab.is_visible(css(".phone-reserve")) { ".phone-reserve" } else { "#reserve" }
      figures = counter_parts + ["h1, header button, #shift", reserve]
      expect_in_view(tab, width, height, machine + figures + [".controls button"])
      expect not tab.overflows_horizontally(css("html"))
      expect not tab.overflows_horizontally(css(".counter"))
      expect not tab.overflows_horizontally(css(".counter hgroup"))
      expect not tab.overflows_horizontally(css(".controls"))

      // The picture keeps its shape, and is no smaller than on a small upright phone.
      picture = tab.bounding_box(canvas)
      expect picture.width >= 300.0 and picture.height.is_near(picture.width * 620.0 / 600.0, 1.0)
    }
  }
}

// A touch screen has larger buttons, and this shift has the longest number and the longest remark.
test "all that's needed to play is in view at once, in any window that's wider than it's tall" {
  set_time_limit(3m)
  tab = open_game("/?shift=9998", is_touch: each(false, true))
  expect_fit_in_wide_windows(tab, ["canvas"])
}

// It has every line and every button that a summary can have.
fn open_fullest_summary(tab: BrowserTab, moves: List<Move>) {
  tab.store(:local, "bests", `{"exact":[[9998,8]]}`)
  resume_after(tab, 9998, [:show_me, :second_chance] + moves)
  expect tab.is_visible("Your best on this shift is 8.")
  expect tab.count(css(".summary p")) == 5 and tab.count(css(".summary button")) == 3
}

test "the summary and its buttons are in view, in any window that's wider than it's tall" {
  set_time_limit(3m)
  tab = open_game(is_touch: each(false, true))
  open_fullest_summary(tab, whole_shift(9998, 6))
  expect_fit_in_wide_windows(tab, [".summary"])
}

// One customer is paid in par, and a later one who has been shown breaks the reserve.
fn wordiest_ending() -> List<Move> {
  coins: List<Coin> =
    [:nickel, :dime, :half, :half] + List.filled(3, :quarter) + List.filled(4, :dime)
  aims: List<Aim> = [255, 350, 140, 100, 160, 120, 80, 60, 380, 420, 220]
  [Move.show_me]
    + drops_of(coins, aims)
    + [:show_me, :second_chance, :drop_coin(:dime, 320), :drop_coin(:nickel, 80)]
}

test "the longest headline and the longest verdict fit any wide window, even on a touch screen" {
  set_time_limit(3m)
  tab = open_game(is_touch: true)
  open_fullest_summary(tab, wordiest_ending())
  expect text_of(tab, ".summary h2") == "Your reserve is gone"
  expect text_of(tab, "#speech").contains("too much with help, and your reserve had only")
  expect_fit_in_wide_windows(tab, [".summary"])
}

test "after two halves down the middle, all of the summary's buttons are in the window" {
  set_time_limit(2m)
  (width, height) = each((667, 375), (844, 390), (900, 650), (390, 800), (1280, 800))
  tab = open_game()
  tab.resize(width, height)
  expect_in_view(tab, width, height, ["canvas", ".stock", ".again", ".show-me", ".peek", ".drop"])
  break_reserve(tab)
  expect text_of(tab, ".summary button") == "Second chance, Try it again, On to shift 2"
  expect_in_view(tab, width, height, ["header button", ".summary button", ".controls button"])
}

test "the question and both of its answers are wholly in a small window" {
  set_time_limit(2m)
  (width, height) = each((667, 375), (375, 553))
  tab = open_game(is_touch: each(false, true), size: (width, height))
  resume_after(tab, 1, two_halves)
  for button in ["Try it again", "Start over"] {
    tab.click(button)
    expect_in_view(tab, width, height, ["dialog[open]"])
    expect_in_view(tab, width, height, ["dialog[open] :is(h2, p, button)"])
    tab.click("Keep playing")
  }
}

// The widths lie on both sides of each point where the buttons or the counter change their layout.
fn expect_fit_in_upright_windows(tab: BrowserTab, machine: [Str]) {
  phones = [(320, 720), (360, 740), (389, 800), (390, 800)]
  for (width, height) in phones[..] + [(480, 820), (481, 765), (567, 850), (768, 850)] {
    tab.resize(width, height)
    expect_in_view(tab, width, height, machine + counter_parts + [".controls button"])
    for part in ["html", ".counter hgroup", ".controls", ".again", ".show-me", ".peek", ".drop"] {
      expect not tab.overflows_horizontally(css(part))
    }
  }
}

test "in an upright window, the help and the fullest summary are in view with Peek and Drop" {
  set_time_limit(2m)
  tab = open_game(is_touch: each(false, true))
  open_fullest_summary(tab, each(whole_shift(9998, 6), wordiest_ending()))
  expect_fit_in_upright_windows(tab, [".summary"])
}

test "the bonus's verdict and the fullest reserve fit in every window" {
  set_time_limit(3m)
  tab = open_game(is_touch: true)
  resume_after(tab, 9998, whole_shift(9998, 8))
  expect text_of(tab, "#speech").ends_with("bonus.")
    and text_of(tab, "#reserve").starts_with("$1.1")
  expect_fit_in_wide_windows(tab, [".summary"])
  expect_fit_in_upright_windows(tab, [".summary"])
}

test "the count of a customer who has been shown and has the longest name fits in every window" {
  set_time_limit(3m)
  tab = open_game(is_touch: true)
  resume_after(tab, 3, [:show_me, :second_chance])
  expect text_of(tab, ".counter hgroup") == "Great Zoltan 1 of 8 · Par 1 · 0 drops · with help"
  expect_fit_in_wide_windows(tab, ["canvas"])
  expect_fit_in_upright_windows(tab, ["canvas"])
}

test "the summary of a bonus fits, and so does the count after going back from the attendant" {
  set_time_limit(2m)
  (number, moves, machine): (Int, List<Move>, Str) = each(
    (
      2,
      [:drop_coin(:half, 360), :drop_coin(:nickel, 220), :drop_coin(:half, 400)],
      ".summary button",
    ),
    (1, [:drop_coin(:half, 20), :show_me, :second_chance], "canvas"),
  )

  tab = open_game()
  resume_after(tab, number, moves)
  for (width, height) in [(667, 375), (390, 800), (1280, 800)] {
    tab.resize(width, height)
    expect_in_view(tab, width, height, counter_parts + [machine])
  }
}
