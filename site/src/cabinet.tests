import test_tabs { BrowserTab, TestColor, wait }
import ./helpers { canvas, open_game }

with test_tabs

// The middles of the twelve bulbs on the sign, half a second from now.
fn next_bulb_colors(tab: BrowserTab) -> List<TestColor> {
  wait(500ms)
  places = List.filled_by(6, i => 28.0 + 23.0 * F64(i)).flat_map(x => [x, 600.0 - x])
  places.map(x => tab.color_at(canvas, x, 26.0))
}

test "the bulbs on the sign keep changing, unless the browser asks for reduced motion" {
  is_reduced = each(true, false)
  tab = open_game()
  tab.set_reduced_motion(is_reduced)
  var before = next_bulb_colors(tab)
  for _ in 0..3 {
    after = next_bulb_colors(tab)
    expect (after == before) == is_reduced
    before = after
  }
}
