import test_tabs { BrowserTab, css, open_tab }

pub const canvas = css("canvas")

// In a test's usual window the canvas is 600 pixels wide, so a pixel is one unit of the picture.
pub fn open_game(address: Str = "/") -> BrowserTab {
  tab = open_tab(address)
  tab.set_frame_rate(4)
  tab
}

// How many coins of each kind the buttons offer, from the penny to the half.
pub fn stock(tab: BrowserTab) -> Text { tab.texts(css(".stock small")).join(" ") }

pub const full_stock = "×7 ×6 ×6 ×3 ×2"
