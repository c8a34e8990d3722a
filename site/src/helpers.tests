// What the page tests share. They work out where things should be from their own sums, and then
// look at the canvas's pixels there.
import json
import test_tabs { BrowserTab, css, open_blank_tab, role, wait }
import ./link
import ./rules/table_text { read_table }
import ./shelf { Shelf }

pub const percentages_box = "The successes are percentages"

// The page skips its animations here, so a test sees each picture as it ends up.
pub fn open_still_page(address: Str = "/", browser: Str = "tab") -> BrowserTab {
  tab = open_blank_tab(browser: browser)
  tab.set_reduced_motion(true)
  tab.resize(1280, 800)
  tab.visit(address)
  let_it_paint()
  tab
}

pub fn open_empty_form() -> BrowserTab {
  tab = open_still_page()
  tab.click("Use your numbers")
  tab
}

pub fn open_form(table: Str) -> BrowserTab {
  tab = open_empty_form()
  tab.paste("The table as text", table)
  tab
}

// This is all that the open form says about what's in it.
pub fn message(tab: BrowserTab) -> Text { tab.texts(css("dialog .alert")).join("|") }

pub fn open_own_table(table: Str) -> BrowserTab {
  tab = open_form(table)
  tab.click("Use this table")
  tab
}

pub fn rewrite(tab: BrowserTab, table: Str) {
  tab.click("Edit as text")
  tab.type("The table as text", table)
  tab.click("Use this table")
}

// The page hears this as another tab's save, and it's much quicker than opening one.
pub fn save_elsewhere(tab: BrowserTab, own: Str, shared: Text? = none) {
  var saved = Shelf()
  saved.put(:own, read_table(own))
  if shared is some(table) { saved.put(:shared, read_table(table)) }
  tab.store(:local, "villages.tables", json.encode(saved))
}

pub fn link_to(table: Str) -> Text { "/#{link.pack(read_table(table))}" }

pub fn let_it_paint() { wait(60ms) }

pub fn canvas_size(tab: BrowserTab) -> (F64, F64) {
  box = tab.bounding_box(css("canvas"))
  (box.width, box.height)
}

pub type Paint = blank | white | blue | plum | teal | gold | rose | other

pub fn paint_at(tab: BrowserTab, at: (F64, F64)) -> Paint {
  color = tab.color_at(css("canvas"), at.0, at.1)
  paint_of(color.r, color.g, color.b, color.a)
}

table paint_of(red: Int, green: Int, blue: Int, opacity: Int) -> Paint {
  _         | _         | _         | 0..=8 => :blank
  225..=245 | 230..=250 | 240..=255 | _     => :white
  90..=120  | 120..=150 | 210..=240 | _     => :blue
  165..=185 | 120..=145 | 220..=240 | _     => :plum
  40..=90   | 205..=245 | 190..=230 | _     => :teal
  245..=255 | 185..=205 | 50..=75   | _     => :gold
  245..=255 | 95..=115  | 130..=150 | _     => :rose
  _         | _         | _         | _     => :other
}

// The sizes at a plot's two ends, the rates at its bottom and top, and the room for its labels.
pub data Axes { sizes: (F64, F64), rates: (F64, F64), left: F64 = 50.0 }

pub fn point_on(tab: BrowserTab, axes: Axes, successes: F64, tries: F64) -> (F64, F64) {
  (width, height) = canvas_size(tab)
  across = (tries / axes.sizes.0).ln() / (axes.sizes.1 / axes.sizes.0).ln()
  up = (successes / tries - axes.rates.0) / (axes.rates.1 - axes.rates.0)
  (axes.left + across * (width - 18.0 - axes.left), height - 64.0 - up * (height - 120.0))
}

// Where a rate and a size belong on the raffle's plot. Its sizes run from 8 to 6,020. Its rates run
// from 0 to 6% past the funnel's upper edge, which is at `top` prizes for 8 tickets.
pub fn raffle_point(tab: BrowserTab, successes: F64, tries: F64, top: F64 = 3.395) -> (F64, F64) {
  point_on(tab, Axes { sizes: (8.0, 6020.0), rates: (0.0, top / 8.0 * 1.06) }, successes, tries)
}

pub fn press(tab: BrowserTab, target: Str) {
  tab.click(target)
  let_it_paint()
}

pub fn choose_table(tab: BrowserTab, title: Str) {
  tab.click("Table")
  press(tab, role(:option, title))
}

pub fn choose_year(tab: BrowserTab, year: Str) {
  tab.click("Year shown")
  press(tab, role(:option, year))
}

pub fn chosen_year(tab: BrowserTab) -> Text { tab.texts(css(".year-choice span")).join("") }

pub fn years_offered(tab: BrowserTab) -> List<Text> {
  tab.click("Year shown")
  years = tab.texts(css(".years [role=option]"))
  tab.press("escape")
  years
}

pub fn headline(tab: BrowserTab) -> Text { tab.texts(css(".story h2")).join("|") }

// Rows and columns count from 1.
pub fn row(tab: BrowserTab, number: Int) -> Text {
  tab.texts(css("tbody tr:nth-child({number}) > *"))[..7].join(" | ")
}

pub fn column(tab: BrowserTab, number: Int) -> List<Text> {
  tab.texts(css("tbody tr > :nth-child({number})"))
}

// This has a line such as "Ely,9,3" for each row, in the order of the alphabet.
pub fn table_shown(tab: BrowserTab) -> Text {
  (names, tries, successes) = (column(tab, 1), column(tab, 3), column(tab, 4))
  List.filled_by(names.size, i => "{names[i]},{tries[i]},{successes[i]}").sorted().join("\n")
}
