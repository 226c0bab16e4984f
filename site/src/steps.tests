// What a person does on the page, for the page tests. Places are given in the tray's cells.
import test_tabs { BrowserTab, TestColor, becomes_true, css, open_blank_tab, wait }
import ./png_reader { Image, read_png }

pub const tray = css("#tray")

// The middle of each line.
pub const rows = [71.0, 169.0, 269.0, 343.0, 417.0]

// Opens the page in a new tab. Tabs that name the same browser share what it keeps. `notebook` is
// the words that it has kept already, as the page stores them.
pub fn open_shop(
  address: Str = "/",
  browser: Str = "usual",
  screen: (Int, Int)? = none,
  has_touch: Bool = false,
  notebook: Str? = none,
) -> BrowserTab {
  tab = open_blank_tab(browser: browser)
  if has_touch { tab.add_touch_screen() }
  if screen is some((width, height)) { tab.resize(width, height) }
  if notebook is some(words) { tab.store(:local, "notebook", words) }
  tab.visit(address)
  tab.set_frame_rate(20)
  wait(200ms)
  tab
}

pub fn reload(tab: BrowserTab) {
  tab.reload()
  wait(200ms)
}

fn scale_of(tab: BrowserTab, canvas: Str) -> F64 { tab.bounding_box(canvas).width / 768.0 }

pub fn point(tab: BrowserTab, x: F64, y: F64) {
  scale = scale_of(tab, tray)
  tab.point_at(tray, x * scale, y * scale)
}

pub fn color_of(tab: BrowserTab, canvas: Str, x: F64, y: F64) -> TestColor {
  scale = scale_of(tab, canvas)
  tab.color_at(canvas, x * scale, y * scale)
}

// The colors at the middles of these cells.
pub fn colors(tab: BrowserTab, canvas: Str, cells: [(Int, Int)]) -> List<List<Int>> {
  box = tab.bounding_box(canvas)
  (across, down) = (box.width / 768.0, box.height / 512.0)
  cells.map(((x, y)) => {
    color = tab.color_at(canvas, (F64(x) + 0.5) * across, (F64(y) + 0.5) * down)
    [color.r, color.g, color.b]
  })
}

pub fn row(y: Int, left: Int, right: Int) -> List<(Int, Int)> {
  List.filled_by(right - left, i => (left + i, y))
}

pub fn stroke(tab: BrowserTab, tool: Str, from: (F64, F64), to: (F64, F64)) {
  tab.click(tool)
  point(tab, from.0, from.1)
  tab.pointer_down()
  point(tab, to.0, to.1)
  tab.pointer_up()
  wait(200ms)
}

pub fn sweep(tab: BrowserTab, tool: Str, y: F64) { stroke(tab, tool, (20.0, y), (748.0, y)) }

pub fn hold(tab: BrowserTab, tool: Str, x: F64, y: F64, time: Duration) {
  tab.click(tool)
  point(tab, x, y)
  tab.pointer_down()
  wait(time)
  tab.pointer_up()
}

pub fn says(tab: BrowserTab, words: Str) -> Bool { tab.has_text(css("#remark"), words) }

pub fn comes_to_say(tab: BrowserTab, words: Str) -> Bool {
  becomes_true(15s, () => says(tab, words))
}

// Waits until nothing is molten or creeping.
pub fn let_cool(tab: BrowserTab) {
  expect becomes_true(20s, () => not says(tab, "molten") and not says(tab, "cooling"))
}

// Melts these rows, and lets them cool.
pub fn recall(tab: BrowserTab, ys: [F64]) {
  for y in ys { sweep(tab, "Flame", y) }
  let_cool(tab)
}

pub fn press_paper(tab: BrowserTab) {
  tab.click("Press paper")
  expect comes_to_say(tab, "The paper is down")
  tab.click("Peel it away")
  wait(1500ms)
}

pub fn bright_buttons(tab: BrowserTab) -> List<Text> { tab.texts(css("button.primary")) }

pub fn roller_ink(tab: BrowserTab) -> List<Text> { tab.texts(css(".inks [aria-pressed=true]")) }

// The weights of "Your type", "Old words" and "Loose".
pub fn weights(tab: BrowserTab) -> List<Text> { tab.texts(css("dd")) }

pub fn start_again(tab: BrowserTab) {
  tab.click("Set the type")
  tab.click("Start again")
}

pub fn caption(tab: BrowserTab) -> List<Text> {
  tab.texts(css("figcaption"))[0].split_text(" / ").list().map(line => "{line}")
}

// Inks the type, pulls a proof, and returns the lines that can be read on it.
pub fn print(tab: BrowserTab) -> List<Text> {
  tab.click("Roll ink")
  press_paper(tab)
  caption(tab)
}

pub fn save(tab: BrowserTab) -> Image {
  tab.click("Save")
  wait(1s)
  file = tab.downloads().last() else panic("nothing was saved")
  read_png(file.body)
}

// Whether this pixel of a saved proof is a mark. A wash is never this dark.
pub fn is_mark(proof: Image, x: Int, y: Int) -> Bool { proof.at(x, y).any(part => part < 125) }

// The pixels that are marks, on these rows of a saved proof.
pub fn marks_in(proof: Image, top: Int = 0, bottom: Int = 512) -> List<(Int, Int)> {
  var marks = List<(Int, Int)>()
  for y in top..bottom {
    for x in 0..768 {
      if is_mark(proof, x, y) { marks.push((x, y)) }
    }
  }

  marks
}

// Draws the flame along a row as a person would, taking three seconds and not quite straight.
pub fn dawdle(tab: BrowserTab, y: F64) {
  tab.click("Flame")
  point(tab, 70.0, y)
  tab.pointer_down()
  for i in 1..=20 {
    point(tab, 70.0 + 31.0 * F64(i), y + 11.0 * F64(i).sin())
    wait(150ms)
  }

  tab.pointer_up()
}

// The captions of the sample invitation's first proof, and of one with its second line melted.
pub const ours = with_headline("Nora & Elias")
pub const wreck = with_headline("Loss of the Merrow")

pub fn with_headline(headline: Str) -> Text {
  "TOGETHER WITH THEIR FAMILIES / {headline} / ask the pleasure of your company"
    + " / at their wedding, on Saturday / the 12th of June, 2027"
}

pub fn peg(number: Int) -> Text { css("#pegs li:nth-child({number}) img") }

// The captions of the proofs on the drying line, from the left.
pub fn hanging(tab: BrowserTab) -> List<Text> {
  List.filled_by(tab.count(css("#pegs li")), i => tab.name_of(peg(i + 1)))
}

// The place and the caption of the proof that's open, if one is.
pub fn looking_at(tab: BrowserTab) -> List<Text> { tab.texts(css("#place, #caption")) }

// Prints the invitation once in each of these inks.
pub fn print_in(tab: BrowserTab, inks: [Str]) {
  for ink in inks {
    tab.click(ink)
    _ = print(tab)
  }
}

pub fn take_down(tab: BrowserTab) {
  tab.click("Take down")
  tab.click("Take it down")
  wait(200ms)
}
