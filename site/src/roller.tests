// The roller's inks, as they show in the tray and on a proof.
import test_tabs { BrowserTab, css, wait }
import ./png_reader { Image }
import ./steps {
  caption, colors, hold, is_mark, marks_in, open_shop, press_paper, print, recall, roller_ink, row,
  rows, save, tray,
}

with test_tabs

// The pigments of the marks on these rows of a proof.
fn pigments_in(proof: Image, top: Int, bottom: Int) -> List<Text> {
  marks = marks_in(proof, top: top, bottom: bottom)
  Set.of(marks.filter_map(((x, y)) => pigment_at(proof, x, y))).keys().sorted()
}

fn pigment_at(proof: Image, x: Int, y: Int) -> Text? {
  if not is_mark(proof, x, y) { return none }
  [red, green, blue] = proof.at(x, y) else panic("a color has three parts")
  if blue > green > red { return "indigo" }
  if red > blue > green and red > 170 { return "rose" }
  if red > green > blue and red > 190 { "gold" } else { "mixed" }
}

fn print_with(tab: BrowserTab, choice: Str) -> Image {
  tab.click(choice)
  expect print(tab).size == 5
  wait(4s)
  save(tab)
}

test "the roller lays the ink that's chosen, and a new casting's first rolling wipes nothing" {
  set_time_limit(10m)
  tab = open_shop()
  expect roller_ink(tab) == ["Blend"]
  expect pigments_in(print_with(tab, "Rose"), 0, 512) == ["rose"]
  words = caption(tab)
  expect pigments_in(print_with(tab, "Gold"), 0, 512) == ["gold"] and caption(tab) == words
  blend = print_with(tab, "Blend")
  expect pigments_in(blend, 0, 512).size > 1 and steps.hanging(tab).size == 3
  steps.print_in(tab, ["Rose"])
  expect steps.hanging(tab).size == 3

  steps.start_again(tab)
  expect print_with(tab, "Blend") == blend

  // The "&" is at about column 380 of the proof.
  steps.start_again(tab)
  hold(tab, "Pour indigo ink", 387.0, rows[1], 0s)
  dabbed = print_with(tab, "Rose")
  middle = row(169, 372, 389).filter_map(((x, y)) => pigment_at(dabbed, x, y))
  expect middle.size >= 4 and middle.all(pigment => pigment == "indigo")
  expect pigments_in(dabbed, 392, 442) == ["rose"]
}

test "a choice outlasts a casting but not a reload, which asks nothing and casts a new tray" {
  set_time_limit(5m)
  tab = open_shop()
  steps.print_in(tab, ["Gold"])
  steps.start_again(tab)
  expect roller_ink(tab) == ["Gold"]

  steps.sweep(tab, "Flame", rows[1])
  wait(20s)
  steps.reload(tab)
  expect tab.browser_messages() == [] and not tab.is_visible("Keep my tray")
  expect steps.says(tab, "Your invitation is set") and roller_ink(tab) == ["Blend"]
  expect steps.hanging(tab) == [steps.ours]
  expect print(tab)[1] == "Nora & Elias"
}

test "a choice that's made while the roller is on its way waits for the next rolling" {
  set_time_limit(120s)
  tab = open_shop()
  tab.click("Indigo")
  tab.click("Roll ink")
  wait(200ms)
  tab.click("Gold")
  press_paper(tab)
  expect pigments_in(save(tab), 0, 512) == ["indigo"]
}

// Gold takes hardly any red from the paper, and even a trace of another pigment takes more.
fn is_gold_alone(proof: Image) -> Bool {
  reds = List.filled_by(768 * 512, pixel => proof.bytes[pixel * proof.channels])
  pigments_in(proof, 0, 512) == ["gold"] and reds.all(red => red >= 218)
}

// Those of these cells of the tray that have indigo or rose on them. Lead is only faintly blue.
fn stained(tab: BrowserTab, cells: [(Int, Int)]) -> List<(Int, Int)> {
  var found = List<(Int, Int)>()
  for i, color in colors(tab, tray, cells) {
    if color[2] * 100 > min(color[0], color[1]) * 125 { found.push(cells[i]) }
  }

  found
}

test "a change of ink wipes the stains that melting an inked line left" {
  set_time_limit(5m)
  tab = open_shop()
  _ = print_with(tab, "Indigo")
  recall(tab, [rows[1]])
  round_the_words = [128, 140, 165, 195, 205].flat_map(y => row(y, 200, 300))
  expect stained(tab, round_the_words).size > 100

  expect is_gold_alone(print_with(tab, "Gold")) and caption(tab)[1] == "Loss of the Merrow"
  everywhere = List.filled_by(600, i => (20 + i * 97 % 728, 20 + i * 61 % 472))
  expect stained(tab, round_the_words + everywhere) == []
}

test "the same ink again wipes no dab, and another wipes even one that's still seeping" {
  set_time_limit(5m)
  tab = open_shop()
  _ = print_with(tab, "Rose")
  hold(tab, "Pour indigo ink", 387.0, rows[1], 0s)
  dabbed = print_with(tab, "Rose")
  expect row(169, 372, 389).any(((x, y)) => pigment_at(dabbed, x, y) is "indigo" | "mixed")

  // This is just below the foot of the "&".
  low = row(194, 382, 392)
  expect stained(tab, low) == low

  tab.click("Gold")
  hold(tab, "Pour indigo ink", 387.0, rows[1], 0s)
  expect is_gold_alone(print_with(tab, "Gold"))
  round_the_dab = [367, 387, 407].flat_map(x => List.filled_by(150, y => (x, 110 + y)))
  expect stained(tab, round_the_dab) == []
}
