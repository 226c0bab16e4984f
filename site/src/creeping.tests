// What a creep leaves on the page and on a proof: its words, and no drip, stray or ruled edge.
import test_tabs { BrowserTab, css, wait }
import ./steps {
  colors, comes_to_say, hold, marks_in, open_shop, point, print, recall, row, rows, save, says,
  sweep, tray,
}

with test_tabs

type Cells = List<(Int, Int)>

fn linger_along(tab: BrowserTab, y: F64, at_each: Duration = 2s) {
  for x in 90..=690 by 60 { hold(tab, "Flame", F64(x), y, at_each) }
}

// Those of these cells that aren't bare iron. The pointer is taken away, since it draws a ring.
fn covered(tab: BrowserTab, cells: [(Int, Int)]) -> Cells {
  tab.hover("Roll ink")
  wait(50ms)
  var found = List<(Int, Int)>()
  for i, color in colors(tab, tray, cells) {
    if color[1] >= 40 { found.push(cells[i]) }
  }

  found
}

// Every other cell of rows 110 to 120, as on a chessboard.
const first_gap = List
  .filled_by(11, i => row(110 + i, 17, 751))
  .flat_map(cells => cells.filter(((x, y)) => (x + y) % 2 == 0))

test "a drip below one word is gone when that word has surfaced" {
  set_time_limit(5m)
  tab = open_shop()
  hold(tab, "Flame", 630.0, rows[0], 3s)
  expect comes_to_say(tab, "It is cooling slowly")
  expect covered(tab, row(111, 620, 640)).size >= 10
  expect comes_to_say(tab, "Something has surfaced.") and covered(tab, first_gap) == []
  expect print(tab)[..2] == ["NOTICE, THEIR FAMILIES", "Nora & Elias"]
}

test "lingering along a line leaves no drip and no blot, and both lines go on remembering" {
  set_time_limit(10m)
  tab = open_shop()
  linger_along(tab, rows[0])
  wait(20s)
  expect says(tab, "An old line has surfaced.") and covered(tab, first_gap) == []
  expect print(tab) == [
    "NOTICE, NOVEMBER 1877",
    "Nora & Elias",
    "ask the pleasure of your company",
    "at their wedding, on Saturday",
    "the 12th of June, 2027",
  ]

  // The names begin below row 125.
  marks = marks_in(save(tab), bottom: 125)
  expect marks.size > 2000 and marks.all(((x, y)) => 185 <= x <= 583 and 56 <= y <= 88)

  recall(tab, [rows[1]])
  recall(tab, [rows[0]])
  expect print(tab)[..2] == ["STRAYED, JANUARY 1878", "Loss of the Merrow"]
}

test "quenched drips stay, though their line is melted again and remembers" {
  set_time_limit(10m)
  tab = open_shop()
  linger_along(tab, rows[0])
  sweep(tab, "Water", rows[0])
  wait(3s)
  expect says(tab, "The lead has frozen as it lay.")

  sweep(tab, "Flame", rows[0])
  wait(20s)
  drips: Cells = [(490, 111), (520, 111), (630, 111)]
  expect says(tab, "An old line has surfaced.") and covered(tab, drips) == drips
  expect print(tab)[0] == "NOTICE, NOVEMBER 1877"
}

test "drips that ran onto a puddle leave it rounded, and its words as they were" {
  set_time_limit(10m)
  tab = open_shop()
  recall(tab, [rows[3]])
  linger_along(tab, rows[2])
  wait(20s)

  // The gap runs from row 306 to row 318, where the fourth line's blocks stood.
  metal = Set.of(covered(tab, List.filled_by(13, i => 306 + i).flat_map(y => row(y, 17, 751))))
  expect metal.size > 1000 and metal.all(((_, y)) => y > 306)

  // The puddle's own gentlest curve is level for 18 cells.
  tops = Set.of(metal.keys().filter(((x, y)) => not metal.has((x, y - 1))))
  expect not tops.any(((x, y)) => row(y, x, x + 20).all(cell => tops.has(cell)))
  expect print(tab)[2..4] == ["on Widow Bank, in sight of home.", "Nine hands were brought ashore."]
}

// The cells of the tray that printed on the latest proof, once it's dry.
fn marks_on(tab: BrowserTab) -> Cells {
  wait(4s)
  marks_in(save(tab)).map(((x, y)) => (767 - x, y))
}

// Where the invitation and the wreck notice print, in a browser of their own.
fn letters() -> Set<(Int, Int)> {
  tab = open_shop(browser: "clean")
  _ = print(tab)
  invitation = marks_on(tab)
  recall(tab, rows)
  expect print(tab)[4] == "Edwin was not among them."
  notice = marks_on(tab)
  tab.close()
  Set.of(invitation + notice)
}

// The latest proof's marks that are more than three cells from every one of those letters.
fn stray_marks(tab: BrowserTab) -> Cells {
  clean = letters()
  nearby = List
    .filled_by(7, i => row(i - 3, -3, 4))
    .flat_map(steps => steps.filter(((x, y)) => x * x + y * y <= 9))
  marks_on(tab).filter(((x, y)) => not nearby.any(step => clean.has((x + step.0, y + step.1))))
}

test "lingering along the fourth line prints no dash on the fifth" {
  set_time_limit(10m)
  tab = open_shop()
  linger_along(tab, rows[3])
  wait(20s)
  lines = print(tab)
  expect lines[3] == "Nine hands were brought ashore." and lines[4].starts_with("the 12th of June,")
  expect stray_marks(tab) == []
}

test "long lingering along the third line leaves the fourth printing just as it was cast" {
  set_time_limit(10m)
  tab = open_shop()
  linger_along(tab, rows[2], at_each: 3s)
  wait(20s)
  expect print(tab)[2] == "on Widow Bank, in sight of home."
  expect stray_marks(tab) == [] and tab.has_text(css(".press"), "1,674 g of lead")

  // The third line's wash tints the fourth, so this tray has the same words there, from one pass.
  unspilt = open_shop(browser: "one pass")
  recall(unspilt, [rows[2]])
  _ = print(unspilt)
  expect marks_on(tab).filter(((_, y)) => y >= 306)
    == marks_on(unspilt).filter(((_, y)) => y >= 306)
}

test "lingering on the end of a line prints no dot on the corner of the next" {
  set_time_limit(10m)
  tab = open_shop()
  hold(tab, "Flame", 699.0, 356.0, 3s)
  wait(20s)
  expect print(tab)[3].starts_with("Nine ")
  expect stray_marks(tab) == []
}

test "no bar prints beside a word that crept from a held flame, or a slow stroke down the line" {
  set_time_limit(10m)
  tab = open_shop()
  if each(true, false) {
    hold(tab, "Flame", 370.0, rows[1], 5s)
  } else {
    point(tab, 370.0, 140.0)
    tab.pointer_down()
    for step in 1..=40 {
      point(tab, 370.0, 140.0 + 85.0 * F64(step) / 40.0)
      wait(200ms)
    }

    tab.pointer_up()
  }

  wait(20s)
  expect print(tab)[1].contains(" the ")
  expect stray_marks(tab) == []
}

test "the puddle round one word is rounded at both ends, above the blocks and below them" {
  set_time_limit(10m)
  tab = open_shop()
  hold(tab, "Flame", 400.0, rows[1], 5s)
  wait(20s)

  // The stretch runs from column 332 to 462, and the blocks from row 122 to 215.
  past_blocks = List.filled_by(14, i => 108 + i) + List.filled_by(14, i => 216 + i)
  metal = Set.of(covered(tab, past_blocks.flat_map(y => row(y, 322, 473))))
  expect metal.size > 200 and metal.all(((x, _)) => 332 < x < 462)
  for side in [-1, 1] {
    edge = Set.of(metal.keys().filter(((x, y)) => not metal.has((x + side, y))))
    expect not edge.any(((x, y)) => List.filled_by(7, i => (x, y + i)).all(cell => edge.has(cell)))
  }

  expect print(tab)[1].contains(" the ")
  expect stray_marks(tab) == []
}

// Draws the flame along a row, at once rests it on a spot, and leaves it all to cool.
fn melt_then_rest(tab: BrowserTab, y: F64, spot: (F64, F64)) {
  sweep(tab, "Flame", y)
  hold(tab, "Flame", spot.0, spot.1, 5s)
  wait(20s)
}

test "a melted line comes back whole though the flame rests just below it, and then goes deeper" {
  set_time_limit(10m)
  tab = open_shop()
  melt_then_rest(tab, rows[2], (500.0, 332.0))
  expect print(tab)[2] == "on Widow Bank, in sight of home."
  expect stray_marks(tab) == []

  recall(tab, [rows[2]])
  expect print(tab)[2] == "called Skipper, seen going north."
}

test "no line loses a word to a flame that rests below it" {
  set_time_limit(10m)
  (line, spot, words) = each(
    (1, (300.0, 256.0), "Loss of the Merrow"),
    (2, (200.0, 330.0), "on Widow Bank, in sight of home."),
    (3, (480.0, 406.0), "Nine hands were brought ashore."),
  )
  tab = open_shop()
  melt_then_rest(tab, rows[line], spot)
  expect print(tab)[line] == words
}
