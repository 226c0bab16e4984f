import test_tabs { BrowserTab, css, wait }
import ./steps { color_of, comes_to_say, hold, open_shop, rows, says, sweep, tray }

with test_tabs

fn is_glowing(tab: BrowserTab, x: F64, y: F64) -> Bool {
  color = color_of(tab, tray, x, y)
  color.r > 150 and color.r > color.b + 80
}

test "lines of pale lead drop into a tray of dark iron" {
  tab = open_shop()
  expect color_of(tab, tray, 110.0, 170.0).g < 40
  wait(2s)
  expect color_of(tab, tray, 384.0, 480.0).g < 40
  expect color_of(tab, tray, 110.0, 170.0).g > 60
}

test "a line glows under the flame, and remembers as it cools" {
  set_time_limit(120s)
  tab = open_shop()
  sweep(tab, "Flame", rows[2])
  expect says(tab, "is molten") and is_glowing(tab, 384.0, rows[2])
  expect not is_glowing(tab, 384.0, rows[3])
  expect comes_to_say(tab, "beginning to remember")
  expect comes_to_say(tab, "An old line has surfaced")
}

test "a quenched line remembers nothing" {
  set_time_limit(120s)
  tab = open_shop()
  sweep(tab, "Flame", rows[2])
  sweep(tab, "Water", rows[2])
  expect not is_glowing(tab, 384.0, rows[2])
  wait(8s)
  expect says(tab, "frozen as it lay")
}

test "ink is poured in the chosen color" {
  tab = open_shop()
  hold(tab, "Pour rose ink", 200.0, 470.0, 100ms)
  hold(tab, "Pour indigo ink", 500.0, 470.0, 100ms)
  (rose, indigo) = (color_of(tab, tray, 200.0, 470.0), color_of(tab, tray, 500.0, 470.0))
  expect rose.r > rose.b + 20 and indigo.b > indigo.r + 20
}

test "the keys move the flame, and it goes out if the tray loses the focus" {
  set_time_limit(120s)
  tab = open_shop()
  tab.focus(tray)
  tab.key_down("space")
  tab.key_down("right")
  wait(500ms)
  tab.key_up("right")
  expect is_glowing(tab, 470.0, rows[1]) and not is_glowing(tab, 300.0, rows[1])
  tab.focus("Water")
  expect comes_to_say(tab, "Something has surfaced")
}

test "the flame goes out if a touch is interrupted" {
  set_time_limit(120s)
  tab = open_shop()
  tab.finger_down(tray, 384.0, 170.0)
  wait(300ms)
  expect says(tab, "is molten")
  tab.cancel_touch()
  expect comes_to_say(tab, "Something has surfaced")
}

test "lace that's lit at the top line melts one further down" {
  set_time_limit(120s)
  tab = open_shop()
  steps.stroke(tab, "Lace", (200.0, 60.0), (200.0, 290.0))
  hold(tab, "Flame", 200.0, 60.0, 200ms)
  wait(1s)
  expect not is_glowing(tab, 200.0, rows[2])
  expect test_tabs.becomes_true(8s, () => is_glowing(tab, 200.0, rows[2]))
}

test "wax stays where it's poured, and rice ends up at the foot of the tray" {
  set_time_limit(120s)
  tab = open_shop()
  hold(tab, "Wax", 200.0, rows[1], 300ms)
  hold(tab, "Rice", 500.0, 455.0, 500ms)
  wait(2s)
  seal = color_of(tab, tray, 200.0, rows[1])
  expect seal.r > 100 and seal.r > 2 * seal.g
  expect color_of(tab, tray, 500.0, 489.0).g > 90 and color_of(tab, tray, 300.0, 489.0).g < 40
}

test "a line that fell short is named, whichever line finished last, and only for that cooling" {
  set_time_limit(5m)
  tab = open_shop()
  for tool in ["Flame", "Water"] { steps.stroke(tab, tool, (280.0, rows[1]), (490.0, rows[1])) }
  wait(8s)

  for line in each([2, 4], [4, 2]) {
    if line == 2 {
      steps.stroke(tab, "Flame", (20.0, rows[1]), (240.0, rows[1]))
      steps.stroke(tab, "Flame", (530.0, rows[1]), (748.0, rows[1]))
    } else {
      sweep(tab, "Flame", rows[3])
    }

    wait(1s)
  }

  steps.let_cool(tab)
  expect tab.texts(css("#remark"))
    == ["Line 2 couldn't finish. Melt any quenched or sealed lead there, or set the type again."]
  expect steps.print(tab).has("Nine hands were brought ashore.")
  expect says(tab, "The proof is pulled.")

  steps.recall(tab, [rows[4]])
  expect tab.texts(css("#remark"))[0].starts_with("An old line has surfaced")
}
