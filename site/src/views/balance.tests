import test_tabs { BrowserTab, css, wait }
import ../steps { hold, let_cool, open_shop, print, rows, sweep, weights }

with test_tabs

fn grams(tab: BrowserTab, selector: Str) -> List<Int> {
  tab.texts(css(selector)).filter_map(text => text.replace(",", "").replace(" g", "").to_int())
}

test "old words take their metal from yours, and the total never changes" {
  set_time_limit(120s)
  tab = open_shop()
  total = grams(tab, "#total")[0]
  expect total > 1000 and grams(tab, "dd") == [total, 0, 0]

  hold(tab, "Flame", 384.0, rows[4], 1s)
  molten = grams(tab, "dd")
  expect molten[1] == 0 and molten[2] > 10 and molten.sum() == total

  let_cool(tab)
  wait(500ms)
  cooled = grams(tab, "dd")
  expect cooled[0] < molten[0] and cooled[1] > 10 and cooled.sum() == total
  expect grams(tab, "#total") == [total]

  // The bar is divided as the figures are.
  for i, part in ["yours", "recalled", "loose"] {
    expect tab.attribute(css(".bar .{part}"), "style") == "flex-grow: {cooled[i]};"
  }
}

test "one word takes a little of your metal, and the rest of its line takes more" {
  set_time_limit(5m)
  tab = open_shop()
  hold(tab, "Flame", 400.0, rows[1], 5s)
  wait(20s)
  expect weights(tab) == ["1,561 g", "89 g", "24 g"]

  sweep(tab, "Flame", rows[1])
  wait(20s)
  expect weights(tab) == ["1,126 g", "453 g", "95 g"]
  expect print(tab)[1] == "Loss of the Merrow"
}
