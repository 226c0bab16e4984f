import test_tabs { css }
import ./steps { comes_to_say, open_shop, print, rows, sweep }

with test_tabs

test "README.md's example works as it's shown" {
  set_time_limit(120s)
  tab = open_shop()
  tab.type("Your name", "Ada")
  tab.type("Their name", "Tom")
  tab.type("The day", "2028-05-20")
  tab.type("Seed", "12")
  tab.click("Set the type")
  sweep(tab, "Flame", rows[1])
  expect comes_to_say(tab, "An old line has surfaced.")
  expect print(tab) == [
    "TOGETHER WITH THEIR FAMILIES",
    "Loss of the Plover",
    "ask the pleasure of your company",
    "at their wedding, on Saturday",
    "the 20th of May, 2028",
  ]
  expect tab.texts(css("#progress"))[0].starts_with("1 of 25 lines read.")
}

test "the page fits a phone, a tablet and a laptop" {
  tab = open_shop()
  for width in [340, 390, 720, 800, 1030, 1280] {
    tab.resize(width, 800)
    expect not tab.overflows_horizontally(css("html"))
  }
}

test "nothing that someone does at random breaks the page" {
  set_time_limit(5m)
  open_shop().run_random_steps(40)
}
