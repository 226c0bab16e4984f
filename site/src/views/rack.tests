import test_tabs { BrowserTab, css }
import ../steps { open_shop, roller_ink }

with test_tabs

fn hint(tab: BrowserTab) -> Text { tab.texts(css("#hint"))[0] }

test "the hint follows the tool, and a color to pour chooses Ink and leaves the roller alone" {
  set_time_limit(120s)
  tab = open_shop()
  expect hint(tab) == "One pass of the flame melts a letter. Linger, and it runs."
  tab.click("Wax")
  expect hint(tab) == "Wax seals a word against ink, water and the past, until it's burned off."

  tab.click("Pour gold ink")
  expect tab.texts(css(".tool[aria-pressed=true]")) == ["Ink"]
  expect hint(tab) == "Ink seeps between the letters, and its colors mix."
  expect roller_ink(tab) == ["Blend"]
}
