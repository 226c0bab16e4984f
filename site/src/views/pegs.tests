import test_tabs { css, wait }
import ../steps { caption, hanging, hold, open_shop, ours, press_paper, print, recall, rows, wreck }

with test_tabs

test "each proof hangs, newest first, unless it's blank or just like one that's hanging" {
  set_time_limit(5m)
  tab = open_shop()
  expect hanging(tab) == [] and tab.is_visible(css(".purpose"))
  press_paper(tab)
  expect caption(tab)[0].starts_with("The paper came away blank.") and hanging(tab) == []

  tab.click("Roll ink")
  tab.click("Press paper")
  wait(2s)
  expect hanging(tab) == []
  tab.click("Peel it away")
  wait(1500ms)
  expect hanging(tab) == [ours] and not tab.is_visible(css(".purpose"))

  _ = print(tab)
  expect hanging(tab) == [ours]
  recall(tab, [rows[1]])
  _ = print(tab)
  expect hanging(tab) == [wreck, ours]
}

test "a proof that has marks but no word hangs too, and nothing is written down" {
  set_time_limit(120s)
  tab = open_shop()
  for tool in ["Lace", "Pour gold ink"] { hold(tab, tool, 100.0, 468.0, 100ms) }
  press_paper(tab)
  expect caption(tab) == ["There are marks, but no whole word can be read."]
  expect hanging(tab) == caption(tab)
  expect tab.count(css("ol span:not(.gap)")) == 0 and tab.stored(:local, "notebook") is none
}
