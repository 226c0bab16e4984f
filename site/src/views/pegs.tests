import test_tabs { css, wait }
import ../steps { caption, hanging, open_shop, ours, press_paper, print, recall, rows, wreck }

with test_tabs

test "each proof hangs, newest first, unless it's blank or just like one that's hanging" {
  set_time_limit(5m)
  tab = open_shop()
  expect hanging(tab) == [] and tab.is_visible(css(".purpose"))
  press_paper(tab)
  expect caption(tab)[0].starts_with("The paper came away blank.") and hanging(tab) == []

  tab.click("Roll ink")
  tab.click("Press paper")
  wait(2s)
  expect hanging(tab) == []
  tab.click("Peel it away")
  wait(1500ms)
  expect hanging(tab) == [ours] and not tab.is_visible(css(".purpose"))

  _ = print(tab)
  expect hanging(tab) == [ours]
  recall(tab, [rows[1]])
  _ = print(tab)
  expect hanging(tab) == [wreck, ours]
}
