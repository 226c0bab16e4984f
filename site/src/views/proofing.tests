import test_tabs { css, wait }
import ../steps {
  caption, color_of, hold, open_shop, point, press_paper, print, recall, rows, says, stroke, tray,
}

with test_tabs

const paper = css("#proof")

test "the inked invitation prints the right way round" {
  set_time_limit(120s)
  tab = open_shop()
  expect print(tab) == [
    "TOGETHER WITH THEIR FAMILIES",
    "Nora & Elias",
    "ask the pleasure of your company",
    "at their wedding, on Saturday",
    "the 12th of June, 2027",
  ]
}

test "type that isn't inked leaves the paper blank, and the page says why" {
  tab = open_shop()
  press_paper(tab)
  expect caption(tab) == ["The paper came away blank. Only what is raised and inked will print."]
}

test "ink on the right of the tray prints on the left of the proof" {
  set_time_limit(120s)
  tab = open_shop()
  for y in [150.0, 180.0] { stroke(tab, "Pour rose ink", (450.0, y), (700.0, y)) }
  press_paper(tab)
  expect caption(tab) == ["Nora"]
  columns = List.filled_by(60, i => 144.0 + 8.0 * F64(i))
  printed = columns.filter(x => color_of(tab, paper, x, 175.0).g < 140)
  expect printed.size >= 5 and printed.all(x => x < 384.0)
}

test "a recalled line prints in place of the couple's" {
  set_time_limit(120s)
  tab = open_shop()
  steps.dawdle(tab, rows[1])
  recall(tab, [])
  expect print(tab)[..3]
    == ["TOGETHER WITH THEIR FAMILIES", "Loss of the Merrow", "ask the pleasure of your company"]
}

test "the paper can be peeled by hand, and the flame doesn't reach through it" {
  set_time_limit(120s)
  tab = open_shop()
  tab.click("Roll ink")
  tab.click("Press paper")
  wait(2s)
  expect tab.is_disabled("Roll ink")
  point(tab, 30.0, rows[2])
  tab.pointer_down()
  point(tab, 400.0, rows[2])
  wait(1s)
  expect color_of(tab, tray, 100.0, 480.0).g < 40 and color_of(tab, tray, 300.0, 480.0).g > 180
  expect tab.count(paper) == 0

  tab.pointer_up()
  wait(2s)
  expect caption(tab).size == 5 and not says(tab, "molten")
}

test "pressing twice in haste pulls one proof" {
  tab = open_shop()
  tab.click("Press paper")
  tab.click("Peel it away")
  tab.click("Peel it away")
  wait(3s)
  expect tab.count(paper) == 1 and tab.is_visible("Press paper")
}

test "a proof can be saved as a picture, once there is one" {
  set_time_limit(120s)
  tab = open_shop()
  expect tab.is_disabled("Save")
  _ = print(tab)
  tab.click("Save")
  wait(1s)
  expect tab.downloads().map(file => file.name) == ["proof.png"]
}
