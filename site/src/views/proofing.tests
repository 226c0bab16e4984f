import test_tabs { css, wait }
import ../steps {
  bright_buttons, caption, color_of, colors, hold, let_cool, open_shop, point, press_paper, print,
  recall, row, rows, save, says, stroke, tray,
}

with test_tabs

const paper = css("#proof")

test "the inked invitation prints the right way round" {
  set_time_limit(120s)
  tab = open_shop()
  expect print(tab) == [
    "TOGETHER WITH THEIR FAMILIES",
    "Nora & Elias",
    "ask the pleasure of your company",
    "at their wedding, on Saturday",
    "the 12th of June, 2027",
  ]
}

test "type that isn't inked leaves the paper blank, and the page says why" {
  tab = open_shop()
  press_paper(tab)
  expect caption(tab) == ["The paper came away blank. Only what is raised and inked will print."]
}

test "Roll ink is the bright button until ink has been rolled or poured on this casting" {
  set_time_limit(120s)
  tab = open_shop()
  expect bright_buttons(tab) == ["Roll ink"]

  // Water isn't ink, and ink can't be poured through paper.
  hold(tab, "Water", 200.0, 470.0, 100ms)
  tab.click("Press paper")
  wait(1s)
  hold(tab, "Ink", 200.0, 470.0, 100ms)
  wait(2s)
  expect bright_buttons(tab) == ["Roll ink"] and tab.is_visible("Press paper")

  hold(tab, "Ink", 200.0, 470.0, 100ms)
  expect bright_buttons(tab) == ["Press paper"]

  steps.start_again(tab)
  expect bright_buttons(tab) == ["Roll ink"]
  tab.click("Roll ink")
  expect bright_buttons(tab) == ["Press paper"]
}

test "ink on the right of the tray prints on the left of the proof" {
  set_time_limit(120s)
  tab = open_shop()
  for y in [150.0, 180.0] { stroke(tab, "Pour rose ink", (450.0, y), (700.0, y)) }
  press_paper(tab)
  expect caption(tab) == ["Nora"]
  columns = List.filled_by(60, i => 144.0 + 8.0 * F64(i))
  printed = columns.filter(x => color_of(tab, paper, x, 175.0).g < 140)
  expect printed.size >= 5 and printed.all(x => x < 384.0)
}

test "a recalled line prints in place of the couple's" {
  set_time_limit(120s)
  tab = open_shop()
  steps.dawdle(tab, rows[1])
  let_cool(tab)
  expect print(tab)[..3]
    == ["TOGETHER WITH THEIR FAMILIES", "Loss of the Merrow", "ask the pleasure of your company"]
}

test "an old word isn't misread as a shorter one of the couple's that stood in its place" {
  set_time_limit(5m)
  tab = open_shop(address: "/?seed=4")
  for _ in 0..3 { recall(tab, [rows[3]]) }
  expect print(tab)[3] == "after the Curlew comes home."
}

test "the paper can be peeled by hand, and the flame doesn't reach through it" {
  set_time_limit(120s)
  tab = open_shop()
  tab.click("Roll ink")
  tab.click("Press paper")
  wait(2s)
  expect tab.is_disabled("Roll ink")
  point(tab, 30.0, rows[2])
  tab.pointer_down()
  point(tab, 400.0, rows[2])
  wait(1s)
  expect color_of(tab, tray, 100.0, 480.0).g < 40 and color_of(tab, tray, 300.0, 480.0).g > 180
  expect tab.count(paper) == 0

  tab.pointer_up()
  wait(2s)
  expect caption(tab).size == 5 and not says(tab, "molten")
}

test "nothing creeps while the paper is down, and the line carries on once it's peeled away" {
  set_time_limit(5m)
  tab = open_shop()
  steps.sweep(tab, "Flame", rows[1])
  tab.click("Press paper")
  wait(20s)
  expect says(tab, "The paper is down.") and steps.weights(tab)[1] == "0 g"

  tab.click("Peel it away")
  wait(1500ms)
  expect caption(tab)[0].starts_with("The paper came away blank.")
  wait(20s)
  expect says(tab, "An old line has surfaced.")
  expect print(tab)[1] == "Loss of the Merrow"
}

test "pressing twice in haste pulls one proof" {
  tab = open_shop()
  tab.click("Press paper")
  tab.click("Peel it away")
  tab.click("Peel it away")
  wait(3s)
  expect tab.count(paper) == 1 and tab.is_visible("Press paper")
}

test "a proof can be saved as a picture, once there is one" {
  set_time_limit(120s)
  tab = open_shop()
  expect tab.is_disabled("Save")
  _ = print(tab)
  tab.click("Save")
  wait(1s)
  expect tab.downloads().map(file => file.name) == ["proof.png"]
}

test "the saved picture is the latest proof, and mirrors what the roller was seen to ink" {
  set_time_limit(5m)
  tab = open_shop()
  press_paper(tab)
  expect save(tab).bytes.all(byte => byte > 220)

  stroke(tab, "Lace", (80.0, 468.0), (160.0, 468.0))
  hold(tab, "Rice", 600.0, 460.0, 500ms)
  hold(tab, "Wax", 520.0, rows[1], 300ms)
  tab.hover("Roll ink")
  wait(3s)

  // These cross the names and their seal, the lace, the rice, and all five lines.
  cuts = [
    row(175, 140, 630),
    row(468, 56, 180),
    row(484, 540, 660),
    List.filled_by(400, y => (300, 40 + y)),
  ]
  dry = cuts.map(cut => colors(tab, tray, cut))
  _ = print(tab)
  wait(4s)
  saved = save(tab)
  expect (saved.width, saved.height) == (768, 512)
  for number, cut in cuts {
    var inked = List<Int>(), bare = List<Int>()
    for i, color in colors(tab, tray, cut) {
      shade = saved.at(767 - cut[i].0, cut[i].1).min() else 0
      if color == dry[number][i] { bare.push(shade) } else { inked.push(shade) }
    }

    // The thin edge of a thread or a grain prints only faintly.
    expect inked.size > 20 and inked.count(shade => shade < 170) * 3 > inked.size * 2
    expect bare.all(shade => shade >= 150)
  }

  // It's also just what the page shows.
  spots = List.filled_by(300, i => (20 + i * 97 % 728, 20 + i * 61 % 472))
  expect colors(tab, paper, spots) == spots.map(((x, y)) => saved.at(x, y))
}

test "the print is the right way round on paper that's half peeled" {
  set_time_limit(120s)
  tab = open_shop()
  hold(tab, "Lace", 100.0, 468.0, 100ms)
  hold(tab, "Pour rose ink", 100.0, 468.0, 100ms)
  tab.click("Press paper")
  wait(1s)
  point(tab, 600.0, 60.0)
  tab.pointer_down()
  wait(2s)

  // The fold is at 300, so what lay on column 100 has been turned over to 500.
  shown = colors(tab, tray, row(468, 350, 590))
  dark = List.filled_by(240, i => 350 + i).filter(x => shown[x - 350][1] < 140)
  expect dark.size >= 4 and dark.all(x => 477 <= x <= 522)
}
