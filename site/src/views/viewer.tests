import test_tabs { BrowserTab, css, wait }
import ../steps {
  hanging, take_down, looking_at, open_shop, ours, peg, press_paper, print, print_in, save,
}

with test_tabs

const whole = css("#whole")

fn place(tab: BrowserTab) -> Text { looking_at(tab)[0] }

test "the keys and the buttons go one proof at a time, and stop at the ends" {
  set_time_limit(5m)
  tab = open_shop()
  print_in(tab, ["Blend", "Rose", "Gold"])
  second = css("#pegs li:nth-child(2) button")
  tab.press_in(second, "enter")
  expect looking_at(tab) == ["2 of 3", ours]

  // The keys work wherever the focus is, even on the button that has just reached its end.
  for target in ["Close", "Older", "The whole proof"] {
    tab.focus(target)
    for (key, wanted) in [
      ("right", 3), ("right", 3), ("left", 2), ("left", 1), ("left", 1), ("right", 2),
    ] {
      tab.press(key)
      expect place(tab) == "{wanted} of 3"
    }
  }

  for (button, wanted) in [("Older", 3), ("Older", 3), ("Newer", 2), ("Newer", 1), ("Newer", 1)] {
    tab.press_in(button, "enter")
    expect place(tab) == "{wanted} of 3"
    expect tab.texts(css(".controls [aria-disabled=true]"))
      == if wanted == 2 { [] } else { [button] }
  }

  tab.press("escape")
  expect looking_at(tab) == [] and tab.is_focused(second)
  tab.click(peg(3))
  expect place(tab) == "3 of 3"
  tab.click("Close")
  expect looking_at(tab) == []
}

test "the proof beside the tray opens its hung copy, whose wash has already spread" {
  set_time_limit(5m)
  tab = open_shop()
  press_paper(tab)
  expect tab.is_disabled(css("figure button"))

  _ = print(tab)
  tab.click(css("#proof"))
  early = save(tab)
  tab.click("Close")
  wait(4s)
  expect save(tab) == early and tab.downloads().all(file => file.name == "proof.png")

  print_in(tab, ["Rose", "Blend"])
  tab.click(css("#proof"))
  expect place(tab) == "2 of 2" and save(tab) == early
}

test "a proof opens whole and as large as it can, and a finger can turn to the next" {
  set_time_limit(5m)
  tab = open_shop(has_touch: true)
  print_in(tab, ["Blend", "Rose"])
  tab.tap(peg(1))
  for (width, height, least) in [
    (1920, 1080, 1400.0), (1280, 800, 1000.0), (800, 390, 380.0), (340, 700, 320.0),
  ] {
    tab.resize(width, height)
    wait(500ms)
    picture = tab.bounding_box(whole)
    expect picture.width >= least and picture.width.is_near(1.5 * picture.height, 1.0)
    others = tab.bounding_boxes(css(".about, dialog button"))
    expect others.all(box => not box.overlaps(picture))
    expect (others + [picture]).all(box => {
      box.x >= 0.0
        and box.y >= 0.0
        and box.x + box.width <= F64(width)
        and box.y + box.height <= F64(height)
    })
  }

  tab.finger_down(whole, 300.0, 100.0)
  tab.finger_move(whole, 20.0, 100.0)
  tab.finger_up()
  wait(500ms)
  expect place(tab) == "2 of 2"
  fitted = tab.bounding_box(whole)
  tab.press_in("The whole proof", "+")
  wait(500ms)
  expect tab.bounding_box(whole).width > fitted.width
  tab.tap("Newer")
  wait(500ms)
  expect place(tab) == "1 of 2" and tab.bounding_box(whole) == fitted
  tab.tap("Close")
  expect looking_at(tab) == []
}

test "taking down asks first, and then shows the next older, or the next newer, or nothing" {
  set_time_limit(5m)
  tab = open_shop()
  print_in(tab, ["Blend", "Rose", "Gold"])
  tab.click(peg(3))
  blend = save(tab)
  tab.press("left")
  tab.press("left")
  gold = save(tab)
  tab.press("right")

  for key in ["escape", "enter"] {
    tab.press_in("Take down", "enter")
    expect tab.is_visible("Take it down") and tab.is_focused("Keep it")
    tab.press("right")
    tab.press(key)
    expect not tab.is_visible("Take it down") and place(tab) == "2 of 3"
  }

  tab.click("Take down")
  tab.click("Keep it")
  expect place(tab) == "2 of 3"

  take_down(tab)
  expect place(tab) == "2 of 2" and tab.is_focused("Take down") and save(tab) == blend
  take_down(tab)
  expect place(tab) == "1 of 1" and save(tab) == gold
  take_down(tab)
  expect looking_at(tab) == [] and hanging(tab) == [] and tab.is_focused(css("#drying"))
  expect tab.is_visible(css("#proof")) and tab.is_disabled(css("figure button"))

  // The same marks can hang again, and don't open by themselves.
  _ = print(tab)
  expect hanging(tab) == [ours] and looking_at(tab) == []
}
