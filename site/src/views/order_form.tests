import test_tabs { BrowserTab, css, role, wait }
import ../steps { caption, open_shop, print, recall, rows, says, sweep }

with test_tabs

fn is_asking(tab: BrowserTab) -> Bool {
  tab.is_visible("Keep my tray") and tab.is_visible("Start again")
}

test "the names and the date are set in type, and kept in the address" {
  set_time_limit(120s)
  tab = open_shop()
  tab.type("Your name", " Zoë  Ann ")
  tab.type("Their name", "Иван")
  tab.type("The day", "2028-02-29")
  tab.type("Seed", "12")
  tab.click("Set the type")
  wanted: List<Text> = [
    "Zoë Ann & Иван",
    "ask the pleasure of your company",
    "at their wedding, on Tuesday",
    "the 29th of February, 2028",
  ]
  expect print(tab)[1..] == wanted

  tab.reload()
  expect tab.value("Your name") == "Zoë Ann" and tab.value("Seed") == "12"
  expect print(tab)[1..] == wanted
}

test "a half-filled form says what it needs, and leaves the tray alone" {
  tab = open_shop()
  sweep(tab, "Flame", rows[2])
  for (field, text, problem) in [
    ("Seed", "", "Choose a seed from 1 to 9999."),
    ("The day", "", "The printer needs a date."),
    ("Their name", " ", "The printer needs two names, of up to 24 letters each."),
    (
      "Their name",
      "Wolfeschlegelsteinhausenb",
      "The printer needs two names, of up to 24 letters each.",
    ),
  ] {
    tab.type(field, text)
    tab.click("Set the type")
    expect tab.texts(role(:alert)) == [problem]
  }

  expect says(tab, "molten") and tab.address() == "/"
}

test "the longest names still print legibly" {
  set_time_limit(120s)
  (first, second) = ("W".repeat(24), "Wolfeschlegelsteinhausen")
  tab = open_shop(address: "/?first={first}&second={second}")
  expect print(tab)[1] == "{first} & {second}"
}

test "what's wrong in an address is replaced, and the rest is kept" {
  tab = open_shop(address: "/?first=%20&second=Ada&date=2027-02-30&seed=0")
  values = ["Your name", "Their name", "The day", "Seed"].map(field => tab.value(field))
  expect values == ["Nora", "Ada", "2027-06-12", "7"]
}

test "setting the type while paper is on its way, or down, starts afresh" {
  tab = open_shop()
  tab.click("Roll ink")
  tab.click("Press paper")
  wait(each(100ms, 2s))
  tab.click("Set the type")
  tab.click("Start again")
  wait(3s)
  expect tab.is_visible("Press paper") and says(tab, "Your invitation is set")
  expect tab.count(css("#proof")) == 0
}

test "Enter asks before it throws away a tray and its proof, and Enter again keeps them" {
  set_time_limit(5m)
  tab = open_shop()
  recall(tab, [rows[1]])
  expect print(tab)[1] == "Loss of the Merrow"

  tab.type("Your name", "Ann")
  tab.press("enter")
  expect is_asking(tab)
    and tab.has_text(css("dialog"), "The tray will go. Your proofs stay on their drying line.")
  tab.press("enter")
  expect not is_asking(tab) and tab.is_visible(css("#proof"))
  expect caption(tab)[1] == "Loss of the Merrow"
  expect tab.address() == "/" and tab.value("Your name") == "Ann"
  expect print(tab)[1] == "Loss of the Merrow"

  tab.click("Set the type")
  tab.click("Start again")
  expect tab.count(css("#proof")) == 0
  expect print(tab)[1] == "Ann & Elias"
  expect open_shop().texts(css("ol span:not(.gap)")) == ["Loss", "of", "the", "Merrow"]
}

test "an untouched tray is set at once, a problem comes before the question, and Escape keeps" {
  set_time_limit(120s)
  tab = open_shop()
  tab.click("Wax")
  tab.type("Your name", "Ann")
  tab.press("enter")
  expect not is_asking(tab) and tab.address() == "/?first=Ann&second=Elias&date=2027-06-12&seed=7"

  tab.click("Roll ink")
  tab.type("Seed", "")
  tab.click("Set the type")
  expect tab.texts(role(:alert)) == ["Choose a seed from 1 to 9999."] and not is_asking(tab)

  tab.type("Seed", "7")
  tab.click("Set the type")
  expect is_asking(tab) and tab.count(css("form p")) == 0
  tab.press("escape")
  expect not is_asking(tab)
  steps.press_paper(tab)
  expect caption(tab)[1] == "Ann & Elias"
}

// Uses one thing on the tray, as briefly as it can be used.
fn use(tab: BrowserTab, thing: Str) {
  match thing {
    "Roll ink" | "Press paper" => tab.click(thing)
    "Space" => tab.press_in(steps.tray, "space")
    else => {
      tab.click(thing)
      tab.click(steps.tray)
    }
  }
}

// With no wait, the tray hasn't had a tick yet. After two seconds, the roller has finished.
test "whatever was used on a casting, and however lately, that casting alone is asked about" {
  set_time_limit(10m)
  tab = open_shop()
  pause = each(0s, 2s)
  things: List<Text> = [
    "Flame", "Water", "Ink", "Wax", "Lace", "Rice", "Brush", "Space", "Roll ink", "Press paper",
  ]
  for seed, thing in things {
    use(tab, thing)
    if pause > 0s { wait(pause) }
    address = tab.address()
    tab.type("Seed", "{seed + 10}")
    tab.press("enter")
    expect is_asking(tab)
    tab.click("Keep my tray")
    expect not is_asking(tab) and tab.address() == address

    tab.click("Set the type")
    tab.click("Start again")
    expect tab.address().ends_with("seed={seed + 10}")

    // Passing over the new tray isn't using it.
    steps.point(tab, 300.0, 200.0)
    wait(100ms)
    tab.type("Seed", "7")
    tab.press("enter")
    expect not is_asking(tab) and tab.address().ends_with("seed=7")
  }
}

test "a right click and Ctrl+Space don't use the tray, so the type is set without a question" {
  set_time_limit(120s)
  tab = open_shop()
  tab.right_click(steps.tray)
  tab.press_in(steps.tray, "ctrl+space")
  wait(2s)
  expect tab.texts(css("#total")) == ["1,674 g"]

  tab.type("Your name", "Ann")
  tab.press("enter")
  wait(200ms)
  expect not is_asking(tab) and tab.texts(css("#total")) == ["1,647 g"]
}

test "a year before the first is a wrong date in an address, and the first isn't" {
  set_time_limit(120s)
  tab = open_shop(address: "/?second=Ada&date=0000-01-01")
  expect tab.value("The day") == "2027-06-12"
  lines = print(tab)
  expect (lines[1], lines[4]) == ("Nora & Ada", "the 12th of June, 2027")

  earliest = open_shop(address: "/?date=0001-01-01")
  expect earliest.value("The day") == "0001-01-01"
  expect print(earliest)[3..] == ["at their wedding, on Monday", "the 1st of January, 1"]

  earliest.click("Set the type")
  earliest.click("Start again")
  expect earliest.address() == "/?first=Nora&second=Elias&date=0001-01-01&seed=7"
}

test "the last year is kept in an address, and any after it is replaced" {
  (date, shown) = each(("9999-12-31", "9999-12-31"), ("10000-01-01", "2027-06-12"))
  expect open_shop(address: "/?date={date}").value("The day") == shown
}
