import test_tabs { BrowserTab, becomes_true, css, wait }
import ./steps {
  hanging, looking_at, open_shop, ours, peg, print, print_in, recall, reload, rows, save, take_down,
  wreck,
}

with test_tabs

fn set_type(tab: BrowserTab, field: Str, text: Str) {
  tab.type(field, text)
  tab.press("enter")
  wait(200ms)
}

test "proofs outlast a reload and a new date, just as they were, on their own couple's line" {
  set_time_limit(10m)
  tab = open_shop()
  _ = print(tab)
  wait(4s)
  first = save(tab)
  recall(tab, [rows[1]])
  tab.click("Roll ink")
  tab.click("Press paper")
  wait(2s)
  tab.click("Peel it away")
  expect becomes_true(2s, () => hanging(tab).size == 2)
  wait(1s)
  reload(tab)
  expect hanging(tab) == [wreck, ours]

  tab.click(peg(1))
  expect looking_at(tab) == ["1 of 2", wreck]
  for _ in 0..2 {
    tab.press("right")
    expect looking_at(tab) == ["2 of 2", ours]
  }

  expect save(tab) == first
  tab.press("escape")

  // Looking isn't using the tray, so nothing is asked.
  set_type(tab, "Your name", "Ann")
  expect tab.address().starts_with("/?first=Ann") and hanging(tab) == []
  tab.type("The day", "2028-07-01")
  set_type(tab, "Your name", "Nora")
  expect tab.address().contains("2028-07-01") and hanging(tab) == [wreck, ours]
  set_type(tab, "Their name", "Eli")
  expect hanging(tab) == []
  expect hanging(open_shop(address: "/?seed=8")) == []
}

test "two tabs share a line, and neither loses the other's proofs" {
  set_time_limit(10m)
  (one, other) = (open_shop(), open_shop())
  _ = print(one)
  recall(other, [rows[1]])
  _ = print(other)
  for tab in [one, other] {
    expect hanging(tab) == [wreck, ours]
    reload(tab)
    expect hanging(tab) == [wreck, ours]
  }

  // One that's taken down elsewhere goes here too, and the next save doesn't bring it back.
  for tab in [one, other] { tab.click(peg(2)) }
  take_down(one)
  expect looking_at(other) == ["1 of 1", wreck]
  other.click("Close")
  print_in(other, ["Rose"])
  reload(one)
  expect hanging(one) == [ours, wreck]
}

test "proofs that are peeled at the same moment all hang, but the same marks only once" {
  set_time_limit(10m)
  tabs = [open_shop(), open_shop(), open_shop()]
  for number, tab in tabs {
    for button in [["Rose", "Gold", "Rose"][number], "Roll ink", "Press paper"] {
      tab.click(button)
    }
  }

  wait(2s)
  for tab in tabs { tab.click("Peel it away") }
  wait(2s)
  for tab in tabs {
    expect hanging(tab) == [ours, ours]
    reload(tab)
    expect hanging(tab) == [ours, ours]
  }

  tabs[0].click(peg(1))
  for _ in 0..2 { take_down(tabs[0]) }
  for tab in tabs {
    expect hanging(tab) == []
    reload(tab)
    expect hanging(tab) == []
  }
}

const warning = "This browser couldn't keep a proof. Save it before you leave."

test "a proof that can't be stored hangs for this visit, and the page says so" {
  set_time_limit(10m)
  tab = open_shop()
  _ = print(tab)
  expect not tab.is_visible(warning)
  tab.set_storage_full(true)
  recall(tab, [rows[1]])
  _ = print(tab)
  expect hanging(tab) == [wreck, ours] and tab.is_visible(warning)
  expect tab.texts(css("#pegs li")) == ["Not kept", ""]
  wait(4s)
  beside = save(tab)
  tab.click("Loss of the Merrow")
  expect looking_at(tab) == ["1 of 2", wreck] and save(tab) == beside
  tab.click("Close")

  tab.type("Seed", "8")
  steps.start_again(tab)
  expect hanging(tab) == [] and tab.is_visible(warning)
  set_type(tab, "Seed", "7")
  expect hanging(tab) == [wreck, ours]

  reload(tab)
  expect hanging(tab) == [ours] and not tab.is_visible(warning)
}

test "with storage full, proofs can still be taken down, and the warning goes with its proof" {
  set_time_limit(5m)
  tab = open_shop()
  _ = print(tab)
  tab.set_storage_full(true)
  print_in(tab, ["Rose"])
  expect tab.is_visible(warning)
  tab.click(peg(1))
  for _ in 0..2 { take_down(tab) }
  expect hanging(tab) == [] and not tab.is_visible(warning)
  reload(tab)
  expect hanging(tab) == []
}

test "words from before there was a drying line are plain text, and nothing hangs" {
  tab = open_shop()
  words = [0, 1, 2, 3].map(index => "\{\"job\":1,\"line\":1,\"index\":{index}}").join(",")
  tab.store(:local, "notebook", "[\{\"past\":\"7\\nNora\\nElias\",\"words\":[{words}]}]")
  reload(tab)
  expect tab.texts(css("ol span:not(.gap)")) == ["Loss", "of", "the", "Merrow"]
  expect tab.count(css("ol button")) == 0 and hanging(tab) == []
}

// Stores proofs as this version does, so that a later one which couldn't find them fails here.
fn store_copies(tab: BrowserTab, count: Int, picture: [u8]) {
  for number in 1..=count {
    label = `{"marks":"N","hung_at":N,"caption":"Proof N","old_lines":[]}`.replace("N", "{number}")
    tab.store_file("proofs/7\nNora\nElias\n{label}", picture)
  }
}

test "forty proofs scroll sideways, in order, and a file that can't be read is left alone" {
  set_time_limit(5m)
  tab = open_shop()
  _ = print(tab)
  tab.click(peg(1))
  picture = save(tab)
  store_copies(tab, 39, tab.downloads()[0].body)
  damaged = "proofs/7\nNora\nElias\nnot a label"
  tab.store_file(damaged, "?".bytes)
  reload(tab)
  expect hanging(tab) == [ours] + List.filled_by(39, i => "Proof {39 - i}")
  for width in [1280, 340] {
    tab.resize(width, 800)
    expect tab.overflows_horizontally(css("#pegs")) and not tab.overflows_horizontally(css("html"))
  }

  tab.click(peg(40))
  expect looking_at(tab) == ["40 of 40", "Proof 1"] and save(tab) == picture
  take_down(tab)
  expect looking_at(tab) == ["39 of 39", "Proof 2"] and tab.stored_file(damaged) is not none
}

test "looking at a proof writes down none of its words" {
  tab = open_shop()
  label = `{"marks":"1","hung_at":1,"caption":"Loss","old_lines":["Loss of the Merrow"]}`
  tab.store_file("proofs/7\nNora\nElias\n{label}", [])
  reload(tab)
  tab.click(peg(1))
  expect looking_at(tab) == ["1 of 1", "Loss"]
  tab.click("Close")
  expect tab.count(css("ol span:not(.gap)")) == 0 and tab.stored(:local, "notebook") is none
}
