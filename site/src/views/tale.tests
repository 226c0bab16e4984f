import test_tabs { BrowserTab, css, wait }
import ../steps {
  hanging, let_cool, looking_at, open_shop, ours, print, recall, rows, says, stroke, take_down,
  wreck,
}

with test_tabs

const keep_melting = "That is the whole story. Keep melting, and the lead will come round to yours."
const come_round = "That is the whole story, and the lead has come round to yours."

fn slip(tab: BrowserTab, number: Int) -> Text {
  tab.texts(css("ol li:nth-child({number}) span:not(.gap)")).join(" ")
}

fn progress(tab: BrowserTab) -> Text { tab.texts(css("#progress"))[0] }

test "a line is written down once it's printed, and is kept for its own seed" {
  set_time_limit(120s)
  tab = open_shop()
  recall(tab, [rows[4]])
  expect slip(tab, 2) == ""
  _ = print(tab)
  expect List.filled_by(5, i => slip(tab, i + 1)) == ["", "Edwin was not among them.", "", "", ""]

  tab.type("Seed", "8")
  tab.click("Set the type")
  tab.click("Start again")
  expect slip(tab, 2) == ""

  // Back with the first seed, the line carries on from where it had got to.
  again = open_shop()
  expect progress(again) == "1 of 25 lines read. It remembers them out of order."
  recall(again, [rows[4]])
  expect print(again)[4] == "Please send word to the old mill."
}

// The lines on the slips that open a proof.
fn links(tab: BrowserTab) -> List<Text> { tab.texts(css("ol p button")) }

const hands = "Nine hands were brought ashore."

test "a line opens the oldest hung proof that has it, and stays read when there's none" {
  set_time_limit(10m)
  tab = open_shop()
  _ = print(tab)
  for row in [rows[1], rows[3]] {
    recall(tab, [row])
    _ = print(tab)
  }

  expect links(tab) == ["Loss of the Merrow", hands]
  tab.click(hands)
  expect looking_at(tab)[0] == "1 of 3"
  tab.press("escape")
  tab.press_in("Loss of the Merrow", "enter")
  expect looking_at(tab) == ["2 of 3", wreck]

  tab.click("Take down")
  tab.press("escape")
  expect looking_at(tab) == ["2 of 3", wreck]
  take_down(tab)
  expect looking_at(tab) == ["2 of 2", ours]
  tab.click("Close")

  tab.click("Loss of the Merrow")
  expect looking_at(tab)[0] == "1 of 2"
  take_down(tab)
  tab.click("Close")
  expect links(tab) == [] and slip(tab, 2) == "Loss of the Merrow {hands}"
  expect progress(tab).starts_with("2 of 25 lines read") and hanging(tab) == [ours]
  steps.reload(tab)
  expect progress(tab).starts_with("2 of 25 lines read") and hanging(tab) == [ours]
}

test "a line that's read in one tab is written down in another, whose tray stays as it was cast" {
  set_time_limit(5m)
  (one, other) = (open_shop(), open_shop())
  steps.sweep(one, "Flame", rows[1])
  wait(20s)
  _ = print(one)
  expect progress(other).starts_with("1 of 25 lines read.")
  expect links(other) == ["Loss of the Merrow"]
  other.click("Loss of the Merrow")
  expect looking_at(other) == ["1 of 1", wreck]
  expect steps.weights(other) == ["1,674 g", "0 g", "0 g"]
}

test "words from part of a line are written down, and open nothing" {
  set_time_limit(5m)
  tab = open_shop()
  for tool in ["Flame", "Water"] { stroke(tab, tool, (280.0, rows[1]), (490.0, rows[1])) }
  wait(8s)
  stroke(tab, "Flame", (20.0, rows[1]), (240.0, rows[1]))
  stroke(tab, "Flame", (530.0, rows[1]), (748.0, rows[1]))
  let_cool(tab)
  _ = print(tab)
  expect hanging(tab) == [steps.with_headline("Loss & Merrow")]
  expect slip(tab, 2) == "Loss Merrow" and links(tab) == []
}

fn slips_that_are_proofs(tab: BrowserTab) -> List<Int> {
  [1, 2, 3, 4, 5].filter(number => tab.count(css("ol li:nth-child({number}) img")) == 1)
}

const notice =
  "NOTICE, NOVEMBER 1877 / Loss of the Merrow / on Widow Bank, in sight of home. / {hands}"
    + " / Edwin was not among them."

test "a proof of a whole job takes its slip's place, for as long as it hangs" {
  set_time_limit(40m)
  tab = open_shop()
  recall(tab, rows)
  expect print(tab).join(" / ") == notice and slips_that_are_proofs(tab) == [2]
  expect slip(tab, 2) == notice.replace(" / ", " ")

  steps.start_again(tab)
  expect tab.count(css("#proof")) == 0
  expect hanging(tab) == [notice] and slips_that_are_proofs(tab) == [2]
  tab.click("Your proof of Loss of the Merrow")
  expect looking_at(tab) == ["1 of 1", notice]
  take_down(tab)
  expect looking_at(tab) == [] and slips_that_are_proofs(tab) == [] and links(tab) == []
  expect slip(tab, 2) == notice.replace(" / ", " ")

  for _ in 0..4 {
    recall(tab, rows)
    _ = print(tab)
  }

  expect slips_that_are_proofs(tab) == [1, 3, 4, 5] and progress(tab) == keep_melting
  recall(tab, [rows[1]])
  expect progress(tab) == come_round
}

test "five meltings tell the whole story, and a sixth brings back the invitation" {
  set_time_limit(40m)
  tab = open_shop()
  var headlines = List<Text>()
  for _ in 0..5 {
    recall(tab, rows)
    headlines.push(print(tab)[1])
  }

  expect headlines == [
    "Loss of the Merrow", "A Grey Lurcher", "Elias & Edwin", "Who Knows Him?", "Fifty Years Wed",
  ]
  expect progress(tab) == keep_melting
  expect slip(tab, 1).starts_with("WITH GREAT JOY, OCTOBER 1877 Elias & Edwin will marry")
  expect slip(tab, 5).ends_with("so he asked Elias again. Every dog since has been Skipper.")

  recall(tab, rows)
  expect says(tab, "The lead remembers you, too.")
  expect progress(tab) == come_round
  expect print(tab)[1..3] == ["Nora & Elias", "ask the pleasure of your company"]
  expect progress(tab) == come_round

  steps.start_again(tab)
  expect progress(tab) == keep_melting
}
