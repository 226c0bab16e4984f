import test_tabs { BrowserTab, css }
import ../steps { open_shop, print, recall, rows, says }

with test_tabs

const keep_melting = "That is the whole story. Keep melting, and the lead will come round to yours."
const come_round = "That is the whole story, and the lead has come round to yours."

fn slip(tab: BrowserTab, number: Int) -> Text {
  tab.texts(css("ol li:nth-child({number}) span:not(.gap)")).join(" ")
}

fn progress(tab: BrowserTab) -> Text { tab.texts(css("#progress"))[0] }

test "a line is written down once it's printed, and is kept for its own seed" {
  set_time_limit(120s)
  tab = open_shop()
  recall(tab, [rows[4]])
  expect slip(tab, 2) == ""
  _ = print(tab)
  expect List.filled_by(5, i => slip(tab, i + 1)) == ["", "Edwin was not among them.", "", "", ""]

  tab.type("Seed", "8")
  tab.click("Set the type")
  tab.click("Start again")
  expect slip(tab, 2) == ""

  // Back with the first seed, the line carries on from where it had got to.
  again = open_shop()
  expect progress(again) == "1 of 25 lines read. It remembers them out of order."
  recall(again, [rows[4]])
  expect print(again)[4] == "Please send word to the old mill."
}

test "five meltings tell the whole story, and a sixth brings back the invitation" {
  set_time_limit(40m)
  tab = open_shop()
  var headlines = List<Text>()
  for _ in 0..5 {
    recall(tab, rows)
    headlines.push(print(tab)[1])
  }

  expect headlines == [
    "Loss of the Merrow", "A Grey Lurcher", "Elias & Edwin", "Who Knows Him?", "Fifty Years Wed",
  ]
  expect progress(tab) == keep_melting
  expect slip(tab, 1).starts_with("WITH GREAT JOY, OCTOBER 1877 Elias & Edwin will marry")
  expect slip(tab, 5).ends_with("so he asked Elias again. Every dog since has been Skipper.")

  recall(tab, rows)
  expect says(tab, "The lead remembers you, too.")
  expect progress(tab) == come_round
  expect print(tab)[1..3] == ["Nora & Elias", "ask the pleasure of your company"]
  expect progress(tab) == come_round

  steps.start_again(tab)
  expect progress(tab) == keep_melting
}
