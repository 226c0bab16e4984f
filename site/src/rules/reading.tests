import random
import ./ink
import ./samples { stencil }
import ./tray { Tray }

// These letters differ by one bar, so words often resemble each other, or fit inside one another.
fn lookalikes(edit dice: random.Rng) -> Text {
  words = List.filled_by(
    5,
    _ => List.filled_by(dice.between(1, 4), _ => ["o", "g", "n"][dice.below(3)]).join(""),
  )
  words.join(" ")
}

test "a clean proof is read as just the words that printed it, whatever else the line has held" {
  set_time_limit(120s)
  var dice = random.new(each(0..12))
  texts = List.filled_by(4, _ => lookalikes(edit dice))
  jobs = texts.map(text => Line.all.map(line => stencil(line, text)))
  begun = Set.of(List.filled_by(4, job => (job, Line.third)))
  for job, text in texts {
    var tray = Tray(forme.cast([stencil(:third, text)]))
    ink.roll(edit tray, grid.inside)
    transcript = transcribe(press.pull(tray), jobs, begun)
    expect transcript.lines == [text]
    for index in 0..5 { expect transcript.found.has(WordId { job, line: 2, index }) }
    for id in transcript.found {
      expect text.split(' ').list().has(jobs[id.job][id.line].words[id.index].text)
    }
  }
}
