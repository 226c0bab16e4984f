// What the page says about the state of the tray.
import ./engine { Report }
import ./rules/forme { Line }
import ./rules/shop { News }

pub type Remark =
  | fresh
  | molten
  | creeping
  | frozen
  | some_words
  | whole_line
  | pressed
  | pulled
  | own_line
  | fell_short(lines: List<Line>)

pub fn Remark.text(self) -> Text {
  match self {
    :fresh => "Your invitation is set, backwards, as type must be. Draw the flame along a line."
    :molten => "The lead is molten. Quench it, or leave it to cool slowly."
    :creeping => "It is cooling slowly, and beginning to remember…"
    :frozen => "The lead has frozen as it lay. Melt it again, and it may remember."
    :some_words => "Something has surfaced. Melt the rest of that line, or ink it and press paper."
    :whole_line =>
      "An old line has surfaced. Ink it and press paper, then melt it again to go deeper."
    :pressed => "The paper is down. Drag across it to peel it away."
    :pulled => "The proof is pulled. Melt a line, and see what else the lead has held."
    :own_line => "The lead remembers you, too."
    :fell_short(lines) => "{listed(lines)} couldn't finish. Melt any quenched or sealed lead there, or set the type again."
  }
}

// Gives "Line 2", or "Lines 1, 2 and 4".
fn listed(lines: [Line]) -> Text {
  var numbers = lines.map(line => "{Int(line) + 1}")
  last = numbers.pop() else panic("some line fell short")
  if numbers.is_empty() { "Line {last}" } else { "Lines {numbers.join(", ")} and {last}" }
}

pub fn Remark.following(self, report: Report) -> Remark {
  if report.is_stirred { return :molten }
  if report.is_creeping { return :creeping }
  if not report.short_lines.is_empty() { return :fell_short(report.short_lines) }
  match report.news {
    some(News { outcome: :whole_line, job }) => if job == 0 { :own_line } else { :whole_line }
    some(_) => :some_words
    none => if self is :molten | :creeping { :frozen } else { self }
  }
}

test "one line that finishes isn't announced while another is still creeping" {
  news = News { job: 1, outcome: :whole_line }
  report = Report {
    news,
    short_lines: [],
    is_stirred: false,
    is_creeping: true,
    is_still: false,
    has_come_round: false,
    fumes: [],
  }

  expect Remark.creeping.following(report) == :creeping
  expect Remark.creeping.following(Report { ..report, is_creeping: false }) == :whole_line
}
