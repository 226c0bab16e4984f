// What the page says about the state of the tray.
import ./engine { Report }
import ./rules/shop { News }

pub table Remark | text: Str {
  fresh          | "Your invitation is set, backwards, as type must be. Draw the flame along a line."
  molten         | "The lead is molten. Quench it, or leave it to cool slowly."
  creeping       | "It is cooling slowly, and beginning to remember…"
  frozen         | "The lead has frozen as it lay. Melt it again, and it may remember."
  some_words     | "Something has surfaced. Melt the rest of that line, or ink it and press paper."
  whole_line     | "An old line has surfaced. Ink it and press paper, then melt it again to go deeper."
  pressed        | "The paper is down. Drag across it to peel it away."
  pulled         | "The proof is pulled. Melt a line, and see what else the lead has held."
  own_line       | "The lead remembers you, too."
  fell_short     | "An old word couldn't finish. Melt any quenched or sealed lead, or set the type again."
}

pub fn Remark.following(self, report: Report) -> Remark {
  if report.is_stirred { return :molten }
  if report.is_creeping { return :creeping }
  if report.news is some(news) { return remark_on(news) }
  if self is :molten | :creeping { :frozen } else { self }
}

fn remark_on(news: News) -> Remark {
  match news.outcome {
    :fell_short => :fell_short
    :some_words => :some_words
    :whole_line => if news.job == 0 { :own_line } else { :whole_line }
  }
}

test "one line that finishes isn't announced while another is still creeping" {
  news = News { job: 1, outcome: :whole_line }
  report = Report { news, is_stirred: false, is_creeping: true, is_still: false, fumes: [] }
  expect Remark.creeping.following(report) == :creeping
  expect Remark.creeping.following(Report { ..report, is_creeping: false }) == :whole_line
}
