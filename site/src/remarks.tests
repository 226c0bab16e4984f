import random
import ./engine { Engine }
import ./rules/forme { Line }
import ./rules/grid { Point }
import ./rules/samples
import ./rules/tools { Dab, Tool }

// An engine and its remark. Each line has one short word, so that cooling is quick to simulate.
type Bench { engine: Engine, remark: Remark = :fresh }

fn Bench.new() -> Bench {
  jobs = ["ours", "lost"].map(text => Line.all.map(line => samples.stencil(line, text)))
  Bench { engine: engine.start(jobs, []) }
}

fn Bench.tick(edit self, dabs: [Dab]) {
  @remark = @remark.following(engine.advance(edit @engine, dabs))
}

fn Bench.pass(edit self, ticks: Int) {
  for _ in 0..ticks { @tick([]) }
}

// Uses a tool on the word of a line, counting from 1.
fn Bench.use(edit self, tool: Tool, number: Int) {
  at = Point { x: 384.0, y: F64(Line.all[number - 1].baseline - 10) }
  @tick(List.filled(8, Dab { tool, at }))
}

// Lets everything cool, and returns what's said then.
fn Bench.cool(edit self) -> Text {
  @pass(12)
  for _ in 0..1500 {
    if @remark is not :molten | :creeping { return @remark.text() }
    @tick([])
  }

  panic("the lead never cooled")
}

fn fell_short(lines: Str) -> Text {
  "{lines} couldn't finish. Melt any quenched or sealed lead there, or set the type again."
}

const surfaced =
  "An old line has surfaced. Ink it and press paper, then melt it again to go deeper."

// A word that's sealed can't finish, and any other can.
test "a cooling names just the lines that couldn't finish, in whatever order they were melted" {
  set_time_limit(5m)
  (sealed, wanted): (List<Int>, Text) = each(
    ([], surfaced),
    ([1], fell_short("Line 1")),
    ([5], fell_short("Line 5")),
    ([2, 4], fell_short("Lines 2 and 4")),
    ([1, 2, 4], fell_short("Lines 1, 2 and 4")),
    ([1, 2, 3, 4, 5], fell_short("Lines 1, 2, 3, 4 and 5")),
  )
  var dice = random.new(sealed.sum()), bench = Bench()
  for number in sealed { bench.use(:wax, number) }
  bench.pass(130)

  var order = [1, 2, 3, 4, 5]
  dice.shuffle(edit order)
  for number in order {
    bench.use(:flame, number)
    bench.pass(dice.below(40))
  }

  expect bench.cool() == wanted
}

// Line 2 has fallen short, and a flame is keeping line 5 molten.
fn with_line_2_short() -> Bench {
  var bench = Bench()
  bench.use(:wax, 2)
  bench.pass(130)
  bench.use(:flame, 2)
  keep_line_5_molten(edit bench)
  bench
}

// This takes longer than any other line does to cool and creep.
fn keep_line_5_molten(edit bench: Bench) {
  for _ in 0..8 {
    bench.pass(60)
    bench.use(:flame, 5)
  }
}

test "a line that fell short is named though the cooling ends in a quenching, and not after the next" {
  set_time_limit(120s)
  var bench = with_line_2_short()
  expect bench.remark == :molten
  bench.use(:water, 5)
  expect bench.cool() == fell_short("Line 2")

  bench.use(:flame, 3)
  expect bench.cool() == surfaced
}

test "a line that fell short isn't named if it has since crept to its end" {
  set_time_limit(120s)
  var bench = with_line_2_short()
  bench.use(:brush, 2)
  bench.use(:flame, 2)
  keep_line_5_molten(edit bench)
  bench.use(:water, 5)
  expect bench.cool() == "The lead has frozen as it lay. Melt it again, and it may remember."
}
