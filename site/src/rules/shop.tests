import ./grid { Point }
import ./samples { middle, stencil, sweep }
import ./tools { Tool }

fn job(third_line: Str) -> Forme {
  Line.all.map(line => stencil(line, if line == :third { third_line } else { third_line[..3] }))
}

fn small_shop() -> Shop {
  Shop([job("our wedding day"), job("a ship is lost"), job("my grey dog")], [])
}

fn read_proof(edit shop: Shop) -> List<Text> {
  shop.roll_ink(grid.inside)
  shop.pull_proof().1
}

fn melt_and_cool(edit shop: Shop) -> News {
  for at in sweep(middle.y) { shop.apply(Dab { tool: :flame, at }) }
  for _ in 0..600 {
    if shop.advance() is some(news) { return news }
  }

  panic("nothing surfaced")
}

test "a line recalls each old job in turn, and then the couple's own" {
  set_time_limit(120s)
  var shop = small_shop()
  expect read_proof(edit shop) == ["our", "our", "our wedding day", "our", "our"]
  for (number, text) in [(1, "a ship is lost"), (2, "my grey dog"), (0, "our wedding day")] {
    expect melt_and_cool(edit shop) == News { job: number, outcome: :whole_line }
    expect shop.is_read(number, :third) == (number == 0)
    expect read_proof(edit shop) == ["our", "our", text, "our", "our"]
    expect shop.is_read(number, :third)
  }
}

test "a word that an old job shares with the couple's isn't found before its time" {
  var shop = Shop([job("our wedding day"), job("our darkest day")], [])
  expect read_proof(edit shop)[2] == "our wedding day"
  expect shop.found.all(word => word.job == 0)
}

test "a word that leaves no mark is found with the rest of its line, and no sooner" {
  var ours = job("our wedding day")
  edit line = ours[2]
  for offset in 0..line.coverage.size {
    if line.words[1].left <= offset % grid.width < line.words[1].right { line.coverage[offset] = 0 }
  }

  var shop = Shop([ours, job("my grey dog")], [])
  shop.roll_ink(Patch { ..grid.inside, right: 330 })
  expect shop.pull_proof().1 == ["day"]
  expect shop.found.keys() == [WordId { job: 0, line: 2, index: 2 }]
  expect read_proof(edit shop)[2] == "our day" and shop.is_read(0, :third)
}

test next_job {
  1, [false, false, false, false] => 2
  1, [false, false, true, false]  => 3
  3, [false, true, false, false]  => 2
  3, [false, true, true, false]   => 0
  0, [true, true, true, false]    => 3
  1, [false, true, true, true]    => 2
  3, [false, true, true, true]    => 0
}

data Move { tool: Tool, x: u8, y: u8 }
type Moves = List<Move> where it.size <= 6

// The moves reach past every wall, and lean toward the corners.
test "no pouring, anywhere, panics or puts lead on the wall" (moves: Moves) {
  set_time_limit(120s)
  var shop = small_shop()
  for move in moves {
    at = Point { x: 3.2 * F64(move.x) - 20.0, y: 2.2 * F64(move.y) - 20.0 }
    for _ in 0..15 {
      shop.apply(Dab { tool: move.tool, at })
      _ = shop.advance()
    }
  }

  expect grid.inside.cells().sum(cell => Int(shop.tray.lead.depths[cell])) == shop.weight_as_cast
}
