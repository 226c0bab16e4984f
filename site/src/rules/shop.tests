import random
import ./grid { Point }
import ./presswork { Presswork }
import ./samples { lead_in, middle, stencil, sweep }
import ./tools { Tool }
import ./tray { Pigment }

fn job(third_line: Str) -> Forme {
  Line.all.map(line => stencil(line, if line == :third { third_line } else { third_line[..3] }))
}

fn small_shop() -> Shop {
  Shop([job("our wedding day"), job("a ship is lost"), job("my grey dog")], [])
}

fn read_proof(edit shop: Shop) -> List<Text> {
  shop.roll_ink(grid.inside)
  shop.pull_proof().transcript.lines
}

fn melt_and_cool(edit shop: Shop) -> News {
  for at in sweep(middle.y) { shop.apply(Dab { tool: :flame, at }) }
  for _ in 0..600 {
    if shop.advance() is some(news) { return news }
  }

  panic("nothing surfaced")
}

test "a line recalls each old job in turn, and then the couple's own" {
  set_time_limit(120s)
  var shop = small_shop()
  expect read_proof(edit shop) == ["our", "our", "our wedding day", "our", "our"]
  for (number, text) in [(1, "a ship is lost"), (2, "my grey dog"), (0, "our wedding day")] {
    expect melt_and_cool(edit shop) == News { job: number, outcome: :whole_line }
    expect shop.has_come_round == (number == 0)
    expect shop.is_read(number, :third) == (number == 0)
    expect read_proof(edit shop) == ["our", "our", text, "our", "our"]
    expect shop.is_read(number, :third)

    // The old jobs' other lines are "a s" and "my ", which haven't come back.
    expect shop.pull_proof().transcript.old_lines == if number == 0 { [] } else { [text] }
  }
}

test "an old line that was read a piece at a time is whole on neither proof" {
  set_time_limit(120s)
  var shop = small_shop()
  _ = melt_and_cool(edit shop)
  shop.roll_ink(Patch { ..grid.inside, left: 390 }, carried: :rose)
  first = shop.pull_proof().transcript
  expect first.lines.has("a ship") and first.old_lines == []

  ink.wipe(edit shop.tray, grid.inside)
  shop.roll_ink(Patch { ..grid.inside, right: 390 }, carried: :rose)
  second = shop.pull_proof().transcript
  expect second.lines.has("is lost") and second.old_lines == [] and shop.is_read(1, :third)
}

test "the lead has come round once a whole line is back, though it's melted again" {
  set_time_limit(120s)
  var shop = Shop([job("our wedding day"), job("a ship is lost")], [])
  _ = melt_and_cool(edit shop)
  for _ in 0..8 { shop.apply(Dab { tool: :flame, at: middle }) }
  expect watch_until_still(edit shop) == News { job: 0, outcome: :some_words }
    and not shop.has_come_round

  for number in [0, 1] {
    expect melt_and_cool(edit shop).job == number and shop.has_come_round
  }
}

test "a word that an old job shares with the couple's isn't found before its time" {
  var shop = Shop([job("our wedding day"), job("our darkest day")], [])
  expect read_proof(edit shop)[2] == "our wedding day"
  expect shop.found.all(word => word.job == 0)
}

test "a word that leaves no mark is found with the rest of its line, and no sooner" {
  var ours = job("our wedding day")
  edit line = ours[2]
  for offset in 0..line.coverage.size {
    if line.words[1].left <= offset % grid.width < line.words[1].right { line.coverage[offset] = 0 }
  }

  var shop = Shop([ours, job("my grey dog")], [])
  shop.roll_ink(Patch { ..grid.inside, right: 330 })
  expect shop.pull_proof().transcript.lines == ["day"]
  expect shop.found.keys() == [WordId { job: 0, line: 2, index: 2 }]
  expect read_proof(edit shop)[2] == "our day" and shop.is_read(0, :third)
}

// The samples' capitals are just like their small letters. Softening the top row of the old line
// makes the couple's word the better fit.
test "an old line can be finished though one of its words looks just like one of the couple's" {
  set_time_limit(120s)
  var theirs = job("the wedding day")
  top = Line.third.offset_of(grid.cell_at(0, Line.third.baseline - 20))
  for edit amount in theirs[2].coverage[top..top + grid.width] { amount = min(amount, 190) }
  var shop = Shop([job("our WEDDING day"), theirs], [])
  _ = melt_and_cool(edit shop)
  expect read_proof(edit shop)[2] == "the WEDDING day" and shop.is_read(1, :third)

  // The story doesn't offer a proof whose caption says something else.
  expect shop.pull_proof().transcript.old_lines == []
}

// Takes the roller down the tray as the bench does, with the ink seeping meanwhile.
fn roll_down(edit shop: Shop, choice: RollerInk) {
  var step = Presswork.rolling(grid.rim, choice)
  while step.under_roller() is some((patch, carried)) {
    shop.roll_ink(patch, carried: carried)
    _ = shop.advance()
    step = step.next(none)
  }
}

test "after any other ink, the roller leaves just what it would on new type" {
  set_time_limit(120s)
  (earlier, later) = (each(0..4), each(0..4))
  var used = small_shop(), fresh = small_shop()
  roll_down(edit used, RollerInk.all[earlier])
  roll_down(edit used, RollerInk.all[later])
  roll_down(edit fresh, RollerInk.all[later])
  expect used.tray.ink == fresh.tray.ink
  expect fresh.tray.ink.map(layer => layer.any(amount => amount > 0))
    == List.filled_by(3, pigment => later == 0 or later == pigment + 1)
}

fn ink_at(shop: Shop, cell: grid.Cell) -> List<u8> { shop.tray.ink.map(layer => layer[cell]) }

test "poured ink is kept until the roller's changes, and then only under a seal" {
  set_time_limit(120s)
  var shop = small_shop()
  raised = watched.filter(cell => shop.tray.is_raised(cell))
  bare = raised.min_by(grid.column_of) else panic("there's type")
  sealed = raised.max_by(grid.column_of) else panic("there's type")
  low = grid.cell_at(384, 470)
  for cell in [bare, sealed, low] { shop.apply(Dab { tool: :ink, at: grid.point_of(cell) }) }
  shop.apply(Dab { tool: :wax, at: grid.point_of(sealed) })

  for _ in 0..2 {
    shop.roll_ink(grid.inside, carried: :rose)
    expect [bare, sealed, low].all(cell => ink_at(shop, cell) == [255, 0, 0])
  }

  shop.roll_ink(grid.inside, carried: :gold)
  expect [bare, low, sealed].map(cell => ink_at(shop, cell))
    == [[0, 0, 255], [0, 0, 0], [255, 0, 0]]
}

// The dabs lie at every height from the roller's stops, on type and on bare iron, and by each wall.
test "no old ink seeps back behind the roller, however lately it was poured" {
  set_time_limit(120s)
  (later, delay) = (each(RollerInk.blend, :gold), each(0, 3, 30))
  var used = small_shop(), fresh = small_shop()
  roll_down(edit used, :rose)
  for i in 0..=36 {
    at = Point { x: 20.0 + 91.0 * F64(i % 9), y: 20.0 + 13.0 * F64(i) }
    used.apply(Dab { tool: :ink, at, pigment: Pigment.all[i % 3] })
  }

  for _ in 0..delay { _ = used.advance() }
  roll_down(edit used, later)
  roll_down(edit fresh, later)
  expect used.tray.ink == fresh.tray.ink
}

test "ink that's poured behind the roller stays, though it's still wiping" {
  var shop = small_shop()
  roll_down(edit shop, :rose)
  shop.roll_ink(Patch { ..grid.inside, bottom: 100 }, carried: :gold)
  shop.apply(Dab { tool: :ink, at: Point { x: 100.0, y: 30.0 } })
  shop.roll_ink(Patch { ..grid.inside, top: 100 }, carried: :gold)
  expect ink_at(shop, grid.cell_at(100, 30)) == [255, 0, 0]
}

test next_job {
  1, [false, false, false, false] => 2
  1, [false, false, true, false]  => 3
  3, [false, true, false, false]  => 2
  3, [false, true, true, false]   => 0
  0, [true, true, true, false]    => 3
  1, [false, true, true, true]    => 2
  3, [false, true, true, true]    => 0
}

data Move { tool: Tool, x: u8, y: u8 }
type Moves = List<Move> where it.size <= 6

// The moves reach past every wall, and lean toward the corners.
test "no pouring, anywhere, panics or puts lead on the wall" (moves: Moves) {
  set_time_limit(120s)
  var shop = small_shop()
  for move in moves {
    at = Point { x: 3.2 * F64(move.x) - 20.0, y: 2.2 * F64(move.y) - 20.0 }
    for _ in 0..15 {
      shop.apply(Dab { tool: move.tool, at })
      _ = shop.advance()
    }
  }

  expect lead_in(shop.tray, grid.inside) == shop.weight_as_cast
}

// The middle of the third line.
const watched = (Patch { left: 330, top: 250, right: 440, bottom: 290 }).cells()

// No tick dries this much water, or boils off this much wax.
fn is_covered(tray: Tray, cell: grid.Cell) -> Bool { tray.water[cell] > 3 or tray.wax[cell] > 90 }

// This reaches what the claims leave out, which is lead near a flame or lace, and wet cold lead.
fn advance_and_watch(edit shop: Shop) -> News? {
  held = watched
    .filter(cell => is_covered(shop.tray, cell) or shop.tray.tempers[cell] == :quenched)
    .map(cell => (cell, shop.tray.lead.depths[cell], is_covered(shop.tray, cell)))
  news = shop.advance()
  expect held.all(((cell, depth, was_covered)) => {
    has_melted = not was_covered and shop.tray.heat[cell] > 320.0
    shop.tray.lead.depths[cell] == depth or has_melted
  })

  news
}

// Returns the last news before the tray came to rest.
fn watch_until_still(edit shop: Shop) -> News? {
  var latest: News? = none
  for _ in 0..1500 {
    if advance_and_watch(edit shop) is some(news) { latest = news }
    is_busy = shop.is_stirred() or shop.is_creeping() or not shop.tray.tiles.are_all_asleep()
    if not is_busy { return latest }
  }

  panic("the tray never came to rest")
}

// A run takes seconds, so this draws a few pourings for itself, where parameters would give 200.
test "whatever is poured on a cooling word, the tray comes to rest, and can still remember" {
  set_time_limit(5m)
  var dice = random.new(each(0..24))
  var shop = Shop([job("our wedding day"), job("a lost ship"), job("my grey dog")], [])
  for _ in 0..8 { shop.apply(Dab { tool: :flame, at: middle }) }
  for _ in 0..5 {
    for _ in 0..dice.below(160) { _ = advance_and_watch(edit shop) }
    tool = Tool.all[dice.below(Tool.all.size)]
    at = grid.point_of(watched[dice.below(watched.size)])
    for _ in 0..6 {
      shop.apply(Dab { tool, at })
      _ = advance_and_watch(edit shop)
    }
  }

  _ = watch_until_still(edit shop)

  // Once it's brushed and melted again, a creep runs to its end, and its words can be read.
  for tool in [Tool.brush, :flame] {
    for at in sweep(middle.y) { shop.apply(Dab { tool, at }) }
  }

  news = watch_until_still(edit shop) else panic("nothing surfaced")
  expect news.outcome == :whole_line
  expect read_proof(edit shop).has(shop.jobs[news.job][2].words.map(word => word.text).join(" "))
  expect lead_in(shop.tray, grid.inside) == shop.weight_as_cast
}
