// The work that's done cell by cell, which the page runs as Wasm. The shop stays on this side, and
// only small reports and finished pixels cross over.
import ./paint/shading { shade }
import ./paint/watercolor { Watercolor, shows_print_at }
import ./rules/forme { Forme, Line, Stencil }
import ./rules/fumes { Fume }
import ./rules/grid { Patch, Row, area, width }
import ./rules/ink { RollerInk }
import ./rules/press
import ./rules/scales { Weights }
import ./rules/shop { News, Printing, Shop }
import ./rules/stillness { stays_put }
import ./rules/story { WordId }
import ./rules/tools { Dab }
import ./rules/tray { Tray }

pub unique type Engine { shop: Shop, pixels: List<u8> }

export fn is_too_heavy(stencil: Stencil) -> Bool { stencil.is_too_heavy() }

export fn start(take jobs: List<Forme>, found: [WordId]) -> Engine {
  Engine { shop: Shop(jobs, found), pixels: List.filled(4 * area, u8(0)) }
}

pub data Report {
  news: News?,
  short_lines: List<Line>,
  is_stirred: Bool,
  is_creeping: Bool,
  is_still: Bool,
  has_come_round: Bool,
  fumes: List<Fume>,
}

// Advances the shop by one tick.
export fn advance(edit engine: Engine, dabs: [Dab]) -> Report {
  claim engine.shop.tray.lead.weight == old engine.shop.tray.lead.weight

  // Only the flame, lace or the brush can free lead that's quenched or sealed.
  claim if every dab in dabs { dab.tool is not :flame | :lace | :brush } {
    stays_put(old engine.shop.tray, engine.shop.tray)
  }

  edit shop = engine.shop
  for dab in dabs { shop.apply(dab) }
  Report {
    news: shop.advance(),
    short_lines: shop.short_lines(),
    is_stirred: shop.is_stirred(),
    is_creeping: shop.is_creeping(),
    is_still: shop.tray.tiles.are_all_asleep(),
    has_come_round: shop.has_come_round,
    fumes: fumes.rising_from(shop.tray),
  }
}

export fn roll_ink(edit engine: Engine, patch: Patch, carried: RollerInk) {
  engine.shop.roll_ink(patch, carried: carried)
}

export fn weigh(engine: Engine) -> Weights { scales.weigh(engine.shop.tray) }

// Whole rows of a picture, with four bytes for each pixel.
pub data Strip { top: Row, pixels: List<u8> }

export fn paint_all(edit engine: Engine) -> Strip { paint(edit engine, [grid.inside]) }

export fn paint_empty_tray() -> Strip {
  var pixels = List.filled(4 * area, u8(0))
  shade(edit pixels, Tray(List.filled(area, u16(0))), grid.inside)
  Strip { top: 0, pixels }
}

export fn paint_changes(edit engine: Engine) -> Strip? {
  patches = engine.shop.tray.tiles.disturbed()
  if patches.is_empty() { none } else { paint(edit engine, patches) }
}

fn paint(edit engine: Engine, patches: [Patch]) -> Strip {
  for patch in patches { shade(edit engine.pixels, engine.shop.tray, patch) }
  top = patches.map(patch => patch.top).min() else 0
  bottom = patches.map(patch => Int(patch.bottom)).max() else 0
  Strip { top, pixels: engine.pixels[4 * width * top..4 * width * bottom] }
}

pub data Reading {
  // The digest of a proof's marks.
  marks: Text,
  is_blank: Bool,
  // What can be read on it, and the old lines that are there in full.
  lines: List<Text>,
  old_lines: List<Text>,
  // Every word that has been read so far, on any proof.
  found: List<WordId>,
}

pub fn Reading.caption(self) -> Text {
  if @is_blank {
    return "The paper came away blank. Only what is raised and inked will print."
  }

  if @lines.is_empty() { return "There are marks, but no whole word can be read." }
  @lines.join(" / ")
}

pub unique type Sheet { watercolor: Watercolor, reading: Reading }

export fn pull_proof(edit engine: Engine) -> Sheet {
  claim result.watercolor.print == press.pull(engine.shop.tray)
  claim identical(engine.shop.tray, old engine.shop.tray)

  Printing { paper, transcript } = take engine.shop.pull_proof()
  is_blank = paper.ink.all(layer => layer.all(amount => amount == 0))
  reading = Reading {
    marks: paper.digest(),
    is_blank,
    lines: transcript.lines,
    old_lines: transcript.old_lines,
    found: engine.shop.found.keys(),
  }

  Sheet { watercolor: Watercolor(paper), reading }
}

export fn reading_of(sheet: Sheet) -> Reading { sheet.reading }

export fn paint_front(sheet: Sheet, bloom: F64) -> Strip {
  claim result.top == 0 and result.pixels.size == 4 * area
  claim every cell in 0..area { shows_print_at(result.pixels, sheet.watercolor.print, cell) }

  Strip { top: 0, pixels: sheet.watercolor.front(bloom) }
}

export fn paint_back(sheet: Sheet, engine: Engine) -> Strip {
  Strip { top: 0, pixels: sheet.watercolor.back(engine.shop.tray) }
}
