// When a line's old words come back. Melting the metal where a word once stood stirs it, and if
// that metal is then left to cool, the word creeps out of it.
//
// Each word has a plot, which is the part of the line's band that it needs to itself. The plots
// that are creeping at one time are the line's stretch, whether or not they're side by side.
import ./clearing
import ./creep { creep }
import ./ends { End }
import ./forme { Line, Stencil }
import ./grid { Patch, area, cell_at }
import ./heat
import ./lead { paper_high }
import ./mould { Mould }
import ./own_lead
import ./stillness { stays_put }
import ./tray { Temper, Tray }

// A word takes no notice of heat or water on fewer cells than this.
const enough_cells = 200

// Once it has been stirred, this many are enough to keep it waiting, or to stop it.
const few_cells = enough_cells / 4

const ticks_between_looks = 6
const ticks_to_creep = 200

// A word is stirred from when it's melted until it has cooled. `fixed` is how many of its cells
// were quenched or sealed when it was last melting.
type Stage = asleep | stirred(fixed: Size) | creeping

type OldWord { plot: Patch, stage: Stage = :asleep, has_surfaced: Bool = false }

// The words that one line is trying to remember, and the temper that they'll give its metal. The
// words of a stretch share their metal, so they all stop together. `age` is how many ticks it has
// been creeping for, and it stops at `final_age`, which each word that joins it puts off.
pub type Memory {
  line: Line,
  mould: Mould,
  words: List<OldWord>,
  temper: Temper,
  age: Int = 0,
  final_age: Int = 0,
}

// How a spell of creeping ended.
pub type Outcome = fell_short | some_words | whole_line

pub fn Memory.new(stencil: Stencil, temper: Temper) -> Memory {
  words = List.filled_by(stencil.words.size, i => OldWord { plot: stencil.plot(i) })
  Memory { line: stencil.line, mould: Mould(stencil), words, temper }
}

pub fn Memory.is_stirred(self) -> Bool { @words.any(word => word.stage is :stirred(_)) }
pub fn Memory.is_creeping(self) -> Bool { @words.any(word => word.stage == :creeping) }

// Advances the line by one tick, and returns an outcome if its words have just stopped creeping.
pub fn Memory.advance(edit self, edit tray: Tray) -> Outcome? {
  claim stays_put(old tray, tray)

  // A line is only called whole, and given up for the next, while every word of it stands, and
  // none is waiting to creep.
  claim if result == some(:whole_line) {
    every word in @words { word.stage == :asleep and @is_standing(tray, word.plot) }
  }

  // Unless water or wax is on it, a melted word waits to creep, and then creeps to the end.
  claim @words.size == old @words.size
  claim every index, was in old @words {
    if is_owed_a_creep(old tray, @line, was) {
      @words[index].stage != :asleep or was.stage == :creeping and result is not none
    }
  }

  // The lines take turns to look, which spreads the work over the frames.
  is_looking = tray.ticks % ticks_between_looks == Int(@line)
  if is_looking { @look_at(tray) }
  if not @is_creeping() {
    @age = 0
    return none
  }

  @age += 1
  stretch = @words.filter(word => word.stage == :creeping).map(word => word.plot)

  // The ends come first, since both of the next steps go by the mould's shape. Shaping goes over
  // the whole band, so it's only done at a look. Every creep begins at one, and a word that's woken
  // between two of them waits a few ticks for its ends.
  if is_looking { ends.round(edit @mould, tray, @line, stretch, @open_ends()) }

  // Drips and strays come back before the creep, so that it spreads their lead, even in its last
  // tick.
  clearing.draw_back(edit tray, @line, @mould, stretch, @final_age - @age)
  has_enough = creep(edit tray, @mould, stretch, @age)

  // The record is made once the lead has moved, so that it's right whenever the line above clears
  // its drips, or water cuts this creep off.
  for plot in stretch { own_lead.record_while_creeping(edit tray, plot) }
  if not has_enough { @wake_neighbors() }
  if @age >= @final_age { @finish(edit tray) } else { none }
}

// The word has been melted, and there's no water, wax or quenched lead where its blocks stood.
spec fn is_owed_a_creep(tray: Tray, line: Line, word: OldWord) -> Bool {
  word.stage != :asleep and has_no_water_or_wax(tray, blocks_of(line, word))
}

spec fn has_no_water_or_wax(tray: Tray, patch: Patch) -> Bool {
  every cell in 0..area {
    if patch.has(cell) {
      tray.water[cell] == 0 and tray.wax[cell] == 0 and tray.tempers[cell] != :quenched
    }
  }
}

spec fn has_cooled(tray: Tray, patch: Patch) -> Bool {
  every cell in 0..area { not (patch.has(cell) and tray.heat[cell] >= 327.0) }
}

// The wait is over as soon as the word is seen to have cooled, however long that took.
spec fn is_remembered(tray: Tray, line: Line, was: OldWord, now: OldWord) -> Bool {
  if is_owed_a_creep(tray, line, was) {
    now.stage != :asleep and (if has_cooled(tray, blocks_of(line, was)) { now.stage == :creeping })
  }
}

fn blocks_of(line: Line, word: OldWord) -> Patch {
  Patch { ..word.plot, top: line.head, bottom: u16(line.foot) }
}

fn Memory.look_at(edit self, tray: Tray) {
  claim @words.size == old @words.size
  claim every index, was in old @words { is_remembered(tray, @line, was, @words[index]) }
  claim @final_age == old @final_age or @final_age == @age + ticks_to_creep
  claim every index, was in old @words {
    if was.stage != :creeping and @words[index].stage == :creeping {
      @final_age == @age + ticks_to_creep
    }
  }

  neighbors = @sleeping_neighbors()
  for index in 0..@words.size {
    found = survey(tray, blocks_of(@line, @words[index]))

    // Nothing can be melted where there's no metal, so a word there follows its neighbor.
    is_following = neighbors.has(index) and found.metal < 4 * enough_cells
    @set_stage(index, if is_following { :creeping } else { next_stage(@words[index].stage, found) })
  }
}

// The ends of the stretch, wherever it meets a word that isn't creeping. The first word is on the
// right.
fn Memory.open_ends(self) -> List<End> {
  var found = List<End>()
  for index in 1..@words.size {
    (left, right) = (@words[index], @words[index - 1])
    is_next_stirred = left.stage is :stirred(_) or right.stage is :stirred(_)
    match (left.stage == :creeping, right.stage == :creeping) {
      (true, false) => found.push(End { beyond: right.plot.left, inward: -1, is_next_stirred })
      (false, true) => found.push(End { beyond: right.plot.left - 1, inward: 1, is_next_stirred })
      else => {}
    }
  }

  found
}

fn Memory.wake_neighbors(edit self) {
  claim @words.size == old @words.size
  claim @final_age == old @final_age or @final_age == @age + ticks_to_creep
  claim every index, was in old @words {
    @words[index] == was or @words[index].stage == :creeping and @final_age == @age + ticks_to_creep
  }

  for index in @sleeping_neighbors() { @set_stage(index, :creeping) }
}

fn Memory.sleeping_neighbors(self) -> List<Int> {
  List.filled_by(@words.size, index => index).filter(index => {
    nearby = @words[max(index - 1, 0)..min(index + 2, @words.size)]
    @words[index].stage == :asleep and nearby.any(word => word.stage == :creeping)
  })
}

fn Memory.set_stage(edit self, index: Int, stage: Stage) {
  if stage == :creeping and @words[index].stage != :creeping { @final_age = @age + ticks_to_creep }
  @words[index].stage = stage
}

// How many of a plot's cells have lead in them, and how many of those are in each state.
type Survey { metal: Int = 0, fixed: Size = 0, wet: Int = 0, molten: Int = 0, cooling: Int = 0 }

fn survey(tray: Tray, patch: Patch) -> Survey {
  claim if has_no_water_or_wax(tray, patch) { result.fixed == 0 and result.wet == 0 }
  claim if has_cooled(tray, patch) { result.molten == 0 }

  var found = Survey {}
  for y in patch.top..Int(patch.bottom) {
    for x in patch.left..Int(patch.right) {
      cell = cell_at(x, y)
      if tray.lead.depths[cell] == 0 { continue }
      found.metal += 1
      if tray.tempers[cell] == :quenched or tray.is_sealed(cell) { found.fixed += 1 }
      if tray.is_wet(cell) {
        found.wet += 1
      } else if heat.is_molten(tray, cell) {
        found.molten += 1
      } else if tray.heat[cell] > 250.0 and tray.tempers[cell] == :loose {
        found.cooling += 1
      }
    }
  }

  found
}

fn next_stage(stage: Stage, found: Survey) -> Stage {
  if found.molten >= enough_cells { return :stirred(found.fixed) }
  match stage {
    :asleep => :asleep
    :stirred(_) if found.molten >= few_cells => stage
    :stirred(fixed_before) if is_put_out(found, fixed_before) => :asleep
    :stirred(_) | :creeping => if found.wet >= enough_cells { :asleep } else { :creeping }
  }
}

// A stirred word is given up if water or wax has taken its heat. Having no warm lead isn't enough,
// since it may have gone cold by itself while the flame kept one edge molten. So more of it also
// has to be quenched or sealed than when it was melting.
fn is_put_out(found: Survey, fixed_before: Size) -> Bool {
  has_gone_cold = found.cooling < few_cells
  is_newly_fixed = found.fixed >= fixed_before + few_cells
  has_gone_cold and is_newly_fixed
}

fn Memory.finish(edit self, edit tray: Tray) -> Outcome {
  claim stays_put(old tray, tray)
  claim if result == :whole_line {
    every word in @words { word.stage == :asleep and @is_standing(tray, word.plot) }
  }

  claim @words.size == old @words.size
  claim every index, was in old @words { was.stage == :creeping or @words[index] == was }

  var has_fallen_short = false
  for index in 0..@words.size {
    if @words[index].stage != :creeping { continue }
    plot = @words[index].plot
    @set_hard(edit tray, plot)
    own_lead.record_once_set(edit tray, @line, @mould, plot)
    @words[index] = OldWord { plot, has_surfaced: @is_standing(tray, plot) }
    if not @words[index].has_surfaced { has_fallen_short = true }
  }

  if has_fallen_short { return :fell_short }

  // A word that surfaced in an earlier spell may have been melted away since.
  is_whole = @words.all(
    word => word.has_surfaced and word.stage == :asleep and @is_standing(tray, word.plot)
  )
  if is_whole { :whole_line } else { :some_words }
}

fn Memory.set_hard(self, edit tray: Tray, plot: Patch) {
  for cell in plot.cells() {
    if tray.is_held(cell) { continue }
    tray.tempers[cell] = if @mould.wanted(cell) > 0 { @temper } else { :loose }
  }
}

fn Memory.is_standing(self, tray: Tray, plot: Patch) -> Bool {
  face = plot.cells().filter(cell => @mould.wanted(cell) > paper_high)
  face.count(cell => tray.lead.depths[cell] > paper_high) * 10 >= face.size * 9
}
