// The whole sandbox: a tray, the jobs that its metal has held, and the words that have been read.
import ./forme { Forme, Line }
import ./grid { Patch }
import ./ink { RollerInk }
import ./memory { Memory, Outcome }
import ./physics
import ./press { Proof }
import ./reading { Transcript }
import ./stillness { is_untouched, stays_put }
import ./story { WordId }
import ./tools { Dab }
import ./tray { Tray }

// The job that a line will recall next, and how that's going.
type Recalling { job: Int, memory: Memory }

pub type Shop {
  pub readonly tray: Tray,
  pub readonly jobs: List<Forme>,
  // The words that have been legible on any proof.
  pub readonly found: Set<WordId>,
  // Whether a whole line of the couple's has ever come back.
  pub readonly has_come_round: Bool = false,
  recalling: List<Recalling> = [],
  // Each job that has ever started to creep out of each line.
  begun: Set<(Int, Line)> = Set(),
  // The lines whose latest creep fell short, since the last time that nothing was cooling.
  fallen_short: Set<Line> = Set(),
  // What the roller carried when it last went all the way down the tray.
  last_rolled: RollerInk? = none,
  weight_as_cast: Int,
}
  // Lead is never created or lost.
  claim @tray.lead.depths.sum(depth => Int(depth)) == @weight_as_cast

// The first job is the couple's. `found` has any words that were read before this casting.
pub fn Shop.new(take jobs: List<Forme>, found: [WordId]) -> Shop {
  tray = Tray(forme.cast(jobs[0]))
  var shop = Shop { weight_as_cast: tray.lead.weight, tray, jobs, found: Set.of(found) }
  shop.recalling = Line.all.map(line => shop.recall_after(0, line))
  shop
}

fn Shop.recall_after(self, job: Int, line: Line) -> Recalling {
  next = next_job(job, List.filled_by(@jobs.size, other => @is_read(other, line)))
  Recalling {
    job: next,
    memory: Memory(@jobs[next][Int(line)], if next == 0 { :cast } else { :recalled }),
  }
}

pub fn Shop.apply(edit self, dab: Dab) {
  claim identical(@tray.lead, old @tray.lead)
  claim if dab.tool is :water | :ink | :wax | :rice { stays_put(old @tray, @tray) }
  claim @weight_as_cast == old @weight_as_cast

  tools.apply(edit @tray, dab)
}

// The roller comes down the tray a patch at a time, and wipes as it goes if its ink has changed.
pub fn Shop.roll_ink(edit self, patch: Patch, carried: RollerInk = :blend) {
  // Whichever ink it carries, the roller moves no lead, and changes nothing under any wax.
  claim identical(@tray.lead, old @tray.lead) and @tray.wax == old @tray.wax
  claim @tray.rice == old @tray.rice and @tray.water == old @tray.water
  claim identical(@tray.heat, old @tray.heat) and @tray.embers == old @tray.embers
  claim every cell in 0..grid.area {
    if @tray.wax[cell] > 0 { is_untouched(old @tray, @tray, cell) }
  }

  // With a new ink, whatever it passes over is left with no other.
  claim if old @last_rolled is some(last) and last != carried {
    every cell in 0..grid.area {
      if patch.has(cell) and @tray.wax[cell] == 0 { ink.is_freshly_rolled(@tray, cell, carried) }
    }
  }

  claim stays_put(old @tray, @tray)
  claim @weight_as_cast == old @weight_as_cast

  if @last_rolled is some(last) and last != carried {
    ink.change(edit @tray, patch, carried)
  } else {
    ink.roll(edit @tray, patch, carried: carried)
  }

  if patch.bottom == grid.inside.bottom { @last_rolled = carried }
}

// What has just stopped creeping.
pub data News { job: Int, outcome: Outcome }

// Advances everything by one tick.
pub fn Shop.advance(edit self) -> News? {
  claim stays_put(old @tray, @tray)
  claim @weight_as_cast == old @weight_as_cast

  if not @is_stirred() and not @is_creeping() { @fallen_short.clear() }
  physics.advance(edit @tray)
  var news: News? = none
  for line in Line.all {
    job = @recalling[Int(line)].job
    if @recalling[Int(line)].memory.is_creeping() { @begun.add((job, line)) }
    outcome = @recalling[Int(line)].memory.advance(edit @tray) else continue
    news = News { job, outcome }
    if outcome == :fell_short { @fallen_short.add(line) } else { @fallen_short.swap_remove(line) }
    if outcome != :whole_line { continue }
    if job == 0 { @has_come_round = true }
    @recalling[Int(line)] = @recall_after(job, line)
  }

  news
}

// A line goes round its old jobs, skipping those that have been read, so that one which was missed
// soon comes back. When no other is left, it remembers the couple's own words, and from then on it
// takes every job in turn.
fn next_job(current: Int, is_read: [Bool]) -> Int {
  if is_read[1..].all(it => it) { return (current + 1) % is_read.size }
  others = List.filled_by(is_read.size - 1, i => (current + 1 + i) % is_read.size)
  others.first_where(job => job != 0 and not is_read[job]) else 0
}

fn Shop.is_read(self, job: Int, line: Line) -> Bool {
  reading.ids_of(job, @jobs[job][Int(line)]).all(id => @found.has(id))
}

pub data Printing { paper: Proof, transcript: Transcript }

// Pulls a proof and reads it, and notes its words as found.
pub fn Shop.pull_proof(edit self) -> Printing {
  claim identical(@tray, old @tray)
  claim result.paper == press.pull(@tray)

  paper = press.pull(@tray)
  transcript = reading.transcribe(paper, @jobs, @begun)
  for id in transcript.found { @found.add(id) }
  Printing { paper, transcript }
}

pub fn Shop.is_stirred(self) -> Bool { @recalling.any(it => it.memory.is_stirred()) }
pub fn Shop.is_creeping(self) -> Bool { @recalling.any(it => it.memory.is_creeping()) }

// The lines that have fallen short in this cooling, from the top. They last until the tick after
// it has ended.
pub fn Shop.short_lines(self) -> List<Line> { Line.all.filter(line => @fallen_short.has(line)) }
