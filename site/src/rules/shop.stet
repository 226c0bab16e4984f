// The whole sandbox: a tray, the jobs that its metal has held, and the words that have been read.
import ./forme { Forme, Line }
import ./grid { Patch }
import ./ink
import ./memory { Memory, Outcome }
import ./physics
import ./press { Proof }
import ./reading { is_legible }
import ./tools { Dab }
import ./tray { Tray }

// Job 0 is the couple's invitation, and the old ones follow it in the order that they're recalled.
pub data WordId { job: Int, line: Line, index: Int }

pub type Shop {
  pub readonly tray: Tray,
  pub readonly jobs: List<Forme>,
  // The words that have been legible on any proof.
  pub readonly found: Set<WordId> = Set(),
  // For each line, the job that it will recall next, and how that's going.
  recalling: List<(Int, Memory)>,
  weight_as_cast: Int,
}
  // Lead is never created or lost.
  claim @tray.lead.depths.sum(depth => Int(depth)) == @weight_as_cast

pub fn Shop.new(take jobs: List<Forme>) -> Shop {
  tray = Tray(forme.cast(jobs[0]))
  recalling = jobs[1].map(stencil => (1, Memory(stencil, :recalled)))
  Shop { weight_as_cast: tray.lead.weight, tray, jobs, recalling }
}

pub fn Shop.apply(edit self, dab: Dab) {
  claim @weight_as_cast == old @weight_as_cast

  tools.apply(edit @tray, dab)
}

pub fn Shop.roll_ink(edit self, patch: Patch) {
  claim @weight_as_cast == old @weight_as_cast

  ink.roll(edit @tray, patch)
}

// What has just stopped creeping.
pub data News { job: Int, outcome: Outcome }

// Advances everything by one tick.
pub fn Shop.advance(edit self) -> News? {
  claim @weight_as_cast == old @weight_as_cast

  physics.advance(edit @tray)
  var news: News? = none
  for line in Line.all {
    job = @recalling[Int(line)].0
    outcome = @recalling[Int(line)].1.advance(edit @tray) else continue
    news = News { job, outcome }
    if outcome == :whole_line {
      next = next_job(job, List.filled_by(@jobs.size, other => @is_read(other, line)))
      @recalling[Int(line)] =
        (next, Memory(@jobs[next][Int(line)], if next == 0 { :cast } else { :recalled }))
    }
  }

  news
}

// A line goes round its old jobs, skipping those that have been read, so that one which was missed
// soon comes back. When no other is left, it remembers the couple's own words, and from then on it
// takes every job in turn.
fn next_job(current: Int, is_read: [Bool]) -> Int {
  if is_read[1..].all(it => it) { return (current + 1) % is_read.size }
  others = List.filled_by(is_read.size - 1, i => (current + 1 + i) % is_read.size)
  others.first_where(job => job != 0 and not is_read[job]) else 0
}

fn Shop.is_read(self, job: Int, line: Line) -> Bool {
  @found.count(word => word.job == job and word.line == line) == @jobs[job][Int(line)].words.size
}

// Returns a proof and the words that can be read on it, line by line, and notes them as found.
pub fn Shop.pull_proof(edit self) -> (Proof, List<Text>) {
  claim identical(@tray, old @tray)

  paper = press.pull(@tray)
  var transcript = List<Text>()
  for line in Line.all {
    var legible = List<forme.Word>()
    for job, stencils in @jobs {
      for index, word in stencils[Int(line)].words {
        if not is_legible(paper, stencils[Int(line)], word) { continue }
        @found.add(WordId { job, line, index })

        // Two jobs may have the same word in the same place.
        if legible.all(other => other.right <= word.left or word.right <= other.left) {
          legible.push(word)
        }
      }
    }

    legible.sort_by(word => word.left)
    if not legible.is_empty() { transcript.push(legible.map(word => word.text).join(" ")) }
  }

  (paper, transcript)
}

pub fn Shop.is_stirred(self) -> Bool { @recalling.any(((_, it)) => it.is_stirred()) }
pub fn Shop.is_creeping(self) -> Bool { @recalling.any(((_, it)) => it.is_creeping()) }
