// A running shop, and all that it takes to show it on the canvas.
import browser
import ./engine { Engine, Reading, Sheet }
import ./paint/air { Air }
import ./paint/dropping { Dropping, ticks_to_drop }
import ./paint/furniture
import ./paint/picture { Picture }
import ./paint/sheet
import ./paint/typeface { typeset }
import ./remarks { Remark }
import ./rules/fumes { Fume }
import ./rules/invitation { Invitation }
import ./rules/past
import ./rules/presswork { Presswork }
import ./rules/scales { Weights }
import ./rules/story { WordId }
import ./rules/tools { Dab }

const ticks_to_bloom = 220
const ticks_between_weighings = 15

// The latest proof. `age` is in ticks, and `front` was last painted at `painted_age`. `dried` is
// how it will look once its wash has spread.
type Pulled {
  paper: Sheet,
  reading: Reading,
  back: Picture,
  front: Picture,
  dried: File,
  age: Int = 0,
  painted_age: Int = 0,
}

pub type Scene {
  engine: Engine,
  picture: Picture,
  dropping: Dropping?,
  air: Air = Air(),
  pulled: Pulled? = none,
  age: Int = 0,
  needs_weighing: Bool = false,
  pub readonly weights: Weights,
  pub readonly has_come_round: Bool = false,
  pub remark: Remark = :fresh,
}

pub fn Scene.new(couple: Invitation, found: [WordId]) -> Scene {
  new_job = typeset(couple.lines())
  dropping = Dropping(new_job, Picture(engine.paint_empty_tray()))
  old_jobs = past.jobs_before(couple).map(job => typeset(job.lines))
  var started = engine.start([new_job] + old_jobs, found)
  Scene {
    picture: Picture(engine.paint_all(edit started)),
    weights: engine.weigh(started),
    engine: started,
    dropping,
  }
}

// Advances the scene by one tick.
pub fn Scene.advance(edit self, dabs: [Dab], step: Presswork) {
  if step != :pressed and edit @pulled is some(it) { it.age = min(it.age + 1, ticks_to_bloom) }
  @air.advance()

  // Nobody has to wait for the type to land.
  if @age >= ticks_to_drop or step != :clear or not dabs.is_empty() { @dropping = none }
  if step.covers_tray() { return }

  if step.under_roller() is some((patch, carried)) { engine.roll_ink(edit @engine, patch, carried) }
  report = engine.advance(edit @engine, dabs)
  @remark = @remark.following(report)
  @has_come_round = report.has_come_round
  for fume in report.fumes { @air.release(fume) }
  for dab in dabs.filter(dab => dab.tool == :flame) {
    for _ in 0..2 { @air.release(Fume { kind: :fire, at: dab.at }) }
  }

  @age += 1
  @keep_weighed(report.is_still)
}

// Weighing looks at every cell, so it's only done now and then, and after something has moved.
fn Scene.keep_weighed(edit self, is_still: Bool) {
  if not is_still { @needs_weighing = true }
  if @needs_weighing and @age % ticks_between_weighings == 0 {
    @weights = engine.weigh(@engine)
    @needs_weighing = false
  }
}

pub fn Scene.pull_proof(edit self) {
  paper = engine.pull_proof(edit @engine)
  back = Picture(engine.paint_back(paper, @engine))
  front = Picture(engine.paint_front(paper, 0.0))

  // This takes a moment, so it's done now, while nothing is moving.
  dried = Picture(engine.paint_front(paper, 1.0)).to_png()
  @pulled = Pulled { reading: engine.reading_of(paper), paper, back, front, dried }
}

pub fn Scene.latest_proof(self) -> (Reading, File)? { @pulled.map(it => (it.reading, it.dried)) }

pub fn Scene.draw(edit self, pen: CanvasRenderingContext2D, step: Presswork) {
  if engine.paint_changes(edit @engine) is some(strip) { @picture.update(strip) }
  if edit @pulled is some(it) { it.repaint() }
  if @dropping is some(it) {
    it.draw(pen, @picture, @age)
  } else {
    pen.draw_image(@picture.canvas, 0, 0)
  }

  furniture.draw_wall(pen)
  @air.draw(pen)
  match step {
    :clear => {}
    :rolling(row, carried) => sheet.draw_roller(pen, F64(row), carried)
    :laying(share) => sheet.draw_falling(pen, share)
    :pressed => @draw_paper(pen, 0.0)
    :peeling(fold) => @draw_paper(pen, fold)
  }
}

fn Scene.draw_paper(self, pen: CanvasRenderingContext2D, fold: F64) {
  if @pulled is some(it) { sheet.draw_folded(pen, it.back, it.front, fold) }
}

pub fn Scene.draw_proof(self, pen: CanvasRenderingContext2D) {
  if @pulled is some(it) { pen.draw_image(it.front.canvas, 0, 0) }
}

// The wash spreads slowly and is costly to paint, so every fourth tick will do.
fn Pulled.repaint(edit self) {
  if @age / 4 == @painted_age / 4 { return }
  @painted_age = @age
  @front.update(engine.paint_front(@paper, F64(@age) / F64(ticks_to_bloom)))
}
