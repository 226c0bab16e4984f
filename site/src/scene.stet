// A running shop, and all that it takes to show it on the canvas.
import browser
import ./engine { Engine }
import ./paint/furniture
import ./paint/picture { Picture }
import ./paint/typeface { typeset }
import ./remarks { Remark }
import ./rules/invitation { Invitation }
import ./rules/past
import ./rules/tools { Dab }

pub type Scene { shop: Engine, picture: Picture, pub readonly remark: Remark = :fresh }

pub fn Scene.new(couple: Invitation) -> Scene {
  old_jobs = past.jobs_before(couple).map(job => typeset(job.lines))
  var shop = engine.start([typeset(couple.lines())] + old_jobs)
  Scene { picture: Picture(engine.paint_all(edit shop)), shop }
}

// Advances the scene by one tick.
pub fn Scene.advance(edit self, dabs: [Dab]) {
  report = engine.advance(edit @shop, dabs)
  @remark = @remark.following(report)
}

pub fn Scene.draw(edit self, pen: CanvasRenderingContext2D) {
  if engine.paint_changes(edit @shop) is some(strip) { @picture.update(strip) }
  pen.draw_image(@picture.canvas, 0, 0)
  furniture.draw_wall(pen)
}
