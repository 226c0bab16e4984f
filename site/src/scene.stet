// A shop, and all that it takes to show it on the canvas.
import browser
import ./paint/furniture
import ./paint/picture { Picture }
import ./paint/shading { shade }
import ./paint/typeface { typeset }
import ./remarks { Remark, remark_on }
import ./rules/grid
import ./rules/invitation { Invitation }
import ./rules/past
import ./rules/shop { Shop }
import ./rules/tools { Dab }

pub type Scene { pub readonly shop: Shop, pub readonly remark: Remark = :fresh, picture: Picture }

pub fn Scene.new(couple: Invitation) -> Scene {
  old_jobs = past.jobs_before(couple).map(job => typeset(job.lines))
  scene = Scene { shop: Shop([typeset(couple.lines())] + old_jobs), picture: Picture() }
  scene.picture.repaint((edit pixels) => shade(edit pixels, scene.shop.tray, grid.inside))
  scene
}

// Advances the scene by one tick.
pub fn Scene.advance(edit self, dabs: [Dab]) {
  for dab in dabs { @shop.apply(dab) }
  if @shop.advance() is some(news) {
    @remark = remark_on(news)
  } else if @shop.is_stirred() {
    @remark = :molten
  } else if @shop.is_creeping() {
    @remark = :creeping
  } else if @remark is :molten | :creeping {
    @remark = :frozen
  }
}

pub fn Scene.draw(self, pen: CanvasRenderingContext2D) {
  patches = @shop.tray.tiles.disturbed()
  if not patches.is_empty() {
    @picture.repaint((edit pixels) => {
      for patch in patches { shade(edit pixels, @shop.tray, patch) }
    })
  }

  pen.draw_image(@picture.canvas, 0, 0)
  furniture.draw_wall(pen)
}
