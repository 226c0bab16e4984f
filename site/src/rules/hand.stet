// Turns the moves of a pointer, or of the arrow keys, into the places where a tool is used.
import ./grid { Point, height, width }
import ./tools { Tool }

// What's holding the tool down.
pub type Grip = pointer(id: Int) | key

pub type Hand {
  pub readonly at: Point = Point { x: 384.0, y: 168.0 },
  pub readonly grip: Grip? = none,
  last_used: Point = Point { x: 0.0, y: 0.0 },
  pending: List<Point> = [],
}

pub fn Hand.new() -> Hand { Hand {} }

// Only one thing holds the tool at a time, so a second finger is ignored.
pub fn Hand.press(edit self, grip: Grip) {
  if @grip is not none { return }
  @grip = grip
  @last_used = @at
  @pending.push(@at)
}

pub fn Hand.move(edit self, grip: Grip, to: Point, tool: Tool) {
  if @grip is some(holder) and holder != grip { return }
  @at = Point { x: to.x.clamp(0.0, F64(width)), y: to.y.clamp(0.0, F64(height)) }

  // A quick stroke comes as a few long moves, so the places between them are filled in.
  while @grip is not none and @last_used.distance_to(@at) >= tool.stride {
    @last_used = @last_used.toward(@at, tool.stride / @last_used.distance_to(@at))
    @pending.push(@last_used)
  }
}

pub fn Hand.release(edit self, grip: Grip) {
  if @grip == grip { @let_go() }
}

pub fn Hand.let_go(edit self) { @grip = none }

pub fn Hand.has_pending(self) -> Bool { not @pending.is_empty() }

// Returns the places to use the tool at in this tick.
pub fn Hand.take_places(edit self, tool: Tool) -> List<Point> {
  if @pending.is_empty() and @grip is not none and tool.pours { return [@at] }
  replace(edit @pending, [])
}
