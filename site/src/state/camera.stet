// How the workload is being looked at. Nothing here reaches the search for streams.
import extra/gestures { Motion }
import ../plot/picture { Coloring, Scene, Spotlight }
import ../plot/viewport { Move, Point, Viewport }
import ../rules/report { Area }

pub type Axes = both | time | address

var whole: Area? = none
pub live bounds = @whole.map(area => Viewport.around(area))

pub var shown: Viewport? = none
pub var coloring = Coloring.streams
pub var spotlight = Spotlight.everything
pub var width: Size = 0
pub var height: Size = 0

pub live is_zoomed = @shown != @bounds

pub live scene: Scene? = if @shown is some(viewport) and @width > 0 and @height > 0 {
  Scene { viewport, width: @width, height: @height, coloring: @coloring, spotlight: @spotlight }
} else {
  none
}

pub fn start_over(area: Area) {
  @whole = area
  show_all()
}

pub fn resize(new_width: Size, new_height: Size) { (@width, @height) = (new_width, new_height) }

pub fn color_by(chosen: Coloring) { @coloring = chosen }

pub fn toggle_spotlight(target: Spotlight) {
  @spotlight = if @spotlight == target { :everything } else { target }
}

pub fn clear_spotlight() { @spotlight = :everything }

pub fn show_all() { @shown = @bounds }

pub fn zoom_to(area: Area) { @shown = Viewport.around(area) }

pub fn area_between(one: Point, other: Point) -> Area? {
  (try @shown).area_between(one, other, try @whole)
}

pub fn zoom(axes: Axes, scale: F64) { move(axes, Move { scale }, Move { scale }) }

// A motion is in pixels from the top, and addresses rise from the bottom.
pub fn follow(motion: Motion, axes: Axes) {
  if @scene is none { return }
  (wide, high) = (F64(@width), F64(@height))
  across = Move { anchor: motion.x / wide, shift: motion.dx / wide, scale: motion.scale }
  up = Move { anchor: 1.0 - motion.y / high, shift: -motion.dy / high, scale: motion.scale }
  move(axes, across, up)
}

fn move(axes: Axes, across: Move, up: Move) {
  (some(before), some(limits)) = (@shown, @bounds) else return
  @shown = before.moved(
    if axes == :address { Move {} } else { across },
    if axes == :time { Move {} } else { up },
    limits,
  )
}
