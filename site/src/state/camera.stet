// How the workload is being looked at. Nothing here reaches the search for streams.
import ../plot/picture { Coloring, Scene }
import ../plot/viewport { Viewport }
import ../rules/report { Area }

pub var shown: Viewport? = none
pub var coloring = Coloring.streams
pub var width: Size = 0
pub var height: Size = 0

pub live scene: Scene? = if @shown is some(viewport) and @width > 0 and @height > 0 {
  Scene { viewport, width: @width, height: @height, coloring: @coloring }
} else {
  none
}

pub fn start_over(whole: Area) { @shown = Viewport.around(whole) }

pub fn resize(new_width: Size, new_height: Size) { (@width, @height) = (new_width, new_height) }

pub fn color_by(chosen: Coloring) { @coloring = chosen }
