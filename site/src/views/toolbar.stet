// The controls above the plot.
import ../plot/picture { Coloring }
import ../state/camera

pub view Toolbar() {
  <div class="toolbar">
    <div class="segmented" role="group" aria-label="Color by">
      for coloring in Coloring.all {
        <button aria-pressed={camera.coloring == coloring} on.click={camera.color_by(coloring)}>
          {coloring.label}
        </button>
      }
    </div>
  </div>
}
