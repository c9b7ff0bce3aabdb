// The controls above the plot.
import icons { Icon }
import ../state/pointer
import ../plot/picture { Coloring }
import ../state/camera { Axes }

pub view Toolbar() {
  <div class="toolbar">
    <div class="segmented" role="group" aria-label="Color by">
      for coloring in Coloring.all {
        <button aria-pressed={camera.coloring == coloring} on.click={camera.color_by(coloring)}>
          {coloring.label}
        </button>
      }
    </div>
    <div class="segmented" role="group" aria-label="What a drag does">
      <button aria-pressed={pointer.tool == :box} on.click={pointer.use_tool(:box)}>
        <Icon name={icons.square_dashed}/>"Box"
      </button>
      <button aria-pressed={pointer.tool == :pan} on.click={pointer.use_tool(:pan)}>
        <Icon name={icons.hand}/>"Pan"
      </button>
    </div>
    <div class="zoom">
      <ZoomButtons label="Time" axes={:time}/>
      <ZoomButtons label="Address" axes={:address}/>
      <button
        class="ghost icon"
        aria-label="Show everything"
        data-tip="Show everything"
        disabled={not camera.is_zoomed}
        on.click={camera.show_all()}
      >
        <Icon name={icons.maximize}/>
      </button>
    </div>
  </div>
}

view ZoomButtons(label: Str, axes: Axes) {
  <span class="muted">{label}</span>
  <button class="ghost icon" aria-label="Zoom out of {axes.name}" on.click={camera.zoom(axes, 0.5)}>
    <Icon name={icons.zoom_out}/>
  </button>
  <button class="ghost icon" aria-label="Zoom in on {axes.name}" on.click={camera.zoom(axes, 2.0)}>
    <Icon name={icons.zoom_in}/>
  </button>
}
