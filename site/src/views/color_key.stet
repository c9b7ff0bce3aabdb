// A line under the toolbar that says what the plot's colors mean, and how to use it.
import ../plot/inks { Color }
import ../rules/request { Operation }
import ../rules/rewrites { Band }
import ../state/camera
import ../state/pointer
import ./swatch { Swatch }

pub view ColorKey() {
  <div class="color-key">
    match camera.coloring {
      :plain => <Entry color={inks.gray} label="a request"/>
      :streams => {
        <span><span class="swatch mixed"></span>"a color for each stream"</span>
        <Entry color={inks.gray} label="the random remainder"/>
      }
      :operations => for operation in Operation.all {
        <Entry color={inks.of_operation(operation)} label={operation.name}/>
      }
      :rewrites => {
        <span>"Overwritten after"</span>
        for band in Band.all { <Entry color={inks.of_band(band)} label={band.label}/> }
        <Entry color={inks.gray} label="never, or a read"/>
      }
    }
    if camera.coloring != :rewrites {
      <span class="hint wide-only">
        if pointer.tool == :box { "Drag to box an area." } else { "Drag to pan." }
        " Scroll to zoom, or over an axis to zoom just that one."
      </span>
    }
  </div>
}

view Entry(color: Color, label: Str) { <span><Swatch color={color}/>{label}</span> }
