// Queue depth from the start of the box to its end, in front of the whole drive's.

// Each number is the average for one slice of the time.
pub view DepthChart(inside: [F64], drive: [F64]) {
  top = max((drive.max() else 0.0).ceil(), 1.0)

  <figure>
    <svg
      viewBox="0 0 {drive.size} {top}"
      preserveAspectRatio="none"
      role="img"
      aria-label="Average queue depth over time"
    >
      <polygon class="drive" points={outline(drive, top)}/>
      <polygon class="inside" points={outline(inside, top)}/>
    </svg>
    <figcaption><span>{top.to_fixed(0)}</span><span>"0"</span></figcaption>
  </figure>
}

fn outline(depths: [F64], top: F64) -> Text {
  var points = "0,{top}"
  for slice, depth in depths {
    y = (top - depth).to_fixed(2)
    points.add(" {slice},{y} {slice + 1},{y}")
  }

  points + " {depths.size},{top}"
}

expect outline([0.5, 2.0], 2.0) == "0,2 0,1.50 1,1.50 1,0.00 2,0.00 2,2"
