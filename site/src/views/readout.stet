// A card that describes the request under the pointer.
import ../plot/inks
import ../state/session
import ../units
import ./swatch { Swatch }

pub view Readout() {
  hit = session.pointed else return
  request = hit.request

  <div class="ring" style.left="{100.0 * hit.at.across}%" style.bottom="{100.0 * hit.at.up}%">
    // The card opens toward the middle of the plot, so that it isn't cut off.
    <div class="readout" class.leftward={hit.at.across > 0.5} class.downward={hit.at.up > 0.5}>
      <strong>
        if hit.owner is some(stream) {
          <Swatch color={inks.of_stream(stream)}/> "{units.stream_name(stream)}"
        } else {
          <Swatch color={inks.gray}/> "Random"
        }
      </strong>
      <p>
        "{units.size_of_blocks(request.length)} {request.operation.name} at block {request.address.with_commas()}"
      </p>
      <p>"Issued at {units.exact_time(request.time)}"</p>
      <p>"In flight for {units.rough_time(request.latency)}"</p>
      if request.is_latency_assumed { <p class="warning">"Its latency was assumed."</p> }
      if request.is_operation_assumed { <p class="warning">"It was assumed to be a write."</p> }
    </div>
  </div>
}
