import icons { Icon }
import site
import ./state/session
import ./units
import ./views/plot { Plot }
import ./views/toolbar { Toolbar }

const config = site.Config { wasm: ["site/src/workload"] }

view Page() {
  <div class="app dark">
    <Masthead/>
    <main>
      <section class="stage" aria-label="Plot"><Toolbar/><Plot/></section>
    </main>
  </div>
}

view Masthead() {
  <header class="masthead">
    <h1><Icon name={icons.hard_drive}/>"Drive Access Pattern Plot"</h1>
    <p class="muted" role="status">
      if session.overview is some(overview) {
        "{overview.requests.with_noun("request", "requests")} in {units.rough_time(overview.whole.times.size())}"
      }
    </p>
  </header>
}
