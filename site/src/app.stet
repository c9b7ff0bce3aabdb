import icons { Icon }
import site
import uploads
import extra/panes { Pane, Panes }
import widgets/tooltips
import ./views/drive_chooser { DriveChooser }
import ./views/help { Help }
import ./views/mixture_dialog { MixtureDialog }
import ./views/stream_table { StreamTable }
import ./views/color_key { ColorKey }
import ./views/report_panel { ReportPanel }
import ./state/session
import ./units
import ./views/paste_dialog { PasteDialog }
import ./views/rule_dialog { RuleDialog }
import ./views/plot { Plot }
import ./views/toolbar { Toolbar }

const config = site.Config { wasm: ["site/src/workload"] }

// Only these views can change the rule, the trace or the drive, so no gesture, key or button that
// zooms can.
claim never uses session.use_rule except [RuleDialog]
claim never uses session.open except [PasteDialog, MixtureDialog]
claim never uses session.choose_drive except [DriveChooser]

const layout = [
  Pane { label: "Plot", least: 260 },
  Pane { label: "Streams", size: 236, least: 100, collapses: true },
]

view Page() {
  <div class="dark" on.paste={paste_dialog.take_paste(event, :page)} on.keydown={help.press(event)}>
    if session.has_stopped {
      <p class="alert danger" role="alert">
        "The plot has stopped. The browser may have run out of memory. Reload the page to start again."
      </p>
    } else {
      <uploads.DropZone
        class="app"
        on.files={for file in value { paste_dialog.show_with_file(file) }}
      >
        <Masthead/>
        <main>
          <Workbench/>
          <ReportPanel/>
        </main>
        <PasteDialog/>
        <tooltips.Tooltips/>
      </uploads.DropZone>
    }
  </div>
}

view Masthead() {
  var is_mixing = false

  <header class="masthead">
    <h1><Icon name={icons.hard_drive}/>"Drive Access Pattern Plot"</h1>
    <p class="muted" role="status">
      if session.overview is some(overview) {
        {session.name}
        if overview.choices.size > 1 { ", drive {overview.choices[overview.plotted].name}" }
        ": {overview.requests.with_noun("request", "requests")}"
        " in {units.rough_time(overview.whole.times.size())}"
        if overview.caveats.left_out > 0 {
          ", leaving out {overview.caveats.left_out.with_commas()} that moved no data"
        }
      }
    </p>
    <DriveChooser/>
    <div class="row">
      <button on.click={@is_mixing = true}><Icon name={icons.shuffle}/>"Generate a mixture"</button>
      <button class="primary" on.click={paste_dialog.show()}>
        <Icon name={icons.clipboard_paste}/>"Paste requests"
      </button>
      <Help/>
    </div>
  </header>
  if @is_mixing { <MixtureDialog on.close={@is_mixing = false}/> }
}

view Workbench() {
  <div class="workbench">
    <Panes panes={layout} is_stacked={true}>
      view pane(index) {
        if index == 0 {
          <section class="stage"><Toolbar/><ColorKey/><Plot/></section>
        } else if session.overview is some(overview) {
          <StreamTable overview={overview}/>
        }
      }
    </Panes>
  </div>
}
