import random
import ./plot/viewport { Viewport }
import ./rules/report { Share }
import ./rules/request { Operation }
import ./rules/span { Span }

// Two streams of three, and a random request.
const known =
  "0 0 8 W 1\n1 500 8 R 1\n2 8 8 W 1\n3 9000 4 W 1\n4 600 8 R 1\n5 16 8 W 1\n6 700 8 R 1"

fn load_known() -> Workload {
  var workload = Workload()
  _ = workload.load(:text(known, Assumptions {}), Rule { min_steps: 2 })
  workload
}

test "the download has the box's requests whole, each with its own stream's number" {
  area = Area { times: Span { from: 1000, to: 6000 }, addresses: Span { from: 15, to: 9001 } }
  expect load_known().to_csv(area).lines() == [
    "time_ns,sector,sectors,op,latency_ns,stream",
    "1000,500,8,read,1000,2",
    "2000,8,8,write,1000,1",
    "3000,9000,4,write,1000,random",
    "4000,600,8,read,1000,2",
    "5000,16,8,write,1000,1",
  ]
}

type Tick = Int where 0 <= it <= 5

// A pasted line. Its latency may be 0 or the assumed one, and may be given as a completion time.
data Given { time: Tick, address: Tick, operation: Operation?, latency: Tick?, is_completion: Bool }

fn Given.operation_field(self) -> Text { @operation?.name else "" }

fn Given.latency_field(self, plus: Int = 0) -> Text { "{(@latency else return "") + plus}" }

// The trace starts with a flush, which is left out.
fn trace_of(givens: [Given]) -> Text {
  var text = "time_ns,lba,size,op,latency_ns,completed_ns\n0,0,0,F,,\n"
  for given in givens {
    timing = if given.is_completion {
      ",{given.latency_field(plus: given.time)}"
    } else {
      "{given.latency_field()},"
    }

    text.add("{given.time},{8 * given.address},8,{given.operation_field()},{timing}\n")
  }

  text
}

test "a download has just what the trace gave, and is pasted back with its figures and warnings" (
  givens: List<Given>,
  assumed: Tick,
) {
  start = givens.map(given => given.time).min() else return
  (assumptions, rule) = (Assumptions { latency: assumed }, Rule { min_steps: 2 })
  var original = Workload(), again = Workload()
  :loaded(overview) =
    original.load(:text(trace_of(givens), assumptions), rule) else panic("every line can be read")

  csv = original.to_csv(overview.whole)
  expect csv.lines()[1..].map(line => Text(line.cut_last(',').0))
    == givens
      .sorted_by(given => given.time)
      .map(
        given => "{given.time - start},{8 * given.address},8,{given.operation_field()},{given.latency_field()}"
      )

  caveats = Caveats {
    no_latency: givens.count(given => given.latency is none),
    no_operation: givens.count(given => given.operation is none),
  }

  expect overview.caveats == Caveats { ..caveats, left_out: 1 }
  expect again.load(:text(csv, assumptions), rule) == :loaded(Overview { ..overview, caveats })
  expect again.measure(overview.whole) == original.measure(overview.whole)
  expect again.to_csv(overview.whole) == csv
}

test "a mixture's download has every operation and latency" (seed: u8) {
  var workload = Workload()
  _ = workload.load(:mixture(Recipe { requests: 150, seed }), Rule {})
  expect not workload.to_csv(workload.overview().whole).contains(",,")
}

// `known` is on the second of these drives. The first has the same requests and two more, which
// rewrite some blocks and lengthen a stream.
fn on_two_drives() -> Source {
  lines = known.lines().map(line => "b {line}\na {line}\n")
  text = "disk time lba size op latency\n{lines.join("")}a 7 24 8 W 1\na 8 0 8 W 1"
  :text(text, Assumptions {})
}

test "a drive that's chosen has the streams, figures and download of its lines alone" {
  var workload = Workload()
  _ = workload.load(on_two_drives(), Rule { min_steps: 2 })
  (chosen, alone) = (workload.choose(1), load_known())
  choices: List<Choice> = [Choice { name: "a", requests: 9 }, Choice { name: "b", requests: 7 }]
  expect chosen == Overview { ..alone.overview(), choices, plotted: 1 }
  expect workload.measure(chosen.whole) == alone.measure(chosen.whole)
  expect workload.to_csv(chosen.whole) == alone.to_csv(chosen.whole)
}

type Step =
  | generate(u8)
  | paste
  | paste_drives
  | choose(u8)
  | paste_nonsense
  | change_rule(Bool)
  | look(u8)

type Steps = List<Step> where it.size <= 8

fn look_somewhere(workload: Workload, seed: u8) {
  var rng = random.new(seed)
  whole = workload.overview().whole
  area = Area {
    times: rng.choice(whole.times.slices(3)) else whole.times,
    addresses: rng.choice(whole.addresses.slices(3)) else whole.addresses,
  }

  scene = Scene { viewport: Viewport.around(area), width: 40, height: 30 }
  _ = workload.draw(scene)
  _ = workload.probe(scene, Point { across: rng.float(), up: rng.float() })
  _ = workload.measure(area)
}

test "whatever came before, the list, the census and the download agree with a fresh load" (
  steps: Steps,
) {
  var workload = load_known()
  var source = Source.text(known, Assumptions {})
  var rule = Rule { min_steps: 2 }, drive = 0
  for step in steps {
    match step {
      :generate(seed) => source = :mixture(Recipe { requests: 150, seed })
      :paste => source = :text(known, Assumptions {})
      :paste_drives => source = on_two_drives()
      :choose(position) => {
        drive = Int(position) % workload.overview().choices.size
        _ = workload.choose(drive)
      }
      :paste_nonsense =>
        expect workload.load(:text("0 0 8\n?", Assumptions {}), Rule {}) is :refused(_)
      :change_rule(is_strict) => {
        rule = Rule { min_steps: if is_strict { 8 } else { 2 } }
        _ = workload.untangle(rule)
      }
      :look(seed) => look_somewhere(workload, seed)
    }

    if step is :generate(_) | :paste | :paste_drives {
      _ = workload.load(source, rule)
      drive = 0
    }
  }

  var fresh = Workload()
  overview = workload.overview()
  opened = fresh.load(source, rule)
  expect (if drive == 0 { opened } else { :loaded(fresh.choose(drive)) }) == :loaded(overview)
  report = workload.measure(overview.whole)
  expect report == fresh.measure(overview.whole)

  lines = workload.to_csv(overview.whole).lines()[1..].list()
  expect lines.size == overview.requests and report.census.total() == overview.requests
  expect lines.count(line => line.ends_with(",random")) == overview.random
  expect report.census.random == overview.random
  for entry in overview.listed {
    expect lines.count(line => line.ends_with(",{entry.stream + 1}")) == entry.requests
    expect report.census.shares.has(Share { stream: entry.stream, requests: entry.requests })
  }
}
