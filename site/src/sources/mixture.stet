// Makes up a workload, by merging the requests of several programs that share one drive.
import math { tau }
import random { Rng }
import ../rules/request { Operation, Request, are_in_order, microsecond }

pub type RequestCount = Int where 100 <= it <= 2_000_000, "Choose from 100 to 2,000,000."
pub type ProgramCount = Int where 0 <= it <= 24, "Choose from 0 to 24."
pub type Percent = Int where 0 <= it <= 100, "Choose from 0 to 100."

pub data Recipe {
  requests: RequestCount = 1_000_000,
  sequential: ProgramCount = 6,
  strided: ProgramCount = 4,
  hot_regions: ProgramCount = 3,
  random_percent: Percent = 40,  // The hot regions' writes are part of this.
  seed: u32 = 1,
}

// The drive and the run both grow with the number of requests, so any size makes a similar picture.
const blocks_per_request = 64
const least_blocks = 1 << 22
const time_per_request = 60 * microsecond

// File systems work in pages of 4 KiB.
const page = 8

// Each kind of hot region has this many places to write, this far apart. The fewer the places, the
// sooner each is written again, so these act like a database, its index and a journal's header.
const hot_shapes = [(16_000, 192), (1500, 512), (6, 1024)]
const burst_count = 3

type Mixer { rng: Rng, blocks: Int, duration: Int, requests: List<Request> = [] }

// The same recipe always gives the same requests, in order of time from 0.
pub fn generate(recipe: Recipe) -> List<Request> {
  claim result.size > 0 and result[0].time == 0 and are_in_order(result)

  var mixer = Mixer {
    rng: random.new(recipe.seed),
    blocks: max(recipe.requests * blocks_per_request, least_blocks),
    duration: recipe.requests * time_per_request,
  }

  streams = recipe.sequential + recipe.strided
  for i, count in share_out(recipe.requests * (100 - recipe.random_percent) / 100, streams) {
    // The strided streams are spread evenly among the others, so both kinds come in all sizes.
    mixer.add_stream(count, is_strided: i * recipe.strided % streams < recipe.strided)
  }

  scattered = recipe.requests - mixer.requests.size
  for i, count in share_out(scattered * 4 / 10, recipe.hot_regions) {
    mixer.add_hot_region(count, hot_shapes[(recipe.hot_regions - 1 - i) % hot_shapes.size])
  }

  for count in share_out(scattered / 10, burst_count) { mixer.add_burst(count) }
  mixer.add_background(recipe.requests - mixer.requests.size)

  var requests = take mixer.requests
  requests.sort_by_int(request => request.time)
  start = requests[0].time
  for edit request in requests { request.time -= start }
  add_latencies(edit requests)
  requests
}

// Splits a total into parts that grow steadily, so that the last is about twice the first.
fn share_out(total: Int, parts: Int) -> List<Int> {
  List.filled_by(parts, i => first_parts(total, parts, i + 1) - first_parts(total, parts, i))
}

fn first_parts(total: Int, parts: Int, count: Int) -> Int {
  total * count * (2 * parts + count) / (3 * parts * parts)
}

fn Mixer.add_stream(edit self, count: Int, is_strided: Bool) {
  if count == 0 { return }
  travel = @blocks * @rng.between(20, 85) / 100
  step = (travel / count / page).clamp(2, 256) * page
  length = if is_strided { min(page << @rng.below(4), step - page) } else { step }
  first = @place_for(step * count)
  operation = @pick_operation()
  for i, time in @schedule(count, @rng.between(35, 95)) {
    @requests.push(Request { time, address: first + i * step, length, operation })
  }
}

// A write may run on into the next place, so these overlap each other in part.
fn Mixer.add_hot_region(edit self, count: Int, shape: (Int, Int)) {
  (places, spacing) = shape
  first = @place_for((places + 1) * spacing)
  for time in @schedule(count, @rng.between(40, 80)) {
    address = first + @rng.below(places) * spacing
    @requests.push(Request {
      time,
      address,
      length: page * @rng.between(1, 3 * spacing / 2 / page),
    })
  }
}

fn Mixer.add_burst(edit self, count: Int) {
  blocks = @blocks * @rng.between(15, 45) / 100
  first = @place_for(blocks)
  @scatter(@schedule(count, @rng.between(1, 3)), first, blocks)
}

fn Mixer.add_background(edit self, count: Int) { @scatter(@schedule(count, 100), 0, @blocks) }

fn Mixer.scatter(edit self, times: [Int], first: Int, blocks: Int) {
  for time in times {
    address = first + page * @rng.below(blocks / page)
    length = page << @rng.below(4)
    operation = @pick_operation()
    @requests.push(Request { time, address, length, operation })
  }
}

fn Mixer.pick_operation(edit self) -> Operation {
  if @rng.chance(0.35) { :write } else { :read }
}

// Where something of this size might start.
fn Mixer.place_for(edit self, blocks: Int) -> Int {
  page * @rng.between(0, max(@blocks - blocks, 0) / page)
}

// Rising times for a program that's busy for a part of the run, at a pace that swells and eases.
fn Mixer.schedule(edit self, count: Int, percent_of_run: Int) -> List<Int> {
  busy = @duration * percent_of_run / 100
  start = @rng.between(0, @duration - busy)
  waves = tau * F64(@rng.between(1, 4))
  List.filled_by(count, i => {
    done = (F64(i) + 0.9 * @rng.float()) / F64(count)
    paced = done + 0.3 * (waves * done).sin() / waves
    start + (paced * F64(busy)).to_int_clamped(0, busy)
  })
}

// A rough solid-state drive, which is slower for long requests, for writes, and when it's busy.
fn add_latencies(edit requests: [Request]) {
  claim every position, request in requests { request.time == (old requests)[position].time }

  var completions = List<Int>()
  for edit request in requests {
    completions.retain(completion => completion > request.time)
    overhead = if request.operation == :write { 110 } else { 70 }
    service = overhead * microsecond + request.length * microsecond / 8
    request.latency = service + service * min(completions.size, 32) / 12
    completions.push(request.time + request.latency)
  }
}
