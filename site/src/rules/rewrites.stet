// How soon each block that's written is written again.
import sorted { SortedMap }
import ./blocks
import ./request { Request, are_in_order, millisecond, second }
import ./span { Span }

// Some blocks of the write at position `writer`, whose very next write came `delay` later.
pub data Rewrite { writer: Size, blocks: Span, delay: Int }

// Blocks that were last written by one request.
data Extent { blocks: Span, writer: Size }

// Whether the request at `writer` is a write that has all of these blocks.
pub spec fn wrote(requests: [Request], writer: Size, span: Span) -> Bool {
  writer < requests.size
    and requests[writer].operation == :write
    and requests[writer].address
      <= span.from
      < span.to
      <= requests[writer].address + requests[writer].length
}

// Its blocks were written by its writer, and again just `delay` later, which is never negative.
pub spec fn is_genuine(rewrite: Rewrite, requests: [Request]) -> Bool {
  wrote(requests, rewrite.writer, rewrite.blocks)
    and rewrite.delay >= 0
    and any later in rewrite.writer + 1..requests.size {
      wrote(requests, later, rewrite.blocks)
        and requests[later].time == requests[rewrite.writer].time + rewrite.delay
    }
}

// A write may be overwritten a piece at a time, so it can have several rewrites.
pub fn find_rewrites(requests: [Request]) -> List<Rewrite> {
  proved require are_in_order(requests)
  claim every rewrite in result { is_genuine(rewrite, requests) }

  var rewrites = List<Rewrite>()

  // These never overlap, and each one's key is its end.
  var extents = SortedMap<Int, Extent>()
  for position, request in requests {
    if request.operation != :write { continue }
    written = request.blocks()
    while cut_out(edit extents, written) is some(lost) {
      invariant are_written_before(extents, requests, position)

      delay = request.time - requests[lost.writer].time
      rewrites.push(Rewrite { writer: lost.writer, blocks: lost.blocks, delay })
    }

    keep(edit extents, written, position)
  }

  rewrites
}

spec fn are_written_before(extents: SortedMap<Int, Extent>, requests: [Request], end: Int) -> Bool {
  extents.is_valid() and every entry in extents.entries() {
    entry.value.writer < end and wrote(requests, entry.value.writer, entry.value.blocks)
  }
}

spec fn is_piece_of(piece: Extent, extents: SortedMap<Int, Extent>) -> Bool {
  any entry in extents.entries() {
    piece.writer == entry.value.writer
      and entry.value.blocks.from <= piece.blocks.from < piece.blocks.to <= entry.value.blocks.to
  }
}

// Removes and returns the lowest piece of an extent that lies in `written`.
fn cut_out(edit extents: SortedMap<Int, Extent>, written: Span) -> Extent? {
  proved require extents.is_valid()
  claim extents.is_valid()
  claim every entry in extents.entries() {
    (old extents).entries().has(entry) or is_piece_of(entry.value, old extents)
  }

  claim if result is some(lost) {
    is_piece_of(lost, old extents)
      and written.from <= lost.blocks.from
      and lost.blocks.to <= written.to
  }

  var later = extents.iter().greater_than(written.from)
  extent = copy (try later.next()).value
  shared = try extent.blocks.overlap(written)
  _ = extents.remove(extent.blocks.to)
  keep(edit extents, Span { from: extent.blocks.from, to: shared.from }, extent.writer)
  keep(edit extents, Span { from: shared.to, to: extent.blocks.to }, extent.writer)
  Extent { blocks: shared, writer: extent.writer }
}

fn keep(edit extents: SortedMap<Int, Extent>, span: Span, writer: Size) {
  if span.size() > 0 { _ = extents.put(span.to, Extent { blocks: span, writer }) }
}

// Delays run from microseconds to hours, so they're grouped by powers of ten.
pub table Band | below: Int        | label: Str {
  instant      | millisecond       | "under 1 ms"
  milliseconds | 10 * millisecond  | "1–10 ms"
  hundredths   | 100 * millisecond | "10–100 ms"
  tenths       | second            | "0.1–1 s"
  seconds      | 10 * second       | "1–10 s"
  longer       | Int.max_value()   | "10 s or more"
}

pub fn band_of(delay: Int) -> Band {
  Band.all.first_where(band => delay < band.below) else :longer
}

// For each request, how soon any part of it was overwritten. `find_rewrites` lists a write's
// soonest rewrite first.
pub fn soonest_bands(rewrites: [Rewrite], request_count: Size) -> List<Band?> {
  var bands = List<Band?>.filled(request_count, none)
  for rewrite in reverse rewrites { bands[rewrite.writer] = band_of(rewrite.delay) }
  bands
}

// Each block counts once for every time that it was overwritten, except in `distinct_blocks`.
pub data Rewriting {
  blocks: Int,
  distinct_blocks: Int,
  soonest: Int?,
  median: Int?,
  blocks_by_band: List<Int>,
}

// How many of the blocks were overwritten within this time.
pub spec fn blocks_within(rewrites: [Rewrite], delay: Int) -> Int {
  rewrites.sum(rewrite => if rewrite.delay <= delay {
    rewrite.blocks.to - rewrite.blocks.from
  } else {
    0
  })
}

// Half of the blocks were overwritten within this time, and fewer than half any sooner.
pub spec fn is_median(delay: Int, rewrites: [Rewrite]) -> Bool {
  total = rewrites.sum(rewrite => rewrite.blocks.to - rewrite.blocks.from)
  2 * blocks_within(rewrites, delay - 1) < total <= 2 * blocks_within(rewrites, delay)
}

pub fn summarize(take rewrites: List<Rewrite>) -> Rewriting {
  proved require every rewrite in rewrites { 0 <= rewrite.blocks.from < rewrite.blocks.to }
  claim result.blocks == (old rewrites).sum(rewrite => rewrite.blocks.to - rewrite.blocks.from)
  claim result.soonest == (old rewrites).map(rewrite => rewrite.delay).min()
  claim match result.median {
    some(median) => is_median(median, old rewrites)
    none => (old rewrites).is_empty()
  }

  distinct_blocks = blocks.count_distinct(rewrites.map(rewrite => rewrite.blocks))
  var blocks_by_band = List.filled(Band.all.size, 0)
  for rewrite in rewrites {
    blocks_by_band[Int(band_of(rewrite.delay))] += rewrite.blocks.size()
  }

  rewrites.sort_by_int(rewrite => rewrite.delay)
  Rewriting {
    blocks: blocks_by_band.sum(),
    distinct_blocks,
    soonest: rewrites.first()?.delay,
    median: median_delay(rewrites),
    blocks_by_band,
  }
}

// The least delay within which half of the blocks were overwritten.
fn median_delay(soonest_first: [Rewrite]) -> Int? {
  proved require every rewrite in soonest_first { rewrite.blocks.from < rewrite.blocks.to }
  proved require every later in 0..soonest_first.size {
    every earlier in 0..later { soonest_first[earlier].delay <= soonest_first[later].delay }
  }

  claim match result {
    some(median) => is_median(median, soonest_first)
    none => soonest_first.is_empty()
  }

  total = soonest_first.sum(rewrite => rewrite.blocks.size())
  var so_far = 0
  for at, rewrite in soonest_first {
    invariant so_far == soonest_first[..at].sum(done => done.blocks.size())
      and (at == 0 or 2 * so_far < total)

    prove blocks_within(soonest_first[at..], rewrite.delay - 1) == 0
    prove blocks_within(soonest_first[..at], rewrite.delay - 1) <= so_far
    prove blocks_within(soonest_first, rewrite.delay - 1) <= so_far
    prove blocks_within(soonest_first[..at + 1], rewrite.delay) == so_far + rewrite.blocks.size()
    prove blocks_within(soonest_first, rewrite.delay) >= so_far + rewrite.blocks.size()
    so_far += rewrite.blocks.size()
    if 2 * so_far >= total { return rewrite.delay }
  }

  none
}
