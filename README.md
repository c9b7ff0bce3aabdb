# Drive Access Pattern Plot

A web page that plots a million storage requests by time and address, pulls apart the sequential and
strided streams among them, and measures whatever you box. It has no server, and a trace never leaves
the browser. It's written in Stet, whose pages are experimental, and has been tried only in Chromium.

    stet run --watch    # serves it, and prints its address
    stet prove --thorough && stet test --thorough --scripts    # needs Node 22.15 and Chromium
    stet release        # writes the site to site/dist

## Using it

- **Get some requests.** It opens on a generated million, or on fewer at `/?requests=5000`. Generate
  another mixture, paste your own, or drop a file on the page.
- **Zoom** by scrolling or pinching. Over an axis, scrolling and dragging move only that axis.
- **Drag a box,** or type its edges, for its queue depth, its distinct blocks and how soon they were
  written again. Its requests can be downloaded, each labeled with its stream.
- **Click a stream,** on the plot or in the list, to fade the rest. The plot can also be colored by
  reads and writes, or by how soon each write was overwritten. `?` lists the keys.

A pasted line has a time, an address and a length, and may go on with R or W and a latency. Commas,
tabs, semicolons or spaces separate them. You choose the units, or a header names them:

    time_ms,op,offset_bytes,size_bytes,latency_us
    0.000,W,1048576,4096,180

## The rules

| Rule | How it's kept |
|-|-|
| Every request belongs to exactly one stream, or to the random remainder. | **Proved,** in `rules/streams.stet`. |
| A stream is declared only after enough consecutive steps, each of which goes forward and fits its one pattern. | **Proved,** in the same file. The search only proposes streams, and a proved check accepts or refuses each one. That it *finds* the streams that are there is only tested. |
| A long enough stretch at one stride is never dealt out among streams at multiples of that stride. | Finer strides are searched first. That's **tested,** on drawn scans and rules in `rules/strides.tests`, and has no claim. "Which stride wins" says where it stops. |
| A box's distinct blocks are counted exactly, however its requests overlap each other or its edges. | **Proved** equal to asking about each block in turn, in `rules/blocks.stet` and `rules/report.stet`. |
| Zooming never changes what's a stream. | The search is never given the view, and drawing can only read its result. That's **tested,** and has no claim. |

All else is only tested. Queue depth, rewrite delays and the mixing of pixels are compared with slow,
plain versions on generated inputs. Reading a paste has examples, and a round trip with the download.
Page tests read back the figures, bars and pixels for a trace that was worked out by hand, and
`test/million.mjs` gives the built page a million lines and checks it against a separate count.

## Which stride wins

A stretch that keeps one stride for enough steps is one stream, from its first request to its last.
It wins over every multiple of its stride, even one that starts earlier or would be longer. A missing
request ends a stream. Stretches that are too short are left over, and are random unless they make a
wider stream with other leftovers.

Strides are searched in bands that double: 1, 2 to 3, 4 to 7 and so on. If two want the same request,
the lower band gets it, and within a band the stream that starts first. So 64 always wins over 128 or
129, but over 100 only if it starts first.

That stops in three places:

- **Sequential streams go before any stride.** A request that's lost to one, or to a stride that won
  it, is a gap like any other, and may leave pieces that are too short.
- **Streams that meet at one block** may split or swap there, since a step takes the soonest request.
- **A run that's put down to chance wins nothing.** A wider stream may cross it, but one that's picked
  out of such runs is put down to chance too. That can befall a real scan with gaps, if something else
  often asks for its blocks just ahead of it.

## What the brief left open

- **A stream** is all reads or all writes. It takes 8 steps, each within 512 requests of the last. A
  sequential one skips no blocks, and a stride is at most 65,536. "Change the rule" sets all four.
- **The search is greedy,** and takes sequential streams first, so it can split or swap streams that
  meet at one block with the same length. It leaves a run of up to 256 requests as random if its
  addresses are often asked for out of turn, as in a small hot region. A few chance runs get through.
- **A box** has the requests that were issued in it, and counts only the blocks that it covers.
- **Queue depth** counts the requests in flight for the box's addresses, even if they were issued
  before it. The average includes idle time.
- **Written again** follows each block that was written in the box to its next write, even one after
  the box. Shares and the median go by blocks, and not by requests.
- **A line with no latency** gets one that you choose, and one with no R or W counts as a write. The
  figures say so. Flushes, trims and empty requests are counted and left out. Any other line that
  can't be read refuses the whole paste.
- **Blocks** are 512 bytes, and a request in bytes takes in each one that it touches. Time is counted
  from the first request, to the nanosecond, for up to 52 days.
- **The list** has the 10,000 largest streams. All are drawn and counted, but with hundreds of
  streams, some colors look alike. Nothing is saved, so a reload starts again.

## The code

In site/src, `rules/` has the analysis, `sources/` reads, writes and generates traces, and `plot/`
turns them into pixels. None of those has vars or views. `workload.stet` runs them as Wasm in a
worker, `state/` keeps its answers up to date, and `views/` shows them.

On the machine where this was last measured, a million requests load in 2 to 3 seconds. The worst
traces tried take 10 to 14: those that are all in one small hot region, and a scan with 30% missing.
Redrawing a million takes 0.1 seconds, and the last picture is stretched meanwhile.

It uses Stet's look, data table, panes, gestures, code field, uploads, icons, dialogs, tooltips and
shortcuts. It leaves extra/zoomable, which scales a picture equally both ways, since here each axis
zooms by itself. It leaves tabs, since the colorings share one panel, and toasts, since each message
stays beside what it's about.
