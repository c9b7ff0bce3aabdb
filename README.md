# Drive Access Pattern Plot

A web page that plots a million storage requests by time and address, pulls apart the sequential and
strided streams among them, and measures whatever you box. It has no server, and a trace never leaves
the browser. It's written in Stet, whose pages are experimental, and has been tried only in Chromium.

    stet run --watch    # serves it, and prints its address
    stet prove --thorough && stet test --thorough --scripts    # needs Node 22.15 and Chromium
    stet release        # writes the site to site/dist

## Using it

- **Get some requests.** It opens on a generated million, or on fewer at `/?requests=5000`. Generate
  another mixture, paste your own, or drop a file on the page. That may be a table or blkparse output.
- **Choose the drive** at the top of the page, if the trace has several.
- **Zoom** by scrolling or pinching. Over an axis, scrolling and dragging move only that axis.
- **Drag a box,** or type its edges, for its queue depth, its distinct blocks and how soon they were
  written again. Its requests can be downloaded, each labeled with its stream.
- **Click a stream,** on the plot or in the list, to fade the rest. The plot can also be colored by
  reads and writes, or by how soon each write was overwritten. `?` lists the keys.

A table's line has a time, an address and a length, and may go on with R or W and a latency. Commas,
tabs, semicolons or spaces separate them. You choose the units, or a header names them:

    time_ms,op,offset_bytes,size_bytes,latency_us
    0.000,W,1048576,4096,180

## The rules

Three limits apply to all of the proofs:

- **They start from the requests as they were read.** Reading the text is only tested: telling blkparse
  output from a table, finding the header, matching fields to titles, numbers and units, and which lines
  are left out or refused. So is what the dialogs pass on. If a column is misread, the figures are exact
  for the wrong requests.
- **They stop short of the screen.** Passing jobs to the worker, and showing and coloring its answers,
  are only tested.
- **They don't say that an answer comes,** or how soon.

File names are in site/src. Later sections explain blkparse's events, drives, chance and strides.

### Streams

| Rule | How it's kept, and where that stops |
|-|-|
| Every request belongs to exactly one stream, or to the random remainder. | **Proved,** in `rules/streams.stet`. |
| A stream is declared only after enough consecutive steps, each of which goes forward and fits its one pattern. | **Proved,** in the same file. The search only proposes streams, and a proved check accepts or refuses each one. |
| With a limit on pauses, no stream has a longer one. | **Proved,** in the same file. |
| A pause within the limit doesn't cut a stream, and with no limit, no pause does. | It's **proved** there that the check allows such a step. That the search takes it is only tested, on scans that have their blocks to themselves. Another request for a scan's next block can lead the search astray, and the limit may then cut a scan that never paused. |
| No sequential stream is left among the random requests, unless it leads to an address that's read, or written, more than four times. | **Proved,** in `rules/search.stet`. The count is over the whole trace, so this says nothing of a file that's read five times. Which stream gets a request that two want, and that a stream isn't split, are only tested. |
| No strided stream is left among the random requests, or shared out among multiples of its stride. | Only **tested,** in `rules/strides.tests`. The sections on chance and on strides give its exceptions, and a scan that a limit on pauses cuts by mistake is another. |
| A run is put down to chance only if one of its addresses is read, or written, more than four times. | **Proved** of the check for hot regions, in `rules/chance.stet`. A wider stride that's picked out of such a run is left as random too, even if its own addresses aren't repeated. That, and the rest of the section on chance, are only tested. |
| Zooming never changes what's a stream. | It's **proved** in `workload.stet` that the streams depend only on the plotted drive's requests and the rule, and in `state/session.stet`, by Stet's experimental model of a page, that only a new trace, drive or rule starts a search. The compiler checks that only the three dialogs and the drive's chooser ask for those, but not that `state/session.stet` never changes them by itself. |
| The counts above the list, and each listed stream's pattern and number of requests, are right. | **Proved,** in `workload.stet`. Which streams are listed, and their other columns, such as the rate, are only tested. |

### Boxes

| Rule | How it's kept, and where that stops |
|-|-|
| A box's distinct blocks are counted exactly, however its requests overlap each other or its edges. | **Proved** equal to asking about each block in turn, in `rules/blocks.stet` and `rules/report.stet`. |
| A box's counts of reads, writes, random requests and each stream's requests are right, and so are its blocks moved, blocks written and peak queue depth. | **Proved,** in `rules/report.stet`. The average depth, its chart and the whole drive's depth are only tested. |
| Each rewrite is two real writes of its blocks, with their true delay. The total, soonest and median are those of the rewrites found. | **Proved,** in `rules/rewrites.stet`. That each block's *next* write is the one found, that none is missed, cutting them to the box, and the bars of delays are only tested. |
| No part of "Change the rule", such as the longest pause, changes a box's queue depth, distinct blocks or rewrites. | **Proved,** in `rules/report.stet` and `workload.stet`. |
| "Whole trace" has all of every request. | **Proved,** in `workload.stet`. |

### Traces, drives and downloads

| Rule | How it's kept, and where that stops |
|-|-|
| No request is lost. Each line of a table's data, and each issue (D) in blkparse output, is one request on one drive or is counted as left out. Otherwise the paste is refused, and nothing changes. | **Proved,** in `sources/` and `workload.stet`. |
| Each drive's requests are in order of time, counted from its own first request. | **Proved,** in `sources/`. |
| Each latency that's measured from blkparse runs from a request's issue to a completion of the same blocks, in the same direction, on its drive. No completion is used twice. | **Proved,** in `sources/pairing.stet` and `sources/blkparse.stet`. That the *latest* issue gets the completion, that no pair is missed, what a requeue withdraws, and the count of completions with no issue, are only tested. |
| Requests for different drives are never measured together, or put in one stream. | **Proved** of the drives whose names were read, in `sources/` and `workload.stet`. If a table's drive column isn't recognized, its drives are merged without a warning, as "Choosing a drive" says. That a table's drive isn't split in two is only tested. |
| The chooser has every drive with requests, with its true count, most first. Choosing one keeps the stream rule. | **Proved,** in `sources/drives.stet` and `workload.stet`. The order of ties, a table's names for its drives, and clearing the zoom, the box and the picked stream, are only tested. |
| A download has just the box's requests, each with its own stream's number. | **Proved,** in `sources/labeled.stet`. Pasting it back is only tested. |
| A download never states a latency or an operation that the trace didn't give, and has each one that it did. | **Proved** for a table, in `sources/pasted.stet` and `sources/labeled.stet`. For blkparse output, that it has *every* latency rests on no pair being missed, which is only tested. |

### Tests

All else is only tested. Tests on random input compare a box's whole report, the mixing of pixels, and
the pairing of events with slow, plain versions. They compare pastes with what each line was meant to
be, and each drive with a paste of only its lines. A download has to read back with the same figures and
warnings. A sequential scan has to stay whole among requests of other lengths, and scans that pause have
to come out as just their bursts.

Page tests read back the figures, bars and pixels for a trace that was worked out by hand, and compare
its download after nine ways of zooming. `test/million.mjs` gives the built page four tables of a
million lines, and checks it against separate counts. It gives the first one again as five million
events, beside a second drive, and pastes the last one's download back. `test/pauses.mjs` tries four
limits on a million requests. `test/pasting.mjs` pastes with the browser's own clipboard and keys, after
six ways of filling the dialog. `test/steps.mjs` times the search for long streams in scans with gaps.
The starts that the search skips to save time are compared with a slow, plain count of their steps.

## Pasting

**A paste on the page, or straight into the opened dialog, replaces whatever the dialog held.** Until
then it keeps the last trace, to be read with other units. A paste with no text empties the open
dialog, and does nothing on the page.

**Once you've clicked, typed or moved the cursor among the lines, a paste there goes at the cursor.**
That lasts until the dialog is closed, or its lines are replaced. The right click that opens the
browser's menu doesn't count. A paste in any other field that has a cursor, such as the latency,
changes only that field. With the focus anywhere else, it replaces the lines, even if they were edited.

**A file has to be UTF-8,** and only the last of several dropped files is read. In a review, a table of
10 million lines loaded once, and stopped the page when it was loaded again.

## Reading blkparse

    8,0    0    3    5.000100000    697  D  WS 1000 + 8 [my app]

An event has `major,minor`, a CPU, a sequence number, a time, a process ID, an action and flags, and
then `sector + blocks` if it moves data. Whatever follows is ignored. Times are in seconds and blocks
are 512 bytes, whatever the dialog says.

- **What's skipped.** Blank lines, comments and lines like `Input file sda.blktrace.0 added` are. A
  paste is blkparse output if its first other line starts with an event's seven fields. After a line
  like `CPU0 (sda):`, lines that don't start with `major,minor` are the summary, and are skipped too.
  Any other line that can't be read refuses the paste, by its number.
- **Only D (issued), C (completed) and R (requeued) matter,** in order of time, and then of line.
- **A D** with blocks, and R or W among its flags, is a read or a write at that time. Any other D,
  such as a flush or a trim, is counted as left out.
- **A read's or write's C** closes the latest open D with the same drive, sector, length and direction,
  and gives its latency. An R withdraws that D instead, which is then counted as left out.
- **A request that's never closed** gets the assumed latency, with the usual warning.
- **A read's or write's C with blocks but nothing to close** makes no request, and a warning counts
  those. Such an R is ignored.

That stops here:

- Only blkparse's usual format is read. The tables that `-s` prints before the summary are refused.
- A request that completes in parts is never closed, and each part is a completion with no issue.
- Of two like requests in flight at once, the later gets the first completion, whichever it was for.
- A drive that never logs a D, as is usual for a device mapper's, has no requests and isn't listed.
  Output with no D at all is refused, and the message says so.
- A broken `sector + blocks` refuses the paste in any event but a message (`m`), even one that doesn't
  matter. So does a D, C or R with blocks and both R and W. A D that's cut off before its `+` can't be
  told from one that moves no data, and is counted as left out.
- blkparse's count of lost events is skipped, with the rest of the summary.
- Traces that are joined end to end are taken to share one clock.
- A table whose lines start with those seven fields is taken for blkparse output, even under a header
  in a comment. Under an ordinary header, it's still a table.
- Chromium can't read a file of over 512 MiB, which is about six million events. The dialog says so.

## Choosing a drive

**One drive is plotted at a time.** Where several have requests, a chooser lists them with their counts,
most first. A tie goes to the one that has a request higher in the paste, whatever its time. The page
opens on the first, and its headline names the one that's plotted. Choosing another keeps the stream
rule, and clears the zoom, the box and the picked stream. A new trace or mixture replaces the list.

A drive's streams, figures, warnings and download are those of a paste with only its lines, so its time
starts at its own first request. Only the count of lines left out is the whole paste's. A problem with
any drive refuses the whole paste, and so does a request for a 1,001st drive, by its line.

**In blkparse output, `major,minor` names the drive. In a table, its drive columns do so together.**
Those have the title device, dev, disk, drive, volume, lun or nsid, alone or followed by id, name or
number, with case and punctuation as in other titles. If requests give several names in a column, one
that leaves it empty refuses the paste, by its line. If they give just one, an empty field stands for
it. Lines that are left out name no drive. That stops here:

- Drives are still merged if there's no header, or their column has another title, such as `host`.
- Names are compared as text, so `sda` and `SDA` are two drives, and so are `0` and `00`.
- If a line runs on, its extra fields are taken for a remark's, which is any column that isn't read, or
  else for the last column's, where they become part of a drive's name. With a remark on each side of
  the drive's column, such a line is refused, since it can't be told which field names it.
- A separator that isn't in quotes can still hide a drive: `8,0` is read as `8` if a later column
  could have run on, and a line that also lacks its last values doesn't seem to run on at all.

## Headers and downloads

**A header may be a comment,** which is a line that starts with `#`. If a trace has no ordinary header,
the last comment above its first line of data that would be accepted as one, without its leading `#`s,
is the header, under all the usual rules. Every other comment is ignored. That stops in three places:

- A comment that lacks a known title for the time, the address or the length is ignored without a
  word, and so are its units. So is one with a field that starts with a digit.
- Prose that has all three, such as `# time then address then length`, is taken for a header.
- Only the `#`s are removed. A comma, a tab or a semicolon straight after them ends a first column with
  no title, and a label such as `#fields` is a first column's title.

**Under a header, a line needs a field for each column.** It may run on if the only unknown columns are
the last. It may stop early, and is then taken to lack its last columns, except under these headers,
where it's refused by its number:

- One with an untitled column anywhere before its last title, as when tabs line the titles up.
- One in a comment whose first title isn't known, such as `#fields`. A drive's title is known.
- One that has an unknown column, if spaces separate its titles or the line's fields. Here, and for
  running on, a drive's column counts as unknown.

Columns can still be misread without a word, since fields are only counted:

- A line may lack a column that isn't its last. Under `time,pid,lba,size,latency`, or a label that isn't
  in a comment, as in `fields,time,lba,size,latency`, `0,1000,8,50` is 50 blocks at address 8.
- An extra field, even an empty one at the end, can make up for a missing one. Under
  `time,,lba,size,latency`, `0,1000,8,50,` is misread in the same way.
- A first column that the header leaves out, such as row numbers, is read under the first title if the
  last column is a remark, since the line seems to run on.

Titles and comments can mislead too:

- A unit in one title doesn't carry to its partner, as from `start_time_ns` to `end_time`.
- The dialog's "bytes" applies even to columns titled `lba` and `blocks`.
- The first of two titles for one thing wins.
- A line of data that starts with `#` is a comment, and isn't counted as left out.

**A download has an empty field for each latency or operation that was assumed.** It keeps all those
that the trace gave, including a latency of 0, one from a completion time, and one that equals the
assumed value. A generated mixture has no assumed ones. So the whole trace's download, pasted back with
the same assumed latency, gives the same figures, and the same warnings of what was assumed. That stops
in three places:

- It doesn't say which latency was assumed, so whoever opens it with another gets other depths.
- It doesn't have the lines that were left out, the completions with no issue, the counts of either,
  or the drive's name.
- An assumed write still counts as a write in streams and figures, so a stream's number may rest on
  one. The card under the pointer says when a latency or a write was assumed.

## Where a stream pauses

**"Longest pause, in ms", under "Change the rule", ends a stream wherever it pauses for longer.** It
starts empty, which means no limit. Otherwise it takes a number from 0.001 to 3,600,000, with at most
three decimal places. Commas may only set off thousands, so `1,000` is a second and `0,5` is refused.
The limit lasts through a new trace, mixture or drive, and the note beside the button gives it.

A pause is the time from the issue of one of a stream's requests to the issue of its next, whatever
their latencies and whatever comes in between. One of exactly the limit doesn't cut it. Each burst,
sequential or strided, is a stream like any other, with its own number, color, count and rate. So it
keeps the other rules too:

- **A burst with too few steps isn't a stream.** Its requests are random, unless they make another.
- **A burst may be put down to chance,** as below, even if the uncut stream was too long for that.
  Twelve readers that are two steps apart, in bursts of 100, leave 3% of their requests random.
- **The search never takes a step that's too slow,** so it doesn't just cut the streams that it finds
  with no limit. Requests that a slow stream would have taken are free for a quicker one. So a limit
  can make streams across readers that are evenly spaced.

## What's put down to chance

Among requests that fall at random on a few blocks, some always rise in order. So a run of up to 256
requests, sequential or strided, is left as random if it shows both of these signs:

- **It's out of turn.** At one step in eight, one of its next four addresses is asked for early.
- **It starts in a hot region.** One of its first nine addresses is asked for more than four times,
  within the time of 32 steps either way. The limit rises to eight for a run of 16 requests or more.

So up to four readers that have some blocks to themselves are never put down to chance, however close
together they are, and nor are up to eight in long runs. The check can still be wrong both ways:

- **Real streams may be left as random,** if more readers than that are a few steps apart, or if they
  loop over a few dozen places. Twelve readers that are two steps apart, each with 1% missing, leave
  11% of their requests random if they're sequential, and 17% if they're strided. Two leave 0.4%.
- **Some chance runs get through.** They had about 0.5% of the requests in the worst long-lived hot
  region tried, and 4% in one whose addresses were asked for only two or three times each.
- **Where addresses drift upward, chance makes far more streams.** They had 49% of the requests for
  steps of 8, 16 or 24 at random, and 70% for a scan out of a queue of 32. A log that rewrites its last
  block is listed as many streams.

## Which stride wins

A stretch that keeps one stride for enough steps is one stream, from its first request to its last.
It wins over every multiple of its stride, even one that starts earlier or would be longer. A missing
request ends a stream. Stretches that are too short are left over, and are random unless they make a
wider stream with other leftovers.

Strides are searched in bands that double: 1, 2 to 3, 4 to 7 and so on. If two want the same request,
the lower band gets it, and within a band the stream that starts first. So 64 always wins over 128 or
129, but over 100 only if it starts first.

That stops in three places:

- **Sequential streams go before any stride.** A request that's lost to one, or to a stride that won
  it, is a gap like any other, and may leave pieces that are too short.
- **Streams that meet at one block** may split or swap there, since a step takes the soonest request.
  If that leaves a stride's next step out of reach, its pieces may be too short.
- **A run that's put down to chance wins nothing.** A wider stream may cross it, but one that's picked
  out of such runs is put down to chance too.

## What the brief left open

- **A stream** is all reads or all writes. It takes 8 steps, each within 512 requests of the last. A
  sequential one skips no blocks, and a stride is at most 65,536. "Change the rule" sets all four,
  and the longest pause.
- **The search is greedy,** and takes sequential streams first, so it can split or swap streams that
  meet at one block with the same length. A stray request can split a stream whose lengths vary, and
  a stream that ends can run on into one that started later. If a sequential run comes out too short,
  it tries the other requests that fit. With a very large skip, that finds streams in noise too.
- **A box** has the requests that were issued in it, and counts only the blocks that it covers.
- **Queue depth** counts the requests in flight for the box's addresses, even if they were issued
  before it. The average includes idle time.
- **Written again** follows each block that was written in the box to its next write, even one after
  the box. Shares and the median go by blocks, and not by requests.
- **A line with no latency** gets one that you choose, and one with no R or W counts as a write. The
  figures say so. Flushes, trims and empty requests are counted and left out. Any other line that
  can't be read refuses the whole paste, and so does a carriage return in the middle of a line, or an
  operation such as "reset".
- **An operation whose first two words are "read capacity" or "read log"** is left out like a flush.
  Case and punctuation are as in titles, so `READ CAPACITY(16)`, `read_log_ext` and `ReadCapacity` all
  are. Any other that starts with "read" or "write" is still taken for one, such as `READ BUFFER`,
  `ReadLogExt` or `WRITE LOG EXT`.
- **A line is split** at its tabs, or else its semicolons, commas or spaces, counting only those outside
  quotes. A quoted field starts with a quote, and doubles any inside it. Where spaces separate the
  fields, the quotes stay part of the text, so they suit only remarks and drives' names. A quoted field
  that goes on to a later line refuses the paste, since its lines could pass for requests.
- **Blocks** are 512 bytes, and a request in bytes takes in each one that it touches. Time is counted
  from the first request, to the nanosecond, for up to 52 days.
- **The list** has the 10,000 largest streams. All are drawn and counted, but with hundreds of
  streams, some colors look alike. Nothing is saved, so a reload starts again.

## The code

In site/src, `rules/` has the analysis, `sources/` reads, writes and generates traces, and `plot/`
turns them into pixels. None of those has vars or views. `workload.stet` runs them as Wasm in a
worker, `state/` keeps its answers up to date, and `views/` shows them. The analysis has its
lemmas in `rules/proofs/`.

On the machine where this was last measured, a million requests load in 1 to 3 seconds. As blkparse
output with five events each, which is about 400 MB, they take 6 to 8, or 16 if some of its text isn't
ASCII. Choosing a drive searches it afresh, which takes 1.5 seconds for a million requests. Under the
usual rule, the worst traces tried take 9 to 37: those that are all in one small hot region or loop over
a few addresses, and a scan with 30% missing. With a reach of 4,096, such a loop takes 11 seconds for
just 50,000 requests, and only a reload stops a search. A million comments above a trace with no header
take 5 seconds, since each is tried as one. A limit on pauses that leaves all of a million-request scan
random takes 3 to 5. Redrawing a million requests takes 0.1 seconds, and the last picture is stretched
meanwhile.

**More steps in a row are slower,** where a trace has many runs that fall short. The search shares its
work among runs of one stride, so it's slowest where they have many different strides. These are for a
million requests, in seconds:

| Trace | 8 steps | 100 steps | 1,000 steps |
|-|-|-|-|
| A scan with 1% missing (6 with 250 steps, and 9 with 500) | 1 | 1 | 10 to 15 |
| The same, with a reach of 4,096 | | | 180 |
| A scan with 5% missing | 1 | 18 | 16 |
| A scan with 30% missing | 9 | 31 | 33 |
| A hot region that drifts upward | 22 to 37 | 30 | 47 |
| A hundred scans with 1% missing, each at its own stride | 2 | 3 | 180 |

It uses Stet's look, data table, panes, gestures, code field, uploads, icons, dialogs, tooltips and
shortcuts. It leaves extra/zoomable, which scales a picture equally both ways, since here each axis
zooms by itself. It leaves tabs, since the colorings share one panel, and toasts, since each message
stays beside what it's about. The drive's chooser is the browser's own select, and not the combobox or
the menus' select, since its options are plain text and it has to show the one that's chosen.
