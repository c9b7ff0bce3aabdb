# Drive Access Pattern Plot

This web page is for engineers who have a trace of a drive's requests and need to know what's in it.
It plots a million requests by time and address, and gives a color to each *stream*: a series of
requests that moves forward steadily (*sequential*) or by a fixed distance (*strided*). The rest are
*random*. Draw a box on the plot, and it tells you how many requests were in flight there (the
*queue depth*), how many distinct blocks they touched, and how soon those were written again.

The page has no server, and a trace never leaves the browser. It's written in Stet, whose pages are
experimental, and it has been tried only in Chromium.

## Try it

You need Stet and Node 22.15 or later. Run this in the project's folder, and open the address that
it prints. The page opens on a million generated requests.

    stet run --watch

1. Press "Paste requests", paste these lines, and press "Plot them".

   ```
   time_ms,address,length,op,latency_ms
   0,1000,8,W,15
   10,1008,8,W,15
   20,1016,8,W,15
   25,1200,16,R,5
   30,1024,8,W,15
   40,1032,8,W,15
   50,1040,8,W,15
   60,1048,8,W,15
   65,1002,8,W,15
   70,1056,8,W,15
   80,1064,8,W,15
   ```

2. The headline says "11 requests in 95 ms", and under the plot you'll see "9 in 1 stream" and
   "2 random". Stream 1 is the nine sequential writes. The random ones are the read, and the write
   at 65 ms, which goes back over blocks that the stream wrote.
3. Press "Set edges". Enter 0 for "From, in seconds", 0.08 for "Until, in seconds", 1000 for
   "First block" and 1019 for "Last block", and press "Measure". The box has the stream's first
   three writes and the one at 65 ms, so the panel beside the plot shows these figures:
   - There are 4 requests in all, and 75.0% of them are in 1 stream.
   - The queue depth is 0.75 on average, and 2 at its peak.
   - They touched 20 distinct blocks.
   - Of the data written, 28.6% was written again. The median delay is 65 ms, and the soonest is
     55 ms.

You can also drag a box with the pointer, and download its requests, each labeled with its stream.
Scroll or pinch to zoom. Over an axis, scrolling and dragging move only that axis. Click a stream,
on the plot or in the list, to fade the rest. The plot can also be colored by reads and writes, or
by how soon each write was overwritten. Press `?` for a list of the keys.

For other requests, drop a file on the page, or press "Generate a mixture". A trace may be a table
like the one above, or the output of Linux's blkparse. The address `/?requests=5000` opens on a
smaller mixture.

## What's proved, and what's only tested

Stet's compiler proves the rules below for every input. Anything that isn't called proved here is
only tested, and the proofs stop in three places:

- **They start from the requests as they were read.** Making sense of the text is only tested: its
  format, its header, its fields, its numbers and units, and which lines are left out or refused. So
  is what the dialogs pass on. If a column is misread, the figures are exact for the wrong requests.
- **They stop short of the screen.** Asking for each answer, and showing and coloring it, are only
  tested.
- **They don't say that an answer comes,** or how soon.

**About streams, it's proved that:**

- Every request belongs to exactly one stream, or is random.
- A stream has enough steps in a row, and each goes forward and fits the stream's one pattern. If
  you limit how long a stream may pause, none pauses for longer.
- Zooming never changes what's a stream. The streams depend only on the plotted drive's requests and
  on the settings under "Change the rule". By Stet's experimental model of a page, only a new trace,
  drive or setting starts a search. The compiler checks that only the three dialogs and the list of
  drives ask for those, but not that the code which holds them never changes them by itself.
- No sequential stream is left among the random requests, unless it leads to an address that's read,
  or written, more than four times. That count is over the whole trace, so this says nothing of a
  file that's read five times.
- The check that dismisses a pattern in a busy region as luck does so only if one of its addresses
  is read, or written, more than four times. A wider stride among the dismissed requests is
  dismissed too, and this proof doesn't cover that.
- The counts above the list of streams are right, and so are each listed stream's pattern and number
  of requests.

It's only tested that strided streams are found, and at their finest stride, that a stream isn't
split, and which stream gets a request that two want. A pause within the limit is proved to be
allowed, but that the search goes on past it is only tested. So are which streams are listed, and
their other columns.

**About a box, it's proved that:**

- Its distinct blocks are counted exactly, however its requests overlap each other or its edges.
- Its counts of reads, writes, random requests and each stream's requests are right, and so are its
  blocks transferred, its blocks written and its peak queue depth.
- Each rewrite that's found is two real writes of the same blocks, with their true delay. The total,
  the soonest and the median are those of the rewrites found.
- No setting under "Change the rule" changes its queue depth, its distinct blocks or its rewrites.
- With no box, the figures take in all of every request.

The average depth, its chart and the whole drive's depth are only tested. So is finding the
rewrites: that each block's *next* write is the one found, that none is missed, cutting them to the
box, and their bars.

**About traces and downloads, it's proved that:**

- No request is lost. Each line of a table's data, and each request that blkparse shows being
  issued, is one request on one drive or is counted as left out. Otherwise the trace is refused, and
  nothing changes.
- Each drive's requests are in order of time, counted from its own first request.
- Requests that were read as naming different drives are never measured together, or put in one
  stream.
- The list of drives has each one that has requests, with its true count, most first. Choosing one
  keeps the settings for streams.
- Each latency that's measured from blkparse runs from a request's issue to a completion of the same
  blocks, in the same direction, on its drive. No completion is used twice.
- A download has just the box's requests, each with its own stream's number. For a table, it has
  each latency and operation that the table gave, and no other.

It's only tested that a table's drives are recognized and named, that none is split in two, how ties
are listed, and what choosing a drive clears. For blkparse, so are which issue gets a completion,
that no pair is missed, what a requeue withdraws, and the count of completions with no issue. That a
download has *every* latency from blkparse rests on those tests, and pasting a download back is only
tested too.

## Streams

**A stream is all reads or all writes, and takes enough steps in a row of one pattern.** In a
sequential stream, each request starts where the last one ended. In a strided one, each starts a
fixed number of blocks, the *stride*, beyond the last one's start. A missing request ends a stream.
"Change the rule" has five settings, which last through a new trace, mixture or drive:

| Setting | It starts as | What it sets |
|-|-|-|
| Steps in a row | 8 | How many steps a stream needs. |
| Reach | 512 | How many requests further on in the trace a stream's next one may be. |
| Largest skip | 0 | How many blocks a sequential stream may leave out at a step. |
| Largest stride | 65,536 | How many blocks a stride may be. |
| Longest pause | Empty, for no limit | How many milliseconds a stream may wait between requests. |

The list has the 10,000 largest streams. All are drawn and counted, but with hundreds of streams,
some colors look alike.

### Which stream gets a request

A *run* is some requests that follow a pattern, whether or not they make a stream.

**Sequential streams go first.** The search is greedy, and if a sequential run comes out too short,
it tries the other requests that fit. With a very large skip, that finds streams in noise too.

**Finer strides go next.** A run that keeps one stride for enough steps is one stream, from its
first request to its last. It wins over every multiple of its stride, even one that starts earlier
or would be longer. Strides are searched in bands that double: 1, 2 to 3, 4 to 7 and so on. If two
want the same request, the lower band gets it, and within a band the stream that starts first. So 64
always wins over 128 or 129, but over 100 only if it starts first.

**Runs that are too short are left over.** They're random, unless they make a wider stream with
other leftovers. A request that's lost to another stream is a gap like any other, and may leave such
pieces.

The search can go wrong where requests compete:

- Streams that meet at one block may split or swap there, if they're strided or have the same
  length, since a step takes the soonest request. If that leaves a stride's next step out of reach,
  its pieces may be too short.
- A stray request can split a stream whose lengths vary.
- A stream that ends can run on into one that started later.

### Pauses

**A stream ends wherever it pauses for longer than the limit.** A pause is the time from the issue
of one of its requests to the issue of its next, whatever their latencies and whatever comes in
between. One of exactly the limit doesn't cut it. Each burst between pauses is then judged like any
other run. It may be too short, or be put down to chance, or be a stream with its own number, color,
count and rate.

The limit is a number from 0.001 to 3,600,000, with at most three decimal places. Commas may only
set off thousands, so `1,000` is a second and `0,5` is refused. The note beside "Change the rule"
gives it.

The search never takes a step that's too slow, so a limit does more than cut the streams that were
there:

- Requests that a slow stream would have taken are free for a quicker one. So a limit can make
  streams across readers that are evenly spaced.
- Another request for a stream's next block can lead the search astray, and the limit may then cut a
  stream that never paused.

### What's put down to chance

Among requests that fall at random on a few blocks, some always rise in order. So **a run of up to
256 requests, sequential or strided, is left as random if it shows both of these signs:**

- It's out of turn. At one step in eight, one of its next four addresses is asked for early.
- It starts in a hot region. One of its first nine addresses is asked for more than four times,
  within the time of 32 steps either way. That limit rises to eight for a run of 16 requests or
  more.

Such a run wins no requests. A wider stream may cross it, but one that's picked out of such runs is
put down to chance too, even if its own addresses aren't repeated.

Up to four readers that have some blocks to themselves are never put down to chance, however close
together they are, and nor are up to eight in long runs. The check can still be wrong both ways:

- **Real streams may be left as random,** if more readers than that are a few steps apart, or if
  they loop over a few dozen places. Twelve readers that are two steps apart, each with 1% missing,
  leave 11% of their requests random if they're sequential, and 17% if they're strided. Two leave
  0.4%. Twelve that a limit on pauses cuts into bursts of 100 leave 3%, even if the uncut streams
  were too long to be doubted.
- **Some chance runs get through.** They had about 0.5% of the requests in the worst long-lived hot
  region tried, and 4% in one whose addresses were asked for only two or three times each.
- **Where addresses drift upward, chance makes far more streams than that.** They had 49% of the
  requests for steps of 8, 16 or 24 at random, and 70% for a scan out of a queue of 32. A log that
  rewrites its last block is listed as many streams.

## Boxes

- **A box has the requests that were issued in it,** and counts only the blocks that it covers.
- **Queue depth** counts the requests in flight for the box's addresses, even if they were issued
  before it. The average includes idle time.
- **"Written again"** follows each block that was written in the box to its next write, even one
  after the box. Shares and the median go by blocks, and not by requests.

## Giving it a trace

### Pastes and files

**A paste on the page, or straight into the opened dialog, replaces whatever the dialog held.**
Until then the dialog keeps the last trace, to be read with other units. A paste with no text
empties the open dialog, and does nothing on the page. One of over 100,000 bytes is shown as a card
in place of the lines.

**Once you've clicked, typed or moved the cursor among the lines, a paste there goes at the
cursor.** That lasts until the dialog is closed, or its lines are replaced. The right click that
opens the browser's menu doesn't count. A paste in any other field that has a cursor, such as the
latency, changes only that field. With the focus anywhere else, it replaces the lines, even if they
were edited.

**A file has to be UTF-8,** and only the last of several dropped files is read. Nothing is saved, so
a reload starts again.

### In either format

- **Blocks are 512 bytes, and time is counted from a drive's first request,** to the nanosecond. A
  trace, and a latency, may last up to 52 days. An address may be up to 128 PiB, and a length up to
  512 GiB.
- **Blank lines and comments are skipped.** A comment is any line that starts with `#`. That goes
  for a line of data too, which then isn't counted as left out.
- **Flushes, trims and empty requests are left out,** and the headline counts them.
- **A request with no latency gets the one that you choose** in the dialog, and one with no R or W
  counts as a write, in streams and figures alike. Warnings say so, and so does the card under the
  pointer.
- **Any other line that can't be read refuses the whole trace,** by its number. So does a carriage
  return in the middle of a line.

### Tables

**With no header, a line has a time, an address and a length,** and may go on with R or W and a
latency. You choose the units in the dialog. A request in bytes takes in each block that it touches.

**A line is split at its tabs, or else its semicolons, commas or spaces,** counting only those
outside quotes. A quoted field starts with a quote, and doubles any inside it. Where spaces separate
the fields, the quotes stay part of the text, so they suit only remarks and drives' names. A quote
that's never closed refuses nothing, but one that a later line closes refuses the trace, since the
lines between could pass for requests.

**A header can put the columns in any order, and name their units.** It's the first line that isn't
blank or a comment, if none of its fields starts with a digit, and it has to name the time, the
address and the length. Titles are matched without regard to case, spaces, `_`, `-` or brackets, and
a column with any other title is a *remark*, which isn't read.

| Column | Its titles |
|-|-|
| Time | time, timestamp, ts, issued, issue time, start time |
| Address | address, addr, lba, sector, block, offset |
| Length | length, len, size, blocks, sectors, bytes |
| Operation | operation, op, opcode, type, io type, rw, r/w, rwbs, direction |
| Latency | latency, lat, duration, response, response time |
| Completion, for a line with no latency | completion, completed, completion time, end time |
| Drive | device, dev, disk, drive, volume, lun or nsid, alone or followed by id, name or number |

A title may end with a unit, as `time_ms` and `Offset (bytes)` do, which replaces the dialog's. A
unit in one title doesn't carry to its partner, as from `start_time_ns` to `end_time`. The dialog's
"bytes" applies even to `lba` and `blocks`. The first of two titles for one thing wins.

**If there's no such header, a comment can be one.** The header is then the last comment above the
data that would be accepted as one without its leading `#`s. Every other comment is ignored.

- A comment that lacks one of the three titles, or has a field that starts with a digit, is ignored
  without a word, and so are its units. Prose that has all three, such as
  `# time then address then length`, is taken for a header.
- Only the `#`s are removed. A comma, a tab or a semicolon straight after them ends a first column
  with no title, and a label such as `#fields` is a first column's title.

**Under a header, a line has to fit, or it's refused.** One with a field for each column always
fits.

- It may stop early, and then lacks its last columns, except in these cases:
  - The header has a *gap*, which is an untitled column before its last title, as when tabs line the
    titles up. Or it has a *label*, which is a first title in a comment that isn't known, such as
    `#fields`. A drive's title is known, so `#disk` isn't a label.
  - The header has a remark or a drive, and spaces separate its titles or the line's fields.
- It may run on if its extra fields are empty, or if the header ends with remarks or drives and has
  none before its other columns.
- A line whose operation is left out, such as a flush, needn't fit, unless it stops early under a
  gap or a label.

Fields are only counted, so columns can still be misread without a word:

- A line may lack a column that isn't its last. Under `time,pid,lba,size,latency`, or a label that
  isn't in a comment, as in `fields,time,lba,size,latency`, `0,1000,8,50` is 50 blocks at address 8.
- An extra field, even an empty one at the end, can make up for a missing one. Under
  `time,,lba,size,latency`, `0,1000,8,50,` is misread in the same way.
- A first column that the header leaves out, such as row numbers, is read under the first title if
  the last column is a remark, since the line seems to run on.

**An operation that starts with "read" or "write" is one,** as `READ BUFFER`, `ReadLogExt` and
`WRITE LOG EXT` are, unless its first two words are "read capacity" or "read log". Those are left
out like a flush. Case and punctuation are as in titles, so that covers `READ CAPACITY(16)`,
`read_log_ext` and `ReadCapacity`. An operation that isn't known, such as "reset", refuses the
trace.

### blkparse output

    8,0    0    3    5.000100000    697  D  WS 1000 + 8 [my app]

An event has `major,minor`, a CPU, a sequence number, a time, a process ID, an action and flags, and
then `sector + blocks` if it moves data. Whatever follows is ignored. Times are in seconds and
blocks are 512 bytes, whatever the dialog says.

**A trace is blkparse output if its first line that isn't skipped starts with those seven fields.**
That goes for a table too, even under a header in a comment, but not under an ordinary one. Lines
like `Input file sda.blktrace.0 added` are skipped. So is the summary, which is each line after one
like `CPU0 (sda):` that doesn't start with `major,minor`.

**Only D (issued), C (completed) and R (requeued) matter,** in order of time, and then of line.

- A D with blocks, and R or W among its flags, is a read or a write at that time. Any other D is
  counted as left out, even one that was cut off before its `+`.
- A read's or write's C closes the latest open D with the same drive, sector, length and direction,
  and gives its latency. An R withdraws that D instead, which is then counted as left out. A request
  that's never closed has no latency.
- A read's or write's C with blocks but nothing to close makes no request, and a warning counts
  those. Such an R is ignored.
- A broken `sector + blocks` refuses the trace in any event but a message (`m`), even one that
  doesn't matter. So does a D, C or R with blocks and both R and W.

It has these limits:

- Only blkparse's usual format is read. The tables that `-s` prints before the summary are refused.
- blkparse's count of lost events is skipped, with the rest of the summary.
- A request that completes in parts is never closed, and each part is a completion with no issue.
- Of two like requests in flight at once, the later gets the first completion, whichever it was for.
- A drive that never logs a D, as is usual for a device mapper's, has no requests and isn't listed.
  Output with no D at all is refused, and the message says so.
- Traces that are joined end to end are taken to share one clock.

## Drives

**One drive is plotted at a time.** Where several have requests, a chooser at the top of the page
lists them with their counts, most first. A tie goes to the one that has a request higher in the
trace, whatever its time. The page opens on the first, and its headline names the one that's
plotted. Choosing another clears the zoom, the box and the picked stream. A new trace or mixture
replaces the list.

**A drive's streams, figures, warnings and download are those of a trace with only its lines.** Only
the count of lines left out is the whole trace's. A problem with any drive refuses the whole trace,
and so does a request for a 1,001st drive, by its line.

**In blkparse output, `major,minor` names the drive. In a table, its drive columns do so together.**
If requests give several names in a column, one that leaves it empty refuses the trace, by its line.
If they give just one, an empty field stands for it. Lines that are left out name no drive.

- Drives are merged without a warning if there's no header, or if their column has another title,
  such as `host`.
- Names are compared as text, so `sda` and `SDA` are two drives, and so are `0` and `00`.
- If a line runs on, its extra fields are taken for a remark's, or else for the last column's, where
  they become part of a drive's name. With a remark on each side of the drive's column, such a line
  is refused, since it can't be told which field names it.
- A separator that isn't in quotes can hide a drive: `8,0` is read as `8` if a later column could
  have run on, and a line that also lacks its last values doesn't seem to run on at all.

## Downloads

**A download has an empty field for each latency or operation that was assumed.** It keeps all those
that the trace gave, including a latency of 0, one from a completion time, and one that equals the
assumed value. A generated mixture has no assumed ones. So the whole trace's download, pasted back
with the same assumed latency, gives the same figures, and the same warnings of what was assumed.

- It doesn't say which latency was assumed, so whoever opens it with another gets other depths.
- It doesn't have the lines that were left out, the completions with no issue, the counts of either,
  or the drive's name.
- A request's stream number may rest on a write that was assumed.

## Size and speed

Chromium can't read a file of over 512 MiB, which is about six million blkparse events, and the
dialog says so. Memory may run out sooner. In a review, a table of 10 million lines loaded once, and
stopped the page when it was loaded again.

On the machine where this was last measured, a million requests load in 1 to 3 seconds. As blkparse
output with five events each, which is about 400 MB, they take 6 to 8, or 16 if some of its text
isn't ASCII. A million comments above a trace with no header take 5 seconds, since each is tried as
one. Choosing a drive searches it afresh, which takes 1.5 seconds for a million requests. Redrawing
them takes 0.1 seconds, and the last picture is stretched meanwhile.

**Some searches are slow, and only a reload stops one.** Under the usual rule, the worst traces
tried take 9 to 37 seconds: those that are all in one small hot region or loop over a few addresses,
and a scan with 30% missing. With a reach of 4,096, such a loop takes 11 seconds for just 50,000
requests. A limit on pauses that leaves all of a million-request scan random takes 3 to 5.

More steps in a row are slower, where a trace has many runs that fall short. The search shares its
work among runs of one stride, so it's slowest where they have many different strides. These are for
a million requests, in seconds:

| Trace | 8 steps | 100 steps | 1,000 steps |
|-|-|-|-|
| A scan with 1% missing (6 with 250 steps, and 9 with 500) | 1 | 1 | 10 to 15 |
| The same, with a reach of 4,096 | | | 180 |
| A scan with 5% missing | 1 | 18 | 16 |
| A scan with 30% missing | 9 | 31 | 33 |
| A hot region that drifts upward | 22 to 37 | 30 | 47 |
| A hundred scans with 1% missing, each at its own stride | 2 | 3 | 180 |

## The code

    stet prove --thorough && stet test --thorough --scripts    # needs Chromium
    stet release    # writes the site to site/dist

In site/src, `rules/` has the analysis, `sources/` reads, writes and generates traces, and `plot/`
turns them into pixels. None of those has vars or views. `workload.stet` runs them as Wasm in a
worker, `state/` keeps its answers up to date, and `views/` shows them.

Each claim stands beside the code that it's about, and the analysis has its lemmas in
`rules/proofs/`. The search only proposes streams, and a proved check in `rules/streams.stet`
accepts or refuses each one.

| For the claims about | See |
|-|-|
| Streams | `rules/streams.stet`, `rules/search.stet` and `rules/chance.stet` |
| Zooming, the list of streams and the plotted drive | `workload.stet`, `state/session.stet` and `app.stet` |
| Boxes | `rules/report.stet`, `rules/blocks.stet` and `rules/rewrites.stet` |
| Traces and downloads | `sources/`, starting from `pasted.stet` and `labeled.stet` |

**Tests on random input** compare a box's whole report, the mixing of pixels, the pairing of events,
and the starts that the search skips to save time, with slow, plain versions. They compare pastes
with what each line was meant to be, and each drive with a paste of only its lines. A download has
to read back with the same figures and warnings. A sequential scan has to stay whole among requests
of other lengths, no strided stream may be left among the random requests, and scans that pause, on
blocks of their own, have to come out as just their bursts.

**Page tests** follow the example above. They read back the figures, bars and pixels for a trace
that was worked out by hand, and compare its download after nine ways of zooming.

**The scripts in test/** drive the built page. `million.mjs` gives it four tables of a million
lines, and checks it against separate counts. It gives the first one again as five million events,
beside a second drive, and pastes the last one's download back. `pauses.mjs` tries four limits on a
million requests. `pasting.mjs` pastes with the browser's own clipboard and keys, after six ways of
filling the dialog. `steps.mjs` times the search for long streams in scans with gaps.

The page uses Stet's look, data table, panes, gestures, code field, uploads, icons, dialogs,
tooltips and shortcuts. It leaves extra/zoomable, which scales a picture equally both ways, since
here each axis zooms by itself. It leaves tabs, since the colorings share one panel, and toasts,
since each message stays beside what it's about. The drive's chooser is the browser's own select,
and not the combobox or the menus' select, since its options are plain text and it has to show the
one that's chosen.
