# Reviews

## 2027-01-08, at e48da5f

Everything below was seen in the built page, in Chromium. In the inputs, `⇥` is a tab, and `/` starts
a new line.

**What I tried.** I gave it 250 random traces, as tables and as blkparse output, under random rules and
limits on pauses. Their downloads, streams and leftovers, and the depth, blocks and rewrites of 500
boxes, all agreed with a separate block-by-block count. I also tried some 60 odd headers and files,
files cut short or joined, readers that cross, odd text in the rule's and the box's fields, the largest
times and addresses, extreme mixtures, changing the drive and the rule in mid-search, and a million
requests under several rules. I didn't try touch, the real clipboard, or a file near 512 MiB.

### Bugs, worst first

**1. Under a header that's lined up with tabs, the wrong columns are read, and nothing says so.**

    time_us⇥⇥lba⇥blocks⇥latency_us
    0.000000⇥1000⇥8⇥50
    100.000000⇥1008⇥8⇥50

- Right: 8 blocks at 1,000 and 8 at 1,008, since in an editor each value stands under its title. Or
  else refuse line 2, as the ticket's case 7 does for the same slip after a `#`.
- Seen: both requests are 50 blocks at address 8. The only warnings are that a latency and a write were
  assumed. README.md lets a line stop early, but no owner would want these figures.
- The header `#fields⇥ts⇥lba⇥size⇥latency` over `0⇥1000⇥8⇥50` also gives 50 blocks at address 8, and so
  does `⇥time⇥lba⇥size⇥latency`.
- It can merge drives, which README.md rules out. `time⇥lba⇥size⇥⇥disk` / `0⇥1000⇥8⇥sda` /
  `10⇥1000⇥8⇥sdb` gives one drive, no chooser, and 50% written again after 10 µs.

**2. Asking for longer streams takes minutes, on an ordinary scan with 1% missing.** Plot this file,
and then change only "Steps in a row".

    awk 'BEGIN{x=1;for(i=0;i<1000000;i++){x=x*16807%2147483647;if(x%100)print 100*i","8*i",8,R,50"}}'

- Right: an answer in seconds. The field allows 1,000, the dialog warns only that more *reach* is
  slower, and README.md says that the worst traces take 9 to 21 seconds.
- Seen: 8 steps take 2 s with the load, 100 take 3 s, 250 take 22 s and 500 take 140 s. With 1,000 it
  was still searching when I gave up after 400 s. Only a reload stops a search, and that loses the trace.
- A limit on pauses can bring it on too. Take a million sequential reads, 100 µs apart, with 5 ms more
  after every 1,000. With a limit of 1, 999 steps take 0.6 s and 1,000 steps take 34 s.

**3. A valid CSV file is refused if a quoted field has a semicolon or a tab in it.**

    time,lba,size,op,note
    0,1000,8,W,"retry; slow"

- Right: one write of 8 blocks at 1,000. README.md says "Quotes keep a comma, tab or semicolon in its
  field", and `"a,b"` there is read.
- Seen: the whole paste is refused, with "Line 2 has “0,1000,8,W,"retry”, which can't be its time."
  A quoted tab does the same, in a file of commas or of semicolons.

### Gaps for the owner to decide

README.md names or allows each of these, but each could hurt a user.

- **A limit on pauses can cut a scan that never paused.** Take 12 reads of 8 blocks, at time 800 × i and
  address 64 × i. With a limit of 1, they're one stream. Add `4100,384,1,R,50`, and all 13 are random,
  though with no limit there's still a stream of 12. One such stray cuts a scan of 1,000 in two, even a
  sequential one if the lengths match. A steady reader of 2,000 at 4.9 MiB/s, which a bursty reader of
  the same blocks keeps passing, isn't listed at all: the largest streams have 200, at 9.64 MiB/s.
- **A limit can make streams that no program issued.** Sixteen sequential readers that are 10,000 blocks
  apart, and each step every 2 ms, become 1,000 streams "every 10,000 blocks" at 313 MiB/s under a limit
  of 1.
- **A header in a comment is ignored if it has a label or a title that isn't known.** Under
  `# columns: time_ms,lba,size`, times are read as µs. Under `# columns: lba,time_us,size,op`, times and
  addresses are swapped. Under `# time_ms,lba,size_kb`, both units are lost. A second header in a
  comment, where two files were joined, is ignored too.
- **A first column of row numbers with no title is read as the time,** if the last column is a remark.
  `# time lba size process` over `1 0 1000 8 fio` gives 1,000 blocks at address 0. So does
  `"time"⇥"lba"⇥"size"⇥"pid"` over `"1"⇥0⇥1000⇥8⇥77`.
- **Drives are merged** under `host`, with no header (`0,1000,8,W,50,sda` / `10,1000,8,W,50,sdb` reports
  a rewrite), and where `8,0` and `8,16` aren't quoted under `time,lba,size,dev,comm`.
- **The dialog's "bytes" overrides the titles `lba` and `blocks`,** and lasts from one file to the next.
  `time,lba,size` over `0,1000,4096` is then 9 blocks at address 1, and not 8 at 1,000.
- **A file that's cut off in its last number** gives a short request: `256 + 2` for `256 + 256`.
- **Two blkparse outputs that are joined share a clock.** The same one twice doubles the depth, and has
  half of its data written again after 0 ns. A table that follows a summary is dropped.
- **Bytes that don't fill whole blocks make false rewrites.** 1,000 back-to-back writes of 4,160 bytes
  (eight 520-byte sectors) show 9.7% written again, and eight strided streams in place of one.
- **Many close readers are partly put down to chance.** Twelve strided ones that are two steps apart,
  with 1% missing, left 12% of their requests random.
- **A reach of 4,096 is slow.** A million requests took 32 s in bursts of 8 under a limit of 1, and 35 s
  when they looped over 8 addresses.

## 2027-01-08, second review, at d56c092

The code is as it was for the review above, so its bugs stand. Everything below was seen in the built
page, in headless Chromium 156, with the browser's own clipboard and its own key, mouse and touch
events. In the inputs, `/` starts a new line.

**What I tried.** I pasted short, long and million-line traces, on the page and in the dialog, and one
after another. I tried touch and pinching, drags that are interrupted or leave the plot, dropped files,
a phone's width, sorting 10,000 streams by each column, and a mixture asked for during a load that's
refused. Marks, cards and boxes agreed with the axes after 25 zooms of different depths. I also tried
some 40 more headers and encodings, about 60 shapes of workload, six of them under nine other rules,
25 mixtures of two million in a row, and files of up to 507 MB. I didn't try a browser with a window,
or any but Chromium.

### Bugs, worst first

**4. A trace that's pasted on the page is taken in twice.** Copy these lines, with the last newline.
With no dialog open, press Ctrl+V once, and then "Plot them".

    0,1000,8,W,50
    100,2000,8,W,50

- Right: 2 requests, a peak depth of 1 and nothing written again. That's what the same paste gives if
  it's made in the dialog's field.
- Seen: the dialog opens with both lines in it twice. The page then gives 4 requests, a peak of 2, and
  50% written again after 0 ns, with no warning. Shift+Insert does the same.
- It happened to each paste of under 100,000 bytes, whether or not the plot had been clicked. A scan of
  4,000 writes becomes 8,000 in two streams, and there the second copy is far out of sight in the field.
  blkparse output is doubled too.
- Without the last newline, the copies run together as `100,2000,8,W,500,1000,8,W,50`. That gives 3
  requests, one with a latency of 500 µs.
- With a header, a good trace is refused. `time,lba,size` / `0,1000,8` gives "Line 3 has “time”, which
  can't be its time."

**5. After a long paste, the next paste in the dialog is ignored, and the old trace is plotted.**

    awk 'BEGIN{for(i=0;i<10000;i++)print 100*i","8*i",8,W,50"}'

Copy that, and press "Paste requests", Ctrl+V and "Plot them". Then copy the same lines with `R` for
`W`, and press the same three again.

- Right: 10,000 reads, as when the second trace is pasted with the dialog closed. Or else the dialog
  should say that it didn't take the paste.
- Seen: 10,000 writes. The dialog shows "Pasted requests, 193 KiB" and the headline "Pasted requests:
  10,000 requests", just as they would if it had worked. So one customer's figures pass for another's.
- A short second paste is ignored too, and so is one made straight after the first. Pressing "Remove"
  first avoids it, but nothing says so.

### Gaps for the owner to decide

README.md names or allows most of these, but each could hurt a user.

- **Chance makes far more streams than README.md's 0.5% to 4%, if the addresses drift upward.** Take
  100,000 reads of 8 blocks, each 8, 16 or 24 beyond the last, at random. Of those, 49% are put in
  5,008 streams, such as "every 24 blocks". One scan of a million, issued out of order from a queue of
  32, has 71% in 69,748 streams, and the largest are "every 248 blocks" and "every 240".
- **One log can be listed as thousands of streams.** A million writes to a log's last 4 KiB, which moves
  on one time in four, give the log's own stream and 32,625 others, with a third of the requests.
- **A unit in one title doesn't carry to its partner,** and nothing warns of the mix. Under
  `start_time_ns,lba,size,op,end_time`, the line `1000,1000,8,W,2000` is in flight for 2 ms, not 1 µs.
  `time,offset_bytes,size` over `0,0,4096` / `10,4096,4096` has 49.9% written again, where none is.
- **The first of two titles for one thing wins, without a word.** `time,block,lba,size` over
  `0,7,1000,8` is at address 7. `time,lba,size,op,issued,completed` over `0,1000,8,W,40,50` is in
  flight for 50 µs, not 10.
- **A line of data that starts with `#` is dropped, and isn't counted as left out.** `id,time,lba,size`
  over `#1,0,1000,8` / `2,5,1008,8` gives one request. Of two files that are dropped together, only the
  last is read, though its name is shown.
- **blkparse's count of lost events is skipped.** A summary with `Skips: 50 forward (90000 -  45.0%)`
  gives no warning that the figures are from part of a trace.
- **Any operation that starts with "read" is a read of blocks,** such as `READ CAPACITY` or
  `Read Log Ext`, unless its length is 0.
- **A large table stops the page, and loses what was plotted.** One of 17 million lines (457 MB) does,
  though README.md gives only the limit of 512 MiB. One of 10 million loads once, and stops the page if
  it's loaded again. The page does say that it may have run out of memory.
- **A file in UTF-16 or Latin-1 is refused** as "couldn't be read as text", with no hint of why. One `é`
  in a process's name is enough.
- **A quiet drive's average depth shows as 0.00.** For 100 reads of 200 µs, 100 ms apart, it's 0.002.
- **A hot region that drifts is slower than README.md's worst.** A million writes, at random among 64
  places that move up by one every 8 requests, took 27 s under the usual rule.
