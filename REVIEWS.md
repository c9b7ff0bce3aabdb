# Reviews

## 2027-01-08, at e48da5f

Everything below was seen in the built page, in Chromium. In the inputs, `⇥` is a tab, and `/` starts
a new line.

**What I tried.** I gave it 250 random traces, as tables and as blkparse output, under random rules and
limits on pauses. Their downloads, streams and leftovers, and the depth, blocks and rewrites of 500
boxes, all agreed with a separate block-by-block count. I also tried some 60 odd headers and files,
files cut short or joined, readers that cross, odd text in the rule's and the box's fields, the largest
times and addresses, extreme mixtures, changing the drive and the rule in mid-search, and a million
requests under several rules. I didn't try touch, the real clipboard, or a file near 512 MiB.

### Bugs, worst first

**1. Under a header that's lined up with tabs, the wrong columns are read, and nothing says so.**

    time_us⇥⇥lba⇥blocks⇥latency_us
    0.000000⇥1000⇥8⇥50
    100.000000⇥1008⇥8⇥50

- Right: 8 blocks at 1,000 and 8 at 1,008, since in an editor each value stands under its title. Or
  else refuse line 2, as the ticket's case 7 does for the same slip after a `#`.
- Seen: both requests are 50 blocks at address 8. The only warnings are that a latency and a write were
  assumed. README.md lets a line stop early, but no owner would want these figures.
- The header `#fields⇥ts⇥lba⇥size⇥latency` over `0⇥1000⇥8⇥50` also gives 50 blocks at address 8, and so
  does `⇥time⇥lba⇥size⇥latency`.
- It can merge drives, which README.md rules out. `time⇥lba⇥size⇥⇥disk` / `0⇥1000⇥8⇥sda` /
  `10⇥1000⇥8⇥sdb` gives one drive, no chooser, and 50% written again after 10 µs.

**2. Asking for longer streams takes minutes, on an ordinary scan with 1% missing.** Plot this file,
and then change only "Steps in a row".

    awk 'BEGIN{x=1;for(i=0;i<1000000;i++){x=x*16807%2147483647;if(x%100)print 100*i","8*i",8,R,50"}}'

- Right: an answer in seconds. The field allows 1,000, the dialog warns only that more *reach* is
  slower, and README.md says that the worst traces take 9 to 21 seconds.
- Seen: 8 steps take 2 s with the load, 100 take 3 s, 250 take 22 s and 500 take 140 s. With 1,000 it
  was still searching when I gave up after 400 s. Only a reload stops a search, and that loses the trace.
- A limit on pauses can bring it on too. Take a million sequential reads, 100 µs apart, with 5 ms more
  after every 1,000. With a limit of 1, 999 steps take 0.6 s and 1,000 steps take 34 s.

**3. A valid CSV file is refused if a quoted field has a semicolon or a tab in it.**

    time,lba,size,op,note
    0,1000,8,W,"retry; slow"

- Right: one write of 8 blocks at 1,000. README.md says "Quotes keep a comma, tab or semicolon in its
  field", and `"a,b"` there is read.
- Seen: the whole paste is refused, with "Line 2 has “0,1000,8,W,"retry”, which can't be its time."
  A quoted tab does the same, in a file of commas or of semicolons.

### Gaps for the owner to decide

README.md names or allows each of these, but each could hurt a user.

- **A limit on pauses can cut a scan that never paused.** Take 12 reads of 8 blocks, at time 800 × i and
  address 64 × i. With a limit of 1, they're one stream. Add `4100,384,1,R,50`, and all 13 are random,
  though with no limit there's still a stream of 12. One such stray cuts a scan of 1,000 in two, even a
  sequential one if the lengths match. A steady reader of 2,000 at 4.9 MiB/s, which a bursty reader of
  the same blocks keeps passing, isn't listed at all: the largest streams have 200, at 9.64 MiB/s.
- **A limit can make streams that no program issued.** Sixteen sequential readers that are 10,000 blocks
  apart, and each step every 2 ms, become 1,000 streams "every 10,000 blocks" at 313 MiB/s under a limit
  of 1.
- **A header in a comment is ignored if it has a label or a title that isn't known.** Under
  `# columns: time_ms,lba,size`, times are read as µs. Under `# columns: lba,time_us,size,op`, times and
  addresses are swapped. Under `# time_ms,lba,size_kb`, both units are lost. A second header in a
  comment, where two files were joined, is ignored too.
- **A first column of row numbers with no title is read as the time,** if the last column is a remark.
  `# time lba size process` over `1 0 1000 8 fio` gives 1,000 blocks at address 0. So does
  `"time"⇥"lba"⇥"size"⇥"pid"` over `"1"⇥0⇥1000⇥8⇥77`.
- **Drives are merged** under `host`, with no header (`0,1000,8,W,50,sda` / `10,1000,8,W,50,sdb` reports
  a rewrite), and where `8,0` and `8,16` aren't quoted under `time,lba,size,dev,comm`.
- **The dialog's "bytes" overrides the titles `lba` and `blocks`,** and lasts from one file to the next.
  `time,lba,size` over `0,1000,4096` is then 9 blocks at address 1, and not 8 at 1,000.
- **A file that's cut off in its last number** gives a short request: `256 + 2` for `256 + 256`.
- **Two blkparse outputs that are joined share a clock.** The same one twice doubles the depth, and has
  half of its data written again after 0 ns. A table that follows a summary is dropped.
- **Bytes that don't fill whole blocks make false rewrites.** 1,000 back-to-back writes of 4,160 bytes
  (eight 520-byte sectors) show 9.7% written again, and eight strided streams in place of one.
- **Many close readers are partly put down to chance.** Twelve strided ones that are two steps apart,
  with 1% missing, left 12% of their requests random.
- **A reach of 4,096 is slow.** A million requests took 32 s in bursts of 8 under a limit of 1, and 35 s
  when they looped over 8 addresses.
