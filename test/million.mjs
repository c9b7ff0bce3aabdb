#!/usr/bin/env node
// Gives the built page a file of a million requests, in a real worker, and compares its figures with
// ones that are worked out here a block at a time.
import assert from "node:assert/strict"
import { createWriteStream, existsSync } from "node:fs"
import { readFile, truncate, writeFile } from "node:fs/promises"
import { join } from "node:path"
import { pipeline } from "node:stream/promises"
import { setTimeout as sleep } from "node:timers/promises"
import { withPage } from "./support/chromium.mjs"
import { plotFile, writeLines } from "./support/plotting.mjs"

const count = 1_000_000
const driveBlocks = 20_000_000
const microsecondsApart = 10

// Of every four requests, one is sequential, one is strided, and two land anywhere.
function makeRequests() {
  let state = 1
  const below = (limit) => (state = (state * 48271) % 2147483647) % limit
  return Array.from({ length: count }, (_, i) => {
    const timing = { time: i * microsecondsApart, latency: 20 + below(200) }
    if (i % 4 === 0) return { ...timing, address: 16 * (i >> 2), length: 16, op: "W" }
    if (i % 4 === 1) return { ...timing, address: 72 * (i >> 2), length: 8, op: "R" }
    return { ...timing, address: below(driveBlocks - 64), length: 17 + below(40), op: "RW"[i % 2] }
  })
}

function measure(requests) {
  const touched = new Uint8Array(driveBlocks)
  const lastWritten = new Int32Array(driveBlocks).fill(-1)
  const depths = new Uint8Array(count * microsecondsApart + 1000)
  const delays = []
  for (const { time, latency, address, length, op } of requests) {
    touched.fill(1, address, address + length)
    for (let moment = time; moment < time + latency; moment++) depths[moment]++
    for (let block = address; op === "W" && block < address + length; block++) {
      if (lastWritten[block] >= 0) delays.push(time - lastWritten[block])
      lastWritten[block] = time
    }
  }

  return {
    distinct: touched.reduce((sum, it) => sum + it, 0).toLocaleString("en-US"),
    peak: `${depths.reduce((most, it) => Math.max(most, it))}`,
    median: `${(Int32Array.from(delays).sort()[(delays.length - 1) >> 1] / 1e6).toFixed(2)} s`,
  }
}

// A page test's wheel can't have Shift held, so that's tried here.
async function checkShiftWheel(page) {
  const addresses = await page.texts(".addresses span")
  const times = await page.texts(".times span")
  const turn = { type: "mouseWheel", x: 500, y: 300, deltaX: -300, deltaY: 0, modifiers: 8 }
  await page.send("Input.dispatchMouseEvent", turn)
  await page.waitFor("[aria-label='Show everything']:enabled")
  assert.deepEqual(await page.texts(".addresses span"), addresses)
  assert.notDeepEqual(await page.texts(".times span"), times)
}

// A scan with two gaps in every 102 steps, which leave stretches of 3 and 97 requests in turn. Each
// long one is a stream, and the short ones make three more.
async function checkScanWithGaps(page, scratch) {
  const step = (i) => 102 * Math.floor(i / 100) + (i % 100) + (i % 100 < 3 ? 0 : 1)
  const lines = Array.from({ length: count }, (_, i) => `${i},${64 * step(i)},8`)
  const path = await writeLines(scratch, "gaps.csv", lines)
  console.time("the scan with gaps")
  await plotFile(page, path)
  console.timeEnd("the scan with gaps")
  assert.deepEqual(await page.texts(".streams header [aria-pressed]"), [
    "1,000,000 in 10,003 streams",
    "0 random",
  ])
}

// Two readers of the same blocks, two steps apart, each of which misses one place in 100. Between
// them they have 10,101 gaps, and each gap starts a stream.
async function checkTwoReaders(page, scratch) {
  const lines = []
  for (let turn = 0; lines.length < count; turn++) {
    for (const [place, gap] of [[turn, 30], [turn - 2, 70]]) {
      if (place >= 0 && place % 100 !== gap) lines.push(`${lines.length},${8 * place},8`)
    }
  }

  const path = await writeLines(scratch, "readers.csv", lines.slice(0, count))
  console.time("the two readers")
  await plotFile(page, path)
  console.timeEnd("the two readers")
  assert.deepEqual(await page.texts(".streams header [aria-pressed]"), [
    "1,000,000 in 10,103 streams",
    "0 random",
  ])
}

async function download(page, scratch) {
  const path = join(scratch, "requests.csv")
  await page.send("Browser.setDownloadBehavior", { behavior: "allow", downloadPath: scratch })
  await page.click(".report > section > button")
  for (let tries = 0; tries < 1200 && !existsSync(path); tries++) await sleep(100)
  return path
}

// A scan under a header that's a comment, with some fields missing. Its download is plotted in turn,
// and then it's given one more line that's another drive's.
async function checkHeaderDriveAndDownload(page, scratch) {
  const op = (i) => (i % 2 === 0 ? "write" : "")
  const latency = (i) => (i % 4 === 0 ? "200000" : "")
  const lines = Array.from({ length: count }, (_, i) => `${i},sda,8,${8 * i},${op(i)},${latency(i)}`)
  const text = `# time_ms,disk,size,lba,op,latency_ns\n${lines.join("\n")}\n`
  const path = join(scratch, "named.csv")
  await writeFile(path, text)
  console.time("the named drive")
  await plotFile(page, path)
  console.timeEnd("the named drive")
  const report = () => page.texts(".report dd, .report .warning")
  const before = await report()
  assert.match(before.join(), /latency of 750,000 requests.*assumed for 500,000 requests/)

  console.time("its download")
  const saved = await download(page, scratch)
  console.timeEnd("its download")
  const rows = (await readFile(saved, "utf8")).trim().split("\n").slice(1)
  assert.equal(rows.length, count)
  rows.forEach((row, i) => assert.equal(row, `${i * 1e6},${8 * i},8,${op(i)},${latency(i)},1`))
  await plotFile(page, saved)
  assert.deepEqual(await report(), before)

  await writeFile(path, `${text}0,sdb,8,0`)
  await plotFile(page, path, { drive: "sda" })
  assert.deepEqual(await page.texts(".chooser option"), ["sda (1,000,000 requests)", "sdb (1 request)"])
  assert.deepEqual(await report(), before)
}

// The same requests as blkparse prints them, with five events each, one CPU's lines after another's.
// A second drive's one request is for the first one's blocks, and completes while it's in flight.
async function checkBlkparse(page, scratch, requests, figures) {
  const path = join(scratch, "blkparse.txt")
  const pad = (value, width) => `${value}`.padStart(width)
  let sequence = 0
  const line = (drive, cpu, time, action, { op, address, length }) =>
    `${drive} ${pad(cpu, 4)} ${pad(++sequence, 8)} ${pad((1 + time / 1e6).toFixed(9), 15)} 31697  ` +
    `${action}  ${op}S ${address} + ${length} [${action === "C" ? 0 : "kworker/u16:3"}]\n`

  function* lines() {
    yield "Input file sda.blktrace.0 added\n"
    yield line("  8,16", 0, 0, "D", requests[0]) + line("  8,16", 0, 5, "C", requests[0])
    for (const it of requests) {
      yield [..."QGID"].map((action) => line("  8,0 ", 0, it.time, action, it)).join("")
    }
    for (const it of requests) yield line("  8,0 ", 1, it.time + it.latency, "C", it)
    yield "CPU0 (sda):\n Reads Queued: 500,000\n"
  }

  await pipeline(lines, createWriteStream(path, { highWaterMark: 1 << 20 }))
  console.time("the blkparse output")
  await plotFile(page, path, { drive: "8,0" })
  console.timeEnd("the blkparse output")
  assert.deepEqual(await page.texts(".report dd, .report .warning"), figures)

  await page.select(".chooser select", "1")
  await page.waitFor(".masthead p", "drive 8,16: 1 request in 5 µs")
  console.time("choosing its first drive again")
  await page.select(".chooser select", "0")
  await page.waitFor("#census", "1,000,000")
  console.timeEnd("choosing its first drive again")
  assert.deepEqual(await page.texts(".report dd, .report .warning"), figures)
}

async function checkTooLarge(page, scratch) {
  const path = join(scratch, "huge.txt")
  await writeFile(path, "")
  await truncate(path, 600e6)
  await page.click(".masthead .primary")
  await page.waitFor("dialog")
  await page.chooseFile(path)
  await page.waitFor("[role=alert]", "huge.txt is too large")
}

const requests = makeRequests()
const expected = measure(requests)
const lines = requests.map((it) => `${it.time},${it.address},${it.length},${it.op},${it.latency}`)

await withPage(process.env.SITE, async (page, scratch) => {
  console.time("the opening mixture")
  await page.waitFor("#census", "in 10 streams")
  console.timeEnd("the opening mixture")

  const path = await writeLines(scratch, "million.csv", lines)
  console.time("the file")
  await plotFile(page, path)
  console.timeEnd("the file")

  assert.equal((await page.texts("#blocks dd"))[0], expected.distinct)
  assert.equal((await page.texts("#depth dd"))[1], expected.peak)
  assert.equal((await page.texts("#rewrites dd"))[1], expected.median)
  await checkShiftWheel(page)
  assert.deepEqual(await page.texts(".streams header [aria-pressed]"), [
    "500,000 in 2 streams",
    "500,000 random",
  ])
  await checkBlkparse(page, scratch, requests, await page.texts(".report dd"))
  await checkScanWithGaps(page, scratch)
  await checkTwoReaders(page, scratch)
  await checkHeaderDriveAndDownload(page, scratch)
  await checkTooLarge(page, scratch)
})
