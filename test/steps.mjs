#!/usr/bin/env node
// Asks the built page for long streams, in scans whose stretches are nearly all too short.
import assert from "node:assert/strict"
import { withPage } from "./support/chromium.mjs"
import { changeRule, plotFile, writeLines } from "./support/plotting.mjs"

// This is twice what's promised, since the other scripts run at the same time.
const secondsPerRequest = 60 / 1_000_000

// The lines for `count` turns, of which 1% are missing at random.
function lossy(count, line) {
  let state = 1
  const isKept = () => (state = (state * 16807) % 2147483647) % 100 !== 0
  return Array.from({ length: count }, (_, i) => line(i)).filter(isKept)
}

const sequential = (i) => `${100 * i},${8 * i},8,R,50`

const otherShapes = {
  "strided.csv": (i) => `${i},${100 * i},8,W`,
  "readers.csv": (i) => `${i},${8 * (i >> 1) + 1e9 * (i % 2)},8,R`,
  "twice.csv": (i) => `${i},${8 * (i % 50_000)},8,R`,
  "copy.csv": (i) => `${i},${8 * (i >> 1)},8,${"RW"[i % 2]}`,
}

async function askFor(page, steps, count) {
  const seconds = await changeRule(page, "#min-steps", `${steps}`, `takes ${steps} steps`)
  const outcome = `${await page.texts(".masthead p")}, ${steps} steps: ${seconds.toFixed(1)} s`
  console.log(outcome)
  assert.ok(seconds < count * secondsPerRequest, outcome)
}

await withPage(process.env.SITE, async (page, scratch) => {
  const plot = async (name, lines) =>
    plotFile(page, await writeLines(scratch, name, lines), { count: lines.length })

  await page.waitFor("#census")
  await plot("scan.csv", lossy(100_000, sequential))
  for (const [steps, share, ...largest] of [
    [500, "17.4%", "every 24 blocks", "reads", "763"],
    [1000, "3.2%", "every 352 blocks", "reads", "1,152"],
  ]) {
    await askFor(page, steps, 100_000)
    assert.equal((await page.texts("#census dd"))[1], share)
    assert.deepEqual((await page.texts(".stream-table tbody td")).slice(1, 4), largest)
  }

  for (const [name, line] of Object.entries(otherShapes)) {
    await askFor(page, 8, 100_000)
    await plot(name, lossy(100_000, line))
    for (const steps of [300, 1000]) await askFor(page, steps, 100_000)
  }

  await askFor(page, 8, 100_000)
  await plot("million.csv", lossy(1_000_000, sequential))
  await askFor(page, 1000, 1_000_000)
})
