#!/usr/bin/env node
// Gives the built page a million requests in bursts, and tries limits on each side of their pauses.
import assert from "node:assert/strict"
import { withPage } from "./support/chromium.mjs"
import { changeRule, plotFile, writeLines } from "./support/plotting.mjs"

// A sequential scan and a strided one take turns, and the second overwrites some of the first. Each
// takes a step every 2 µs, and waits for 42 after every 100 requests.
const lines = Array.from({ length: 1_000_000 }, (_, i) => {
  const address = i % 2 === 0 ? 8 * (i >> 1) : 8001 + 64 * (i >> 1)
  return `${i + 40 * Math.floor(i / 200)},${address},8`
})

await withPage(process.env.SITE, async (page, scratch) => {
  const counts = ".streams header [aria-pressed]"
  const figures = () => page.texts("#depth dd, #blocks dd, #rewrites dd")
  await page.waitFor("#census")
  await plotFile(page, await writeLines(scratch, "bursts.csv", lines))
  assert.deepEqual(await page.texts(counts), ["1,000,000 in 2 streams", "0 random"])
  const before = await figures()

  for (const [limit, ...expected] of [
    ["0.041", "1,000,000 in 10,000 streams", "0 random"],
    ["0.042", "1,000,000 in 2 streams", "0 random"],
    ["0.001", "0 in 0 streams", "1,000,000 random"],
    ["3600000", "1,000,000 in 2 streams", "0 random"],
  ]) {
    const seconds = await changeRule(page, "#max-pause", limit, `up to ${limit} ms`)
    console.log(`a limit of ${limit} ms: ${seconds.toFixed(1)} s`)
    assert.deepEqual(await page.texts(counts), expected)
    assert.deepEqual(await figures(), before)
  }
})
