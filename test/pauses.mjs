#!/usr/bin/env node
// Gives the built page a million requests in bursts, and tries limits on each side of their pauses.
import assert from "node:assert/strict"
import { writeFile } from "node:fs/promises"
import { join } from "node:path"
import { withPage } from "./support/chromium.mjs"
import { plotFile } from "./support/plotting.mjs"

// A sequential scan and a strided one take turns, and the second overwrites some of the first. Each
// takes a step every 2 µs, and waits for 42 after every 100 requests.
const lines = Array.from({ length: 1_000_000 }, (_, i) => {
  const address = i % 2 === 0 ? 8 * (i >> 1) : 8001 + 64 * (i >> 1)
  return `${i + 40 * Math.floor(i / 200)},${address},8`
})

await withPage(process.env.SITE, async (page, scratch) => {
  const counts = ".streams header [aria-pressed]"
  const figures = () => page.texts("#depth dd, #blocks dd, #rewrites dd")
  const path = join(scratch, "bursts.csv")
  await writeFile(path, lines.join("\n"))
  await page.waitFor("#census")
  await plotFile(page, path)
  assert.deepEqual(await page.texts(counts), ["1,000,000 in 2 streams", "0 random"])
  const before = await figures()

  for (const [limit, ...expected] of [
    ["0.041", "1,000,000 in 10,000 streams", "0 random"],
    ["0.042", "1,000,000 in 2 streams", "0 random"],
    ["0.001", "0 in 0 streams", "1,000,000 random"],
    ["3600000", "1,000,000 in 2 streams", "0 random"],
  ]) {
    await page.click(".streams header > button:last-child")
    await page.waitFor("#max-pause")
    await page.type("#max-pause", limit)
    console.time(`a limit of ${limit} ms`)
    await page.click("dialog .primary")
    await page.waitFor(".streams header p", `up to ${limit} ms`)
    await page.waitFor("#census")
    console.timeEnd(`a limit of ${limit} ms`)
    assert.deepEqual(await page.texts(counts), expected)
    assert.deepEqual(await figures(), before)
  }
})
