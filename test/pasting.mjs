#!/usr/bin/env node
// Pastes into the built page with the browser's own clipboard and keys. A page test can't show what
// the browser does by itself after a paste's handlers, or where it sends one.
import assert from "node:assert/strict"
import { withPage } from "./support/chromium.mjs"

const scan = (count, op) =>
  Array.from({ length: count }, (_, i) => `${100 * i},${8 * i},8,${op},50\n`).join("")

async function plot(page) {
  await page.clickWithMouse("dialog .primary:enabled")
  await page.waitFor("body:not(:has(dialog)) #census, dialog [role=alert]")
  assert.deepEqual(await page.texts("dialog [role=alert]"), [])
}

async function expectOneScan(page, count, op) {
  const requests = count.toLocaleString("en-US")
  assert.match((await page.texts(".masthead p"))[0], RegExp(`^Pasted requests: ${requests} requests`))
  assert.deepEqual(await page.texts(".streams header [aria-pressed]"), [
    `${requests} in 1 stream`,
    "0 random",
  ])
  assert.equal((await page.texts("#census dd"))[2], op === "W" ? "100%" : "0%")
}

async function checkOnThePage(page, chord) {
  for (const end of ["\n", ""]) {
    await page.paste(`0,1000,8,W,50\n100,2000,8,W,50${end}`, chord)
    await plot(page)
    assert.equal((await page.texts("#census dd"))[0], "2")
    assert.equal((await page.texts("#depth dd"))[1], "1")
    assert.deepEqual(await page.texts("#rewrites dd"), [])
  }

  await page.paste("time,lba,size\n0,1000,8", chord)
  await plot(page)
  assert.equal((await page.texts("#census dd"))[0], "1")
  await page.paste(scan(4000, "W"), chord)
  await plot(page)
  await expectOneScan(page, 4000, "W")
}

await withPage(process.env.SITE, async (page) => {
  await page.waitFor("#census")
  for (const chord of ["ctrl+v", "shift+insert"]) await checkOnThePage(page, chord)
})
