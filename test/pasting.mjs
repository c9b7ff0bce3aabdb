#!/usr/bin/env node
// Pastes into the built page with the browser's own clipboard and keys. A page test can't show what
// the browser does by itself after a paste's handlers, or where it sends one.
import assert from "node:assert/strict"
import { truncate, writeFile } from "node:fs/promises"
import { join } from "node:path"
import { withPage } from "./support/chromium.mjs"

const scan = (count, op) =>
  Array.from({ length: count }, (_, i) => `${100 * i},${8 * i},8,${op},50\n`).join("")

async function open(page) {
  await page.clickWithMouse(".masthead .primary")
  await page.waitFor("dialog")
}

async function chooseFile(page, path) {
  await page.chooseFile(path)
  await page.waitFor(".attachment", "writes.csv")
}

async function plot(page) {
  await page.clickWithMouse("dialog .primary:enabled")
  await page.waitFor("body:not(:has(dialog)) #census, dialog [role=alert]")
  assert.deepEqual(await page.texts("dialog [role=alert]"), [])
}

async function expectOneScan(page, count, op) {
  const requests = count.toLocaleString("en-US")
  assert.match((await page.texts(".masthead p"))[0], RegExp(`^Pasted requests: ${requests} requests`))
  assert.deepEqual(await page.texts(".streams header [aria-pressed]"), [
    `${requests} in 1 stream`,
    "0 random",
  ])
  assert.equal((await page.texts("#census dd"))[2], op === "W" ? "100%" : "0%")
}

async function checkOnThePage(page, chord) {
  for (const end of ["\n", ""]) {
    await page.paste(`0,1000,8,W,50\n100,2000,8,W,50${end}`, chord)
    await plot(page)
    assert.equal((await page.texts("#census dd"))[0], "2")
    assert.equal((await page.texts("#depth dd"))[1], "1")
    assert.deepEqual(await page.texts("#rewrites dd"), [])
  }

  await page.paste("time,lba,size\n0,1000,8", chord)
  await plot(page)
  assert.equal((await page.texts("#census dd"))[0], "1")
  await page.paste(scan(4000, "W"), chord)
  await plot(page)
  await expectOneScan(page, 4000, "W")
}

async function checkOneAfterAnother(page, file) {
  for (const writes of [10_000, 20, file]) {
    for (const reads of [30, 10_000]) {
      await open(page)
      await (writes === file ? chooseFile(page, file) : page.paste(scan(writes, "W")))
      await plot(page)
      await open(page)
      await page.paste(scan(reads, "R"))
      await plot(page)
      await expectOneScan(page, reads, "R")
    }
  }

  await open(page)
  await page.paste(scan(10_000, "W"))
  await page.paste(scan(10_000, "R"))
  await plot(page)
  await expectOneScan(page, 10_000, "R")
}

async function checkWhatsKept(page, file) {
  await page.paste(scan(20, "W"))
  await plot(page)
  await open(page)
  await page.select("dialog select", "milliseconds")
  await plot(page)
  assert.deepEqual(await page.texts(".masthead p"), ["Pasted requests: 20 requests in 1.95 s"])

  await open(page)
  await page.clickWithMouse("textarea")
  await page.paste("2000,160,8,W,50")
  await plot(page)
  await expectOneScan(page, 21, "W")

  await open(page)
  await chooseFile(page, file)
  await page.run(`document.querySelector("dialog [inputmode]").select()`)
  await page.paste("300")
  assert.equal((await page.run(`document.querySelector("dialog [inputmode]").value`)).value, "300")
  await plot(page)
  assert.match((await page.texts(".masthead p"))[0], /^writes.csv: 50 requests/)
}

const focus = (page, selector) => page.run(`document.querySelector("${selector}").focus()`)

// The ways that the open dialog can come to hold a trace of writes.
const histories = {
  "a short paste": (page) => page.paste(scan(20, "W")),
  "a long paste": (page) => page.paste(scan(6000, "W")),
  "a file": chooseFile,
  async "a long paste at the cursor"(page) {
    await page.paste(scan(20, "W"))
    await page.clickWithMouse("textarea")
    await page.paste(scan(6000, "W"))
    await page.waitFor(".attachment", "and the field's lines")
  },
  async "a long paste at the cursor that's removed"(page) {
    await histories["a long paste at the cursor"](page)
    await page.clickWithMouse(".attachment button")
  },
  async "a long paste that's refused"(page) {
    await page.paste(`${scan(6000, "W")}oops`)
    await page.clickWithMouse("dialog .primary:enabled")
    await page.waitFor("dialog [role=alert]")
  },
}

// What may come between that and the next paste, other than a click or a key among the lines.
const interludes = {
  nothing() {},
  "going to a unit": (page) => focus(page, "dialog select"),
  "a click on the title": (page) => page.clickWithMouse("dialog h2"),
  closing: (page) => page.clickWithMouse("dialog footer .ghost"),
  async "closing and opening"(page) {
    await interludes.closing(page)
    await open(page)
  },
}

async function checkNothingIsCarriedOver(page, file) {
  let count = 0
  for (const [history, fill] of Object.entries(histories)) {
    for (const [interlude, pass] of Object.entries(interludes)) {
      for (const least of [30, 6000]) {
        // Each has its own number of reads, so that none can pass for the one before.
        const reads = least + count++
        await open(page)
        await fill(page, file)
        await pass(page)
        await page.paste(scan(reads, "R"))
        await plot(page)
          .then(() => expectOneScan(page, reads, "R"))
          .catch((cause) => assert.fail(`${reads} reads after ${history} and ${interlude}: ${cause}`))
      }
    }
  }
}

async function checkFromTheMenu(page) {
  await open(page)
  await page.paste(scan(20, "W"))
  await page.clickWithMouse("textarea", "right")
  await page.paste(scan(30, "R"))
  await plot(page)
  await expectOneScan(page, 30, "R")
}

async function checkWhileReadingFile(page, scratch) {
  const path = join(scratch, "slow.txt")
  await writeFile(path, "")
  await truncate(path, 200e6)
  await open(page)
  await page.chooseFile(path)
  await page.paste(scan(40, "R"))
  await plot(page)
  await expectOneScan(page, 40, "R")
}

async function checkAfterChoosingDrive(page) {
  await page.paste("time,lba,size,disk\n0,0,8,sda\n0,0,8,sdb")
  await plot(page)
  await focus(page, ".chooser select")
  await page.paste(scan(30, "R"))
  await plot(page)
  await expectOneScan(page, 30, "R")
}

await withPage(process.env.SITE, async (page, scratch) => {
  const file = join(scratch, "writes.csv")
  await writeFile(file, scan(50, "W"))
  await page.waitFor("#census")
  for (const chord of ["ctrl+v", "shift+insert"]) await checkOnThePage(page, chord)
  await checkNothingIsCarriedOver(page, file)
  await checkAfterChoosingDrive(page)
  await checkOneAfterAnother(page, file)
  await checkFromTheMenu(page)
  await checkWhileReadingFile(page, scratch)
  await checkWhatsKept(page, file)
})
