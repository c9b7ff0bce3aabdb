// Giving the built page a file, and changing its rule.
import { writeFile } from "node:fs/promises"
import { basename, join } from "node:path"

export async function writeLines(scratch, name, lines) {
  const path = join(scratch, name)
  await writeFile(path, lines.join("\n"))
  return path
}

// `drive` is the one that the page opens on, if the file has several.
export async function plotFile(page, path, { count = 1_000_000, drive } = {}) {
  await page.click(".masthead .primary")
  await page.waitFor("dialog")
  await page.chooseFile(path)
  await page.waitFor("dialog .primary:enabled")
  await page.click("dialog .primary")
  const name = drive ? `${basename(path)}, drive ${drive}` : basename(path)
  await page.waitFor(".masthead p", `${name}: ${count.toLocaleString("en-US")} requests`)
  await page.waitFor("#census")
}

// Waits until the list's heading has `note`, and returns how many seconds the search took.
export async function changeRule(page, field, text, note) {
  await page.click(".streams header > button:last-child")
  await page.waitFor(field)
  await page.type(field, text)
  const start = performance.now()
  await page.click("dialog .primary")
  await page.waitFor(".streams header p", note)
  await page.waitFor("#census")
  return (performance.now() - start) / 1000
}
