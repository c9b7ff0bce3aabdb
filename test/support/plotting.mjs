// Giving the built page a file.
import { basename } from "node:path"

export async function submitFile(page, path) {
  await page.click(".masthead .primary")
  await page.waitFor("dialog")
  await page.chooseFile(path)
  await page.waitFor("dialog .primary:enabled")
  await page.click("dialog .primary")
}

export async function plotFile(page, path) {
  await submitFile(page, path)
  await page.waitFor(".masthead p", `${basename(path)}: 1,000,000 requests`)
  await page.waitFor("#census")
}
