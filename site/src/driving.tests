// What the page tests share.
import test_tabs { BrowserTab, css, open_tab, wait }

// The page as it opens, with a mixture that's small enough to be quick.
pub fn open_page() -> BrowserTab {
  tab = open_tab("/?requests=1000")
  settle()
  tab
}

// Lets the worker finish its jobs.
pub fn settle() { wait(200ms) }

pub fn plot_text(tab: BrowserTab, text: Str) {
  tab.paste(css("h1"), text)
  tab.click("Plot them")
  settle()
}

pub fn headline(tab: BrowserTab) -> Text { tab.texts(css(".masthead p")).join("") }
