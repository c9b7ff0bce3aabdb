import test_tabs { css }
import ../driving { headline, open_page, settle }

with test_tabs

test "the streams that are mixed in are the ones that are found" {
  tab = open_page()
  tab.click("Generate a mixture")
  tab.type(css("#count"), "99")
  expect tab.is_disabled("Generate")
  for (field, text) in [
    ("#count", "2000"), ("#sequential", "2"), ("#strided", "1"), ("#random", "25"),
  ] {
    tab.type(css(field), text)
  }

  tab.click("Generate")
  settle()
  expect headline(tab).starts_with("Generated mixture: 2,000 requests")
  expect tab.is_visible("1,500 in 3 streams") and tab.is_visible("500 random")
  expect tab.count(css("td", text: "sequential")) == 2

  tab.click("Generate a mixture")
  expect tab.value(css("#random")) == "25" and tab.value(css("#seed")) == "3"
}
