import test_tabs { css, open_tab, wait }

test "the page opens on a generated mixture" with test_tabs {
  tab = open_tab("/?requests=1000")
  wait(1s)
  expect tab.has_text(css(".masthead p"), "1,000 requests in 59.7 ms")
  expect tab.texts(css(".times span"))
    == ["0 ms", "10 ms", "20 ms", "30 ms", "40 ms", "50 ms", "60 ms"]
  expect tab.is_visible(css("canvas"))
}
