// README.md's first example, step by step, with each figure that it states.
import test_tabs { css }
import ./driving { headline, open_page, plot_text, set_edges, streams_listed }

with test_tabs

const example = """
  time_ms,address,length,op,latency_ms
  0,1000,8,W,15
  10,1008,8,W,15
  20,1016,8,W,15
  25,1200,16,R,5
  30,1024,8,W,15
  40,1032,8,W,15
  50,1040,8,W,15
  60,1048,8,W,15
  65,1002,8,W,15
  70,1056,8,W,15
  80,1064,8,W,15
  """

test "the example has one stream, and its box has a rewrite" {
  tab = open_page()
  plot_text(tab, example)
  expect headline(tab) == "Pasted requests: 11 requests in 95 ms"
  expect tab.texts(css(".streams header [aria-pressed]")) == ["9 in 1 stream", "2 random"]
  expect streams_listed(tab) == ["Stream 1 sequential writes 9 4 KiB 379 KiB/s"]

  set_edges(tab, "0", "0.08", "1000", "1019")
  expect tab.texts(css("#census dd")) == ["4", "75.0%", "100%"]
  expect tab.texts(css("#depth dd"))[..2] == ["0.75", "2"]
  expect tab.texts(css("#blocks dd"))[0] == "20"
  expect tab.texts(css("#rewrites dd")) == ["28.6%", "65 ms", "55 ms"]
}
