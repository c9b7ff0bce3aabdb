import test_tabs { css }
import ./driving { first_headline, headline, open_page, plot_text, settle }

with test_tabs

test "the page opens on a generated mixture" {
  tab = open_page()
  expect headline(tab) == first_headline
  expect tab.texts(css(".times span"))
    == ["0 ms", "10 ms", "20 ms", "30 ms", "40 ms", "50 ms", "60 ms"]
  expect not tab.overflows_horizontally(css(".report"))
  expect tab.is_visible(css("canvas"))
}

test "the page fits a phone" {
  tab = open_page()
  tab.resize(390, 800)
  settle()
  expect not tab.overflows_horizontally(css("html, .toolbar"))
  expect tab.bounding_box(css(".field")).height > 250.0
}

test "the help button shares a row on a phone" {
  set_time_limit(2m)
  tab = open_page()
  if each(false, true) { plot_text(tab, "time,lba,size,disk\n0,0,8,sda\n0,0,8,sdb") }
  for width in [320, 344, 360, 375, 390, 412, 430, 600] {
    tab.resize(width, 800)
    settle()
    (help, paste) = (tab.bounding_box("Help"), tab.bounding_box("Paste requests"))
    expect help.y < paste.y + paste.height and paste.y < help.y + help.height
    expect not tab.overflows_horizontally(css("html, .masthead"))
  }
}

test "no random clicking or typing breaks it" {
  set_time_limit(2m)
  open_page().run_random_steps(60)
}
