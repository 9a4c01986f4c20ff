import test_tabs { css, open_tab }

with test_tabs

test "the sample programme is timed back from six o'clock" {
  tab = open_tab("/")
  starts: List<Text> = [
    "17:45:00", "17:45:20", "17:47:00", "17:48:30", "17:50:20", "17:52:20", "17:52:45",
    "17:54:20", "17:54:50", "17:55:30", "17:56:55", "17:58:10", "17:59:30",
  ]
  expect tab.texts(css(".story .start")) == starts
  expect tab.texts(css(".story .back-time")) == starts
  expect tab.texts(css(".story .length")).join(" ")
    == "0:20 1:40 1:30 1:50 2:00 0:25 1:35 0:30 0:40 1:25 1:15 1:20 0:30"
  expect tab.texts(css(".story .channel")) == ["A", "B", "A", "B", "A", "B"]
}

test "the page fits a phone, a tablet and a laptop" {
  set_time_limit(120s)
  tab = open_tab("/")
  tab.click("Start rehearsal")
  tab.click("+1:00")
  for width in [360, 700, 1100] {
    tab.resize(width, 800)
    expect not tab.overflows_horizontally(css("html"))
    expect not tab.overflows_horizontally(css("#stories"))
  }
}
