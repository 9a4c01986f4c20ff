import json
import test_tabs { css, open_tab, wait }
import ./rules/running_order { RunningOrder, Setup }
import ./rules/sample
import ./rules/story { Story }

with test_tabs

test "the sample programme is timed back from six o'clock" {
  tab = open_tab("/")
  starts: List<Text> = [
    "17:45:00", "17:45:20", "17:47:00", "17:48:30", "17:50:20", "17:52:20", "17:52:45",
    "17:54:20", "17:54:50", "17:55:30", "17:56:55", "17:58:10", "17:59:30",
  ]
  expect tab.texts(css(".story .start")) == starts
  expect tab.texts(css(".story .back-time")) == starts
  expect tab.texts(css(".story .length")).join(" ")
    == "0:20 1:40 1:30 1:50 2:00 0:25 1:35 0:30 0:40 1:25 1:15 1:20 0:30"
  expect tab.texts(css(".story .channel")) == ["A", "B", "A", "B", "A", "B"]
}

test "the page fits a phone, a tablet and a laptop" {
  set_time_limit(120s)
  tab = open_tab("/")
  tab.click("Start rehearsal")
  tab.click("+1:00")
  for width in [360, 700, 1100] {
    tab.resize(width, 800)
    expect not tab.overflows_horizontally(css("html"))
    expect not tab.overflows_horizontally(css("#stories"))
  }
}

test "no run of clicks, keys and reloads makes the page panic" {
  set_time_limit(240s)
  tab = open_tab("/")
  if each(false, true) {
    tab.click("Start rehearsal")
    tab.click("+1:00")
  }

  tab.run_random_steps(60)
}

// Six copies of the sample make 78 stories, and 90 minutes of them.
fn overfull_hour() -> RunningOrder {
  originals = sample.order().stories
  stories = List.filled_by(78, id => Story { ..originals[id % originals.size], id, can_drop: true })
  RunningOrder(Setup { minutes: 60 }, stories)
}

test "a whole hour that's far too full is cut to the second while the clock runs" {
  set_time_limit(120s)
  tab = open_tab("/")
  tab.store(:local, "running-order", json.encode(overfull_hour()))
  tab.click("20×")
  tab.click("Start rehearsal")
  wait(3s)
  expect tab.texts(css(".clocks dd")) == ["17:01:00", "59:00", "30:00 over"]
  tab.click("Accept plan")
  expect tab.texts(css("#over")) == ["On time"]
}
