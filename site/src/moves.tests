// Moves a story and sees where it lands, even if the playhead or the running order changes while
// it's in hand.
import json
import random
import test_tabs { BrowserTab, css, open_blank_tab, open_tab, wait }
import ./helpers {
  click_each, fix_start, move_story, open_programme, paused_at_start, press_each, press_handle,
  shown, start_and_pause, store_order,
}
import ./rules/examples { report, spoken }
import ./rules/running_order { RunningOrder, Setup }
import ./rules/sample
import ./rules/story { Story }

with test_tabs

fn titles(tab: BrowserTab) -> List<Text> { tab.texts(css(".story .title")) }

fn sample_titles() -> List<Text> { sample.order().stories.map(story => story.title) }

test "a story that's moved is retimed and saved, and the move can be undone" {
  tab = open_tab("/")
  move_story(tab, "Storm hits the coast", ["up"])
  expect titles(tab)[..3] == ["Storm hits the coast", "Headlines", "Harbour master"]
  expect shown(tab, "#over, .late-tapes strong, #story-1 .start") == "On time | 17:46:40"
  tab.click("Undo")
  expect shown(tab, "#story-1 .start") == "17:45:00" and tab.is_disabled("Undo")
  tab.click("Redo")
  tab.reload()
  expect titles(tab)[..3] == ["Storm hits the coast", "Headlines", "Harbour master"]
}

test "a move in rehearsal stays ahead of the playhead, and isn't saved" {
  tab = paused_at_start()
  move_story(tab, "Harbour master", ["up"; 3])
  expect titles(tab)[..3] == ["Headlines", "Harbour master", "Storm hits the coast"]
  tab.click("Back to planning")
  tab.click("End rehearsal")
  expect titles(tab)[..3] == ["Headlines", "Storm hits the coast", "Harbour master"]
}

fn three_reports() -> BrowserTab {
  reports = List.filled_by(3, i => Story { ..report(2 + i, 5, 45, 30), title: ["P", "Q", "R"][i] })
  open_programme(3, [spoken(1, 10)] + reports + [spoken(5, 20)])
}

test "a tape that's moved up on the first second takes its full time to load" {
  tab = three_reports()
  start_and_pause(tab)
  expect shown(tab, "#over, .deck div span")
    == "On time | P | Cued, plays in 0:15 | Q | Cued, plays in 1:05"
  move_story(tab, "R", ["up", "up"])
  expect shown(tab, "#clock, #over, .deck div span")
    == "17:57:00 | 0:15 over | P | Cued, plays in 1:20 | R | Loading, ready in 0:30"
  expect shown(tab, ".late-tapes p")
    == "R has no time to load. Channel B needs 0:30 and gets 0:15, so viewers wait 0:15."
}

test "a dropped tape that's moved up takes a channel only once it's restored" {
  tab = paused_at_start()
  tab.click("Drop And finally: sheep")
  move_story(tab, "And finally: sheep", ["up"; 9])
  expect titles(tab)[..3] == ["Headlines", "And finally: sheep", "Storm hits the coast"]
  expect shown(tab, "#over, #channel-1 .deck div span")
    == "1:15 under | Rail bill passes | Cued, plays in 3:45"
  tab.click("Restore And finally: sheep")
  expect shown(tab, ".deck div span")
    == "Storm hits the coast | Cued, plays in 1:50 | And finally: sheep | Loading, ready in 0:30"
  expect shown(tab, "#over, .waits, .late-tapes p") == "On time"
}

test "a tape that's moved up in planning is cued" {
  tab = three_reports()
  move_story(tab, "R", ["up", "up"])
  expect shown(tab, "#over, .deck div span")
    == "On time | R | Cued, plays in 0:15 | P | Cued, plays in 1:05"
}

test "a story that goes on air while it's being moved stays where it was" {
  tab = open_tab("/")
  tab.click("Start rehearsal")
  press_handle(tab, "Storm hits the coast")
  tab.press("down")
  wait(21s)
  tab.press("space")
  expect titles(tab)[..3] == ["Headlines", "Storm hits the coast", "Harbour master"]
}

// Starts the clock, picks a story up, presses the arrows, and puts it down once Storm is on air.
fn hold_until_storm(tab: BrowserTab, title: Str, arrows: [Str]) {
  tab.click("Start rehearsal")
  press_handle(tab, title)
  press_each(tab, arrows)
  wait(22.5s)
  tab.press("space")
  expect shown(tab, "#clock, .current .title") == "17:45:22 | Storm hits the coast"
}

test "a story that's given no new place stays where it was, though another goes on air" {
  tab = open_tab("/")
  hold_until_storm(tab, "Transport minister", [])
  expect titles(tab) == sample_titles() and shown(tab, "#over") == "On time"
}

test "a story that's put just before a fixed start doesn't slip past it" {
  tab = open_tab("/")
  fix_start(tab, "Empty offices", "17:52:45")
  hold_until_storm(tab, "Transport minister", ["down"])
  expect titles(tab)[3..7] == ["Rail bill passes", "Markets", "Transport minister", "Empty offices"]
  expect shown(tab, "#over, .fixed-start b") == "On time | on time"
}

test "a story whose place has gone behind the playhead is the next to come" {
  tab = open_tab("/")
  hold_until_storm(tab, "Markets", ["up"; 4])
  expect titles(tab)[..4] == ["Headlines", "Storm hits the coast", "Markets", "Harbour master"]
  expect shown(tab, "#over") == "On time"
}

test "Undo doesn't make a story that's in hand slip" {
  tab = open_tab("/")
  click_each(tab, ["Delete Headlines", "Move Markets"])
  tab.press("ctrl+z")
  tab.click("Move Markets")
  expect titles(tab) == sample_titles()
  tab.reload()
  expect titles(tab) == sample_titles()
}

test "a story stays in hand as the rehearsal starts, and through another tab's edit after that" {
  tab = open_tab("/")
  press_handle(tab, "Transport minister")
  press_each(tab, ["down", "p"])
  store_order(tab, RunningOrder(Setup {}, reads(3)))
  tab.press("space")
  expect titles(tab)[3..7] == ["Rail bill passes", "Markets", "Transport minister", "Empty offices"]
  expect shown(tab, ".reached .title") == "Headlines"
}

fn reads(count: Size) -> List<Story> { List.filled_by(count, i => spoken(i + 1, 10)) }

fn reached(tab: BrowserTab) -> Int { tab.count(css(".story:is(.aired, .current)")) }

// The story that's drawn just below this one, once the rows have slid. It's none below the last.
fn shown_after(tab: BrowserTab, title: Str) -> Text? {
  wait(0.3s)
  (order, boxes) = (titles(tab), tab.bounding_boxes(css(".story .title")))
  y = boxes[try order.find(title)].y
  order[try List.filled_by(order.size, i => i).filter(i => boxes[i].y > y).min_by(i => boxes[i].y)]
}

// The order that's right once `held` has been put before `next`, or last.
fn put_before(order: [Text], held: Str, next: Text?, reached: Int = 0) -> List<Text> {
  if order[..reached].has(held) { return order }
  var others = order.filter(title => title != held)
  others.insert(max(others.find_where(title => title == next) else others.size, reached), held)
  others
}

test "a story lands where the keys last put it, whatever goes on air while it's in hand" {
  set_time_limit(240s)
  var rng = random.new(each(1..=4))
  tab = open_programme(2, reads(12))
  start_and_pause(tab)
  while reached(tab) < 10 {
    order = titles(tab)
    held = order[reached(tab) + rng.below(min(order.size - reached(tab), 5))]
    var next = shown_after(tab, held)
    press_handle(tab, held, clicks: rng.below(2) == 0)
    for _ in 0..rng.below(6) {
      key = ["up", "up", "down", "down", "w", "t"][rng.below(6)]
      if reached(tab) < 11 { tab.press(key) }
      if key is "up" | "down" { next = shown_after(tab, held) }
    }

    if order[..reached(tab)].has(held) {
      tab.press("space")
    } else {
      press_handle(tab, held, clicks: rng.below(2) == 0)
    }

    expect titles(tab) == put_before(order, held, next, reached: reached(tab))
  }
}

type Hand = tap | mouse | finger

fn take_towards(tab: BrowserTab, hand: Hand, held: Str, target: Str) {
  (from, to) = (tab.bounding_box("Move {held}"), tab.bounding_box("Move {target}"))
  y = to.y - from.y + from.height / 2.0 + if to.y < from.y { -10.0 } else { 10.0 }
  match hand {
    :tap => tab.tap("Move {held}")
    :mouse => {
      tab.point_at("Move {held}", 5.0, 5.0)
      tab.pointer_down()
      tab.point_at("Move {held}", 5.0, y)
    }
    :finger => {
      tab.finger_down("Move {held}", 5.0, 5.0)
      wait(0.5s)
      tab.finger_move("Move {held}", 5.0, y)
    }
  }

  wait(0.5s)
}

// Three more stories go on air while one is held. In turn, it's given no new place, a later one, an
// earlier one, one that goes behind the playhead, and the last. Then it goes on air itself.
test "a story lands where a tap, a mouse or a finger put it, though others go on air meanwhile" {
  set_time_limit(240s)
  (hand, width) = each((Hand.tap, 390), (Hand.mouse, 1280), (Hand.finger, 390))
  (from, to) = each((6, 6), (5, 6), (7, 5), (6, 2), (6, 8), (3, 6))
  tab = open_blank_tab()
  tab.add_touch_screen()
  tab.resize(width, 1800)
  tab.visit("/")
  store_order(tab, RunningOrder(Setup { minutes: 2 }, reads(8)))
  order = titles(tab)
  (held, target) = ("Read {from}", "Read {to}")
  click_each(tab, ["5×", "Start rehearsal"])
  take_towards(tab, hand, held, target)
  expect reached(tab) == 1
  tab.set_frame_rate(4)
  wait(5.5s)
  match hand {
    :tap => tab.tap(css(".story .title", text: target))
    :mouse => tab.pointer_up()
    :finger => tab.finger_up()
  }

  expect reached(tab) == 4
  next = order.get(if to < from { to - 1 } else { to })
  expect titles(tab) == put_before(order, held, next, reached: 4)
}

fn saved_titles(tab: BrowserTab) -> List<Text> {
  text = tab.stored(:local, "running-order") else panic("Nothing has been saved.")
  json.decode<RunningOrder>(text).stories.map(story => story.title)
}

test "if the running order changes, a story in hand lands where it was put, or doesn't move" {
  set_time_limit(240s)
  var rng = random.new(each(1..=3))
  tab = open_programme(2, reads(8))
  for upset in 0..8 {
    store_order(tab, RunningOrder(Setup { minutes: 2 }, reads(8)))
    click_each(tab, ["Delete Read 2", "Delete Read 4", "Undo"])
    held = titles(tab)[rng.below(7)]
    press_handle(tab, held, clicks: rng.below(2) == 0)
    (arrow, times) = (["up", "down"][rng.below(2)], rng.below(3))
    for _ in 0..times { tab.press(arrow) }

    next = shown_after(tab, held)
    var elsewhere = RunningOrder(Setup { minutes: 2 }, reads(8))
    elsewhere.remove(1 + rng.below(8))
    if rng.below(2) == 0 {
      elsewhere = RunningOrder(elsewhere.setup, elsewhere.stories.reversed())
    }

    match upset % 4 {
      0 => tab.press("ctrl+z")
      1 => tab.press("ctrl+shift+z")
      2 => store_order(tab, elsewhere)
      else => store_order(tab, elsewhere, is_heard: false)
    }

    order = saved_titles(tab)
    tab.press("space")
    is_placed = times > 0 and order.has(held) and (next is none or order.any(it => it == next))
    expect saved_titles(tab) == order
      or (is_placed and saved_titles(tab) == put_before(order, held, next))
  }
}
