import ./examples { report, spoken }

fn three_stories() -> RunningOrder {
  RunningOrder(Setup {}, [spoken(1, 10), report(2, 5, 60, 20), spoken(3, 30)])
}

test "the clock counts back from the bulletin" {
  setup = Setup { hour: 0, minutes: 10 }
  expect [0, 600, 601].map(second => setup.clock(second)) == ["23:50:00", "00:00:00", "00:00:01"]
}

test "a story is replaced where it is, and a new one goes last" {
  var order = three_stories()
  order.put(spoken(1, 11))
  order.put(spoken(order.unused_id(), 44))
  expect order.stories.map(story => (story.id, story.length()))
    == [(1, 11), (2, 65), (3, 30), (4, 44)]
}

test "stories move in both directions, and are removed by id" {
  var order = three_stories()
  order.move(1, none)
  expect order.stories.map(story => story.id) == [2, 3, 1]
  order.move(3, 2)
  order.remove(2)
  expect order.stories.map(story => story.id) == [3, 1]
}

test "moving or removing a story that isn't there, or moving to no such place, changes nothing" {
  var order = three_stories()
  order.remove(9)
  order.move(9, 1)
  order.move(1, 9)
  expect order == three_stories()
}

test "a saved order reads back, unless it has been damaged" {
  saved = json.encode(three_stories())
  expect json.try_decode<RunningOrder>(saved) == three_stories()
  expect json.try_decode<RunningOrder>(saved.replace(`"id":3`, `"id":1`)) is none
  expect json.try_decode<RunningOrder>(saved.replace(`"tape":60`, `"tape":0`)) is none
}

test "an order that was saved before starts could be fixed opens with none" {
  story = `{"id":1,"kind":"presenter","title":"Read 1","caption":"","picture":"globe","talk":10,`
    + `"shortest_talk":10,"tape":0,"load_time":0,"can_drop":true}`
  saved = `{"setup":{"hour":18,"minutes":15,"channels":2},"stories":[` + story + `]}`
  expect json.try_decode<RunningOrder>(saved)
    == RunningOrder(Setup {}, [spoken(1, 10, can_drop: true)])
}
