import ./examples { fixed, interview, spoken }
import ./running_order { RunningOrder, Setup }

test "a guest overruns once, halfway through, however fast the clock is wound" {
  var rehearsal = Rehearsal(RunningOrder(Setup { minutes: 1 }, [spoken(1, 20), interview(2, 40)]))
  overrun = Overrun { story: interview(2, 40), seconds: 25 }
  var pending: List<Overrun> = [overrun]
  expect advance(edit rehearsal, edit pending, 999) == overrun
  expect (rehearsal.now, rehearsal.over()) == (40, 25)
  expect advance(edit rehearsal, edit pending, 999) is none
  expect (rehearsal.now, rehearsal.over()) == (85, 25)
}

test "a guest whose start is fixed overruns while talking, and not during the hold" {
  guest = fixed(interview(2, 20), 20)
  var rehearsal = Rehearsal(RunningOrder(Setup { minutes: 1 }, [spoken(1, 10), guest]))
  var pending: List<Overrun> = [Overrun { story: guest, seconds: 25 }]
  expect advance(edit rehearsal, edit pending, 999) is not none
  expect (rehearsal.now, rehearsal.over()) == (50, 25)
}
