// The programme that the page opens with. Its news is made up.
import ./running_order { RunningOrder, Setup }
import ./story { Story }

// It fills its 15 minutes exactly. The cup final is slow to load, and relies on the news in brief
// to cover that, so there's one tempting cut that goes wrong.
pub fn order() -> RunningOrder { RunningOrder(Setup {}, stories) }

const stories: List<Story> = [
  Story {
    id: 1,
    kind: :presenter,
    title: "Headlines",
    picture: :globe,
    caption: "Floods on the coast, a railway at last, and a comet",
    talk: 20,
    shortest_talk: 20,
  },
  Story {
    id: 2,
    kind: :report,
    title: "Storm hits the coast",
    picture: :coast,
    caption: "Imogen Hale reports from Port Marrow",
    talk: 15,
    shortest_talk: 10,
    tape: 85,
    load_time: 25,
  },
  Story {
    id: 3,
    kind: :interview,
    title: "Harbour master",
    picture: :coast,
    caption: "Ruth Okafor on the night the sea wall gave way",
    talk: 90,
    shortest_talk: 90,
  },
  Story {
    id: 4,
    kind: :report,
    title: "Rail bill passes",
    picture: :parliament,
    caption: "The northern line wins by three votes",
    talk: 15,
    shortest_talk: 10,
    tape: 95,
    load_time: 30,
  },
  Story {
    id: 5,
    kind: :interview,
    title: "Transport minister",
    picture: :parliament,
    caption: "Who pays, and when will the first train run?",
    talk: 120,
    shortest_talk: 90,
  },
  Story {
    id: 6,
    kind: :presenter,
    title: "Markets",
    picture: :markets,
    caption: "Shares close higher for a fifth day",
    talk: 25,
    shortest_talk: 25,
    can_drop: true,
  },
  Story {
    id: 7,
    kind: :report,
    title: "Empty offices",
    picture: :city,
    caption: "The towers that are turning into homes",
    talk: 15,
    shortest_talk: 15,
    tape: 80,
    load_time: 30,
  },
  Story {
    id: 8,
    kind: :report,
    title: "Comet pictures",
    picture: :space,
    caption: "Its first visit in six thousand years",
    talk: 10,
    shortest_talk: 10,
    tape: 20,
    load_time: 15,
  },
  Story {
    id: 9,
    kind: :presenter,
    title: "News in brief",
    picture: :globe,
    caption: "The rest of the day, from around the world",
    talk: 40,
    shortest_talk: 40,
    can_drop: true,
  },
  Story {
    id: 10,
    kind: :report,
    title: "Cup final",
    picture: :stadium,
    caption: "A winner in the last minute of extra time",
    talk: 15,
    shortest_talk: 10,
    tape: 70,
    load_time: 60,
  },
  Story {
    id: 11,
    kind: :report,
    title: "And finally: sheep",
    picture: :countryside,
    caption: "The flock that mows a wind farm",
    talk: 10,
    shortest_talk: 10,
    tape: 65,
    load_time: 30,
    can_drop: true,
  },
  Story {
    id: 12,
    kind: :interview,
    title: "Weather",
    picture: :weather,
    caption: "Calmer tonight, with sun by the weekend",
    talk: 80,
    shortest_talk: 55,
  },
  Story {
    id: 13,
    kind: :presenter,
    title: "Goodbye",
    picture: :city,
    caption: "The main stories again, before the bulletin",
    talk: 30,
    shortest_talk: 15,
  },
]
