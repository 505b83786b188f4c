// Makes up a match and its photos, and remembers what really happened, to the second. It shares no
// code with the program.
import random { Rng }
import time

// Players are numbered from 0. Each team has 15, the first 11 of whom start.
pub const player_count = 30
pub const halves = [(1000, 3879), (4800, 7799)]  // with 3 and 5 minutes added
const not_yet = 1_000_000

pub type Scene = play | goal | card | change

// `shows` is who is really in the picture, and `score` is the real one.
pub data Frame { scene: Scene, second: Int, shows: Int, score: (Int, Int) }

pub data Match {
  came_on: List<Int>,
  went_off: List<Int>,
  events: List<Text> = [],
  frames: List<Frame> = [],
}

pub fn surname(player: Int) -> Text {
  ["Ab", "Cor", "Dul", "Fen", "Gos", "Hyv"][player / 5]
    + ["aki", "berg", "etti", "opov", "ucz"][player % 5]
}

pub fn number(player: Int) -> Int { player % 15 + 1 }

fn side(player: Int) -> Str {
  if player < 15 { "home" } else { "away" }
}

pub fn Match.is_on(self, player: Int, second: Int) -> Bool {
  @came_on[player] <= second < @went_off[player]
}

fn minute(second: Int) -> Text {
  half = Int(second >= halves[1].0)
  played = (second - halves[half].0) / 60 + 1
  if played <= 45 { "{half * 45 + played}" } else { "{half * 45 + 45}+{played - 45}" }
}

fn Match.note(edit self, second: Int, kind: Str, player: Int, who: Str) {
  @events.push(
    `{"minute":"` + "{minute(second)}\",\"team\":\"{side(player)}\",\"type\":\"{kind}\",{who}" + "}"
  )
}

pub fn Match.play(edit rng: Rng) -> Match {
  var game = Match {
    came_on: List.filled_by(player_count, player => if player % 15 < 11 { 0 } else { not_yet }),
    went_off: List.filled(player_count, not_yet),
  }

  var score = (0, 0), booked = Set<Int>()
  for (kickoff, whistle) in halves {
    for second in kickoff..whistle by 17 {
      player = rng.below(player_count)
      if not game.is_on(player, second) { continue }
      who = "\"player\":{number(player)}"
      substitute = player / 15 * 15 + 11 + rng.below(4)
      var scene: Scene = :play
      match rng.below(60) {
        0 => {
          scene = :goal
          score = (score.0 + Int(player < 15), score.1 + Int(player >= 15))
          game.note(second, "goal", player, who)
        }
        1 => {
          scene = :card
          game.note(
            second,
            if booked.has(player) { "second_yellow" } else { "yellow" },
            player,
            who,
          )
          if booked.has(player) { game.went_off[player] = second + 1 }
          booked.add(player)
        }
        2 | 3 if game.came_on[substitute] == not_yet => {
          scene = :change
          game.note(
            second,
            "substitution",
            player,
            "\"off\":{number(player)},\"on\":{number(substitute)}",
          )
          game.went_off[player] = second
          game.came_on[substitute] = second
        }
        4..=14 => {}
        else => continue
      }

      // An event gets a burst of up to three frames, or is missed.
      for _ in 0..(if scene is :play { 1 } else { rng.below(4) }) {
        delay = if scene is :play { 0 } else { rng.below(60) }
        game.frames.push(Frame { scene, second: second + delay, shows: player, score })
      }
    }
  }

  game
}

fn timestamp(second: Int) -> Text { time.format(Moment.from_seconds(second)).trim_suffix("Z") }

fn team(name: Str, first: Int) -> Text {
  members =
    List.filled_by(15, at => `{"number":` + "{at + 1},\"name\":\"{surname(first + at)}\"" + "}")
  `{"name":"`
    + "{name}\",\"starters\":[{members[..11].join(",")}],\"substitutes\":[{members[11..].join(",")}]"
    + "}"
}

pub fn Match.json(self) -> Text {
  periods = halves.map(
    ((start, end)) => `{"start":"` + "{timestamp(start)}\",\"end\":\"{timestamp(end)}\"" + "}"
  )
  `{"periods":[`
    + "{periods.join(",")}],\"home\":{team("Port", 0)},\"away\":{team("Vale", 15)},\"events\":[{@events.join(",")}]"
    + "}"
}

// A caption that says the frame shows this player.
pub fn Frame.caption(self, player: Int) -> Text {
  name = "{surname(player)} ({number(player)})"
  match @scene {
    :play => "{name} shoots at {@score.0}-{@score.1}"
    :goal => "{name} scores to make it {@score.0}-{@score.1}"
    :card => "{name} is booked"
    :change => "{name} is substituted"
  }
}
