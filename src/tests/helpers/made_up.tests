// Makes up a match and its photos, and remembers what really happened, to the second. It shares no
// code with the program.
import random { Rng }
import time

// Players are numbered from 0. Each team has 15, the first 11 of whom start.
pub const player_count = 30
const not_yet = 1_000_000

// `minutes_before` and `minutes` leave out added time.
pub data Period { kickoff: Int, whistle: Int, minutes_before: Int, minutes: Int }

// These have 3, 5, 1 and 2 minutes added. Only some matches go on to the last two.
const all_periods = [
  Period { kickoff: 1000, whistle: 3879, minutes_before: 0, minutes: 45 },
  Period { kickoff: 4800, whistle: 7799, minutes_before: 45, minutes: 45 },
  Period { kickoff: 8100, whistle: 9059, minutes_before: 90, minutes: 15 },
  Period { kickoff: 9180, whistle: 10_199, minutes_before: 105, minutes: 15 },
]

// A kickabout is a substitute's, at half-time.
pub type Scene = play | goal | own_goal | card | red | change | bench | kickabout

pub data Frame {
  scene: Scene,
  second: Int,
  shows: Int,          // who is really in the picture
  other: Int? = none,  // their opponent, or who replaces them
  score: (Int, Int),
  event: Int? = none,  // an index of the match's events
}

// `minute` is as the record gives it.
pub data Happening { second: Int, minute: Text, json: Text }

pub data Match {
  periods: List<Period>,
  came_on: List<Int>,
  went_off: List<Int>,
  booked: Set<Int> = Set(),
  goals_by: Map<Int, Int> = Map(),
  score: (Int, Int) = (0, 0),
  half_time: (Int, Int) = (0, 0),
  events: List<Happening> = [],
  frames: List<Frame> = [],
}

pub fn surname(player: Int) -> Text {
  ["Ab", "Cor", "Dul", "Fen", "Gos", "Hyv"][player / 5]
    + ["aki", "berg", "etti", "opov", "ucz"][player % 5]
}

pub fn team_name(player: Int) -> Str {
  if player < 15 { "Port" } else { "Vale" }
}

pub fn number(player: Int) -> Int { player % 15 + 1 }

fn side(player: Int) -> Str {
  if player < 15 { "home" } else { "away" }
}

pub fn Match.is_on(self, player: Int, second: Int) -> Bool {
  @came_on[player] <= second < @went_off[player]
}

pub fn Match.has_played(self, player: Int) -> Bool { @came_on[player] != not_yet }

// The record puts what happens in a break at the next kickoff.
pub fn Match.as_recorded(self, second: Int) -> Int {
  max(second, @periods.first_where(period => second <= period.whistle)?.kickoff else second)
}

fn Match.minute(self, second: Int) -> Text {
  period = @periods.first_where(period => second <= period.whistle) else panic("the match is over")
  played = (@as_recorded(second) - period.kickoff) / 60 + 1
  if played <= period.minutes { return "{period.minutes_before + played}" }
  "{period.minutes_before + period.minutes}+{played - period.minutes}"
}

// Adds an event to the record. It gets a burst of up to three frames, or is missed.
fn Match.note(edit self, edit rng: Rng, frame: Frame, kind: Str, who: Str) {
  for _ in 0..rng.below(4) {
    second = @as_recorded(frame.second) + rng.between(-30, 90)
    @frames.push(Frame { ..frame, second, event: @events.size })
  }

  minute = @minute(frame.second)
  fields = "\"minute\":\"{minute}\",\"team\":\"{side(frame.shows)}\",\"type\":\"{kind}\",{who}"
  @events.push(Happening { second: @as_recorded(frame.second), minute, json: "\{" + fields + "}" })
}

// Has a player take part in a scene, if they can.
fn Match.act(edit self, edit rng: Rng, scene: Scene, second: Int, player: Int) {
  if scene is :goal | :own_goal {
    is_for_home = (player < 15) == (scene is :goal)
    @score = (@score.0 + Int(is_for_home), @score.1 + Int(not is_for_home))
  }

  if scene is :goal { @goals_by.increment(player) }
  frame = Frame { scene, second, shows: player, score: @score }
  who = "\"player\":{number(player)}"
  match scene {
    :bench | :kickabout => @frames.push(frame)
    :play => {
      opponent = (1 - player / 15) * 15 + rng.below(15)
      @frames.push(Frame { ..frame, other: if @is_on(opponent, second) { opponent } else { none } })
    }
    :goal | :own_goal => @note(edit rng, frame, scene.name, who)
    :card => {
      @note(edit rng, frame, if @booked.has(player) { "second_yellow" } else { "yellow" }, who)
      if @booked.has(player) { @went_off[player] = second + 1 }
      @booked.add(player)
    }
    :red => {
      @note(edit rng, frame, "red", who)
      @went_off[player] = second + 1
    }
    :change => {
      substitute = player / 15 * 15 + 11 + rng.below(4)
      if @has_played(substitute) { return }
      @note(
        edit rng,
        Frame { ..frame, other: substitute },
        "substitution",
        "\"off\":{number(player)},\"on\":{number(substitute)}",
      )
      @went_off[player] = second
      @came_on[substitute] = second
    }
  }
}

fn Match.take_half_time(edit self, edit rng: Rng) {
  @half_time = @score
  second = (@periods[0].whistle + @periods[1].kickoff) / 2
  for player in 0..player_count {
    if not @has_played(player) and rng.chance(0.3) { @act(edit rng, :kickabout, second, player) }
  }
}

table scene_of(roll: Int) -> Scene? {
  0..=3   => :goal
  4       => :own_goal
  5..=8   => :card
  9       => :red
  10..=15 => :change
  16..=59 => :play
  else    => none
}

pub fn Match.play(edit rng: Rng) -> Match {
  var game = Match {
    periods: copy all_periods[..if rng.chance(0.3) { 4 } else { 2 }],
    came_on: List.filled_by(player_count, player => if player % 15 < 11 { 0 } else { not_yet }),
    went_off: List.filled(player_count, not_yet),
  }

  for at, period in copy game.periods {
    for _ in 0..(if at == 0 { 0 } else { rng.below(4) }) {
      in_break = game.periods[at - 1].whistle + 1
      player = rng.below(player_count)
      if game.is_on(player, in_break) { game.act(edit rng, :change, in_break, player) }
    }

    for second in period.kickoff..period.whistle by 17 {
      player = rng.below(player_count)
      scene = scene_of(rng.below(240)) else continue
      if game.is_on(player, second) {
        game.act(edit rng, scene, second, player)
      } else if rng.chance(0.2) {
        game.act(edit rng, :bench, second, player)
      }
    }

    if at == 0 { game.take_half_time(edit rng) }
  }

  game
}

fn timestamp(second: Int) -> Text { time.format(Moment.from_seconds(second)).trim_suffix("Z") }

fn team(first: Int) -> Text {
  members =
    List.filled_by(15, at => `{"number":` + "{at + 1},\"name\":\"{surname(first + at)}\"" + "}")
  `{"name":"`
    + "{team_name(first)}\",\"starters\":[{members[..11].join(",")}],\"substitutes\":[{members[11..].join(",")}]"
    + "}"
}

pub fn Match.json(self) -> Text {
  periods = @periods.map(period => {
    `{"start":"` + "{timestamp(period.kickoff)}\",\"end\":\"{timestamp(period.whistle)}\"" + "}"
  })

  events = @events.map(event => event.json)
  `{"periods":[`
    + "{periods.join(",")}],\"home\":{team(0)},\"away\":{team(15)},\"events\":[{events.join(",")}]"
    + "}"
}
