// Reads a match record from JSON. Every caption is judged by the record, so one that contradicts
// itself is refused.
import json { Json }
import unicode
import ./record { Incident, Player, Record, Shirt, Side, Team }
import ./timeline { Minute, Schedule, Span }

pub data BadRecord { message: Text }

type Name = Text where it.char_list().any(c => unicode.is_letter(c)), "needs a letter"
type Number = Int where 0 <= it <= 999

data File is Json { periods: List<Period>, home: Lineup, away: Lineup, events: List<Entry> }

data Period { start: Text, end: Text }

data Lineup {
  name: Name,
  aliases: List<Name> = [],
  starters: List<Member>,
  substitutes: List<Member> = [],
}

data Member { number: Number, name: Name, aliases: List<Name> = [] }
type Kind = goal | own_goal | yellow | second_yellow | red | substitution
data Entry { minute: Text, team: Side, kind: Kind, player: Number?, off: Number?, on: Number? }

Entry is Json { kind as "type" }

pub fn parse(source: [u8]) -> Record {
  file = json.decode_strict<File>(source) catch e { fail BadRecord { message: "{e}" } }
  var record = Record(
    read_schedule(file.periods),
    Team { name: file.home.name, aliases: file.home.aliases.map(alias => "{alias}") },
    Team { name: file.away.name, aliases: file.away.aliases.map(alias => "{alias}") },
    read_players(file.home, :home) + read_players(file.away, :away),
  )

  for index, entry in file.events {
    add_entry(edit record, entry) catch e {
      fail BadRecord { message: "events[{index}]: {e.message}" }
    }
  }

  record
}

fn read_time(text: Str) -> Int {
  timeline.parse_time(text)
    else fail BadRecord { message: "periods: \"{text}\" isn't a time like 2026-05-09 15:00:20" }
}

fn read_schedule(periods: [Period]) -> Schedule {
  spans =
    periods.map(period => Span { first: read_time(period.start), last: read_time(period.end) })
  Schedule.from_periods(spans)
    else fail BadRecord { message: "periods: expected one to four, each after the one before" }
}

fn read_players(lineup: Lineup, side: Side) -> List<Player> {
  var players = List<Player>()
  for index, member in lineup.starters + lineup.substitutes {
    shirt = Shirt { side, number: member.number }
    if players.any(player => player.shirt == shirt) {
      fail BadRecord { message: "{side.name}: two players wear No. {member.number}" }
    }

    players.push(Player {
      shirt,
      name: member.name,
      aliases: member.aliases.map(alias => "{alias}"),
      is_starter: index < lineup.starters.size,
    })
  }

  players
}

fn add_entry(edit record: Record, entry: Entry) {
  minute = Minute.parse(entry.minute)
    else fail BadRecord { message: "\"{entry.minute}\" isn't a minute like 23 or 45+2" }
  span = record.schedule.span_of(minute)
    else fail BadRecord { message: "none of the periods has a minute {entry.minute}" }
  if record.events.last() is some(previous) and span.first < previous.span.first {
    fail BadRecord { message: "{minute.text()} is listed after {previous.minute.text()}" }
  }

  incident = read_incident(record, entry)
  if contradiction(record, incident) is some(message) { fail BadRecord { message } }
  record.add_event(incident, minute, span)
}

fn read_shirt(record: Record, side: Side, number: Number?, field: Str) -> Shirt {
  shirt = Shirt { side, number: number else fail BadRecord { message: "\"{field}\" is missing" } }
  if record.player(shirt) is none {
    fail BadRecord { message: "{record.team(side).name} has no No. {shirt.number}" }
  }

  shirt
}

fn read_incident(record: Record, entry: Entry) -> Incident {
  player = if entry.kind is :substitution {
    read_shirt(record, entry.team, entry.off, "off")
  } else {
    read_shirt(record, entry.team, entry.player, "player")
  }

  match entry.kind {
    :goal => :goal(player)
    :own_goal => :own_goal(player)
    :yellow => :yellow(player)
    :second_yellow => :second_yellow(player)
    :red => :red(player)
    :substitution => :substitution(player, read_shirt(record, entry.team, entry.on, "on"))
  }
}

fn has_played(record: Record, shirt: Shirt) -> Bool {
  record.is_starter(shirt) or record.entry(shirt) is not none
}

fn is_playing(record: Record, shirt: Shirt) -> Bool {
  has_played(record, shirt) and record.exit(shirt) is none
}

fn has_happened(record: Record, incident: Incident) -> Bool {
  record.events.any(event => event.incident == incident)
}

fn is_booked(record: Record, shirt: Shirt) -> Bool { has_happened(record, :yellow(shirt)) }

// Says why this can't be the next thing to happen. A card can be shown on the bench too.
fn contradiction(record: Record, incident: Incident) -> Text? {
  match incident {
    :goal(player) | :own_goal(player) | :substitution(player, _)
      if not is_playing(record, player) => "{record.name_of(player)} isn't on the field"
    :substitution(_, on) if has_played(record, on) or record.exit(on) is not none =>
      "{record.name_of(on)} isn't available to come on"
    :yellow(player) | :second_yellow(player) | :red(player) if has_happened(record, :red(player)) =>
      "{record.name_of(player)} has already been sent off"
    :second_yellow(player) if has_happened(record, incident) =>
      "{record.name_of(player)} has already been sent off"
    :yellow(player) if is_booked(record, player) =>
      "{record.name_of(player)} is already booked, so this is a second_yellow"
    :second_yellow(player) if not is_booked(record, player) =>
      "{record.name_of(player)} has no first yellow"
    else => none
  }
}
