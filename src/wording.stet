// Puts findings into an editor's words.
import ./clock { Estimate }
import ./findings { Correction, Problem }
import ./presence { Conflict }
import ./record { Event, Record, Score, Shirt }
import ./stated_scores { StatedScore }
import ./sync { UnusedLink }
import ./timeline

pub fn label(problem: Problem) -> Str {
  match problem {
    :wrong_number(_, _, _) => "wrong number"
    :wrong_team(_, _) => "wrong team"
    :impossible(_, _) | :unknown_player(_) => "impossible identification"
    :wrong_score(_, _) => "wrong score"
  }
}

// For a conflict with play, this is a sentence that begins with `name`, or with "and" in its place.
fn why_not(name: Str, conflict: Conflict) -> Text {
  match conflict {
    :never_played => "{name} was an unused substitute."
    :never_did(deed) => "The record has no {deed.noun} {name}."
    :not_yet_on(entry) => "{name} didn't come on until {entry.minute.text()}."
    :already_off(exit) => {
      how = if exit.incident is :substitution(_, _) { "substituted" } else { "sent off" }
      "{name} had been {how} at {exit.minute.text()}."
    }
    :did_at_other_times(deed, events) => {
      var minutes = events.map(event => event.minute.text())
      minutes.dedup()
      "The record has no {deed.noun} {name} at this time, only at {minutes.join(" and ")}."
    }
  }
}

fn why_not_score(record: Record, stated: StatedScore, possible: [Score]) -> Text {
  opening = match stated.stage {
    :full_time => "The final score was"
    :half_time => "The half-time score was"
    :after_goal if possible.size == 1 and possible[0] != Score {} => "The goal made it"
    :after_goal | :current | :unclear | :earlier => "The score can only be"
  }

  listed = possible.map(score => "{score.home}-{score.away}").join(" or ")
  leader = if stated.leader is some(side) and stated.first != stated.second {
    " to {record.team(side).name}"
  } else {
    ""
  }

  "{opening} {listed} ({record.home.name} first), not {stated.first}-{stated.second}{leader}."
}

pub fn reason(record: Record, problem: Problem) -> Text {
  match problem {
    :wrong_number(name, players, absence) => {
      worn = players.map(shirt => "{record.name_of(shirt)} wears {shirt.number}").join(" and ")
      given = name.number else panic("only a number that's given can be wrong")
      ending = if absence is some(conflict) { ", {why_not("and", conflict)}" } else { "." }
      "{worn}, not {given}{ending}"
    }
    :wrong_team(_, players) => {
      teams =
        players.map(shirt => "{record.name_of(shirt)} plays for {record.team(shirt.side).name}")
      "{teams.join(" and ")}."
    }
    :impossible(shirt, conflict) => why_not(record.name_of(shirt), conflict)
    :unknown_player(name) => "{name.text} isn't in either lineup."
    :wrong_score(stated, possible) => why_not_score(record, stated, possible)
  }
}

pub fn player(record: Record, shirt: Shirt) -> Text {
  "{record.name_of(shirt)} ({shirt.number}) of {record.team(shirt.side).name}"
}

pub fn correction(record: Record, suggested: Correction) -> Text {
  match suggested {
    :number(number) => "No. {number}"
    :team(side) => record.team(side).name
    :score(score) => "{record.home.name} {score.home}-{score.away} {record.away.name}"
    :player(shirt) => player(record, shirt)
  }
}

pub fn event(record: Record, happened: Event) -> Text {
  what = match happened.incident {
    :goal(player) => "goal by {record.name_of(player)}"
    :own_goal(player) => "own goal by {record.name_of(player)}"
    :yellow(player) => "yellow card for {record.name_of(player)}"
    :second_yellow(player) => "second yellow card for {record.name_of(player)}"
    :red(player) => "red card for {record.name_of(player)}"
    :substitution(off, on) => "{record.name_of(on)} on for {record.name_of(off)}"
  }

  "{what} ({happened.minute.text()})"
}

pub fn time(record: Record, second: Int) -> Text {
  when = record.schedule.describe(second)
  if when.ends_with("'") { "taken at about {when}" } else { "taken {when}" }
}

fn offset(seconds: Int) -> Text {
  "{timeline.duration_text(seconds.abs())} {if seconds < 0 { "slow" } else { "fast" }}"
}

pub fn clock_state(estimate: Estimate) -> Text {
  match estimate {
    :fixed(fix) => {
      margin = max(fix.offset - fix.range.first, fix.range.last - fix.offset)
      basis = match fix.basis {
        :events(count) => "{count} events"
        :sync_frames(count) => count.with_noun("sync frame", "sync frames")
      }

      "Its clock is {offset(fix.offset)}, to within {margin} s, going by {basis}."
    }
    :too_few_events(agreeing) => "Time-based checks are unavailable: its clock needs {clock.min_events} identifiable events that agree, and has {agreeing}."
    :ambiguous => "Time-based checks are unavailable: its events fit more than one clock offset."
    :frames_disagree(earlier, later) =>
      "Time-based checks are unavailable: sync frames {earlier} and {later} disagree."
    :frames_contradicted(events) =>
      "Time-based checks are unavailable: {events} identifiable events contradict its sync frames."
  }
}

pub fn unused_link(link: UnusedLink) -> Text {
  "Sync frame {link.id} wasn't used: the clock of {link.camera} isn't fixed."
}
