// The official match record: who played, and what happened when.
import ./timeline { Minute, Schedule, Span }

pub type Side = home | away

pub fn Side.other(self) -> Side {
  if self is :home { :away } else { :home }
}

// A team never gives one number to two players, so a shirt identifies a player.
pub data Shirt { side: Side, number: Int }
pub data Player { shirt: Shirt, name: Text, aliases: List<Text>, is_starter: Bool }
pub data Team { name: Text, aliases: List<Text> }
pub data Score { home: Int = 0, away: Int = 0 }

// A goal holds the player who put the ball in the net, even if it was their own.
pub type Incident =
  | goal(Shirt)
  | own_goal(Shirt)
  | yellow(Shirt)
  | second_yellow(Shirt)
  | red(Shirt)
  | substitution(off: Shirt, on: Shirt)

// Whether the player is out of the match from here on.
pub fn Incident.removes(self, shirt: Shirt) -> Bool {
  match self {
    :second_yellow(player) | :red(player) | :substitution(player, _) => player == shirt
    :goal(_) | :own_goal(_) | :yellow(_) => false
  }
}

pub fn Incident.brings_on(self, shirt: Shirt) -> Bool {
  self is :substitution(_, on) and on == shirt
}

// A player's part in an incident, as a caption would tell it.
pub table Deed | noun: Str {
  goal         | "goal by"
  own_goal     | "own goal by"
  booking      | "yellow card for"
  dismissal    | "red card for"
  coming_on    | "substitution that brings on"
  going_off    | "substitution that takes off"
}

// Who did this deed in the incident, if anyone did.
pub fn Incident.doer(self, deed: Deed) -> Shirt? {
  match (deed, self) {
    (:goal, :goal(player)) | (:own_goal, :own_goal(player)) => player
    (:booking, :yellow(player) | :second_yellow(player)) => player
    (:dismissal, :red(player) | :second_yellow(player)) => player
    (:coming_on, :substitution(_, player)) | (:going_off, :substitution(player, _)) => player
    else => none
  }
}

pub fn Score.after(self, incident: Incident) -> Score {
  side = match incident {
    :goal(scorer) => scorer.side
    :own_goal(scorer) => scorer.side.other()
    :yellow(_) | :second_yellow(_) | :red(_) | :substitution(_, _) => return self
  }

  Score { home: @home + Int(side is :home), away: @away + Int(side is :away) }
}

pub data Event {
  incident: Incident,
  minute: Minute,
  span: Span,    // the seconds of that minute
  score: Score,  // the score once it had happened
}

// When an event's pictures are taken: from a little before its minute, since the record is kept by
// hand, until its celebration or protest is over.
pub fn window_around(minute: Span) -> Span {
  Span { first: minute.first - 30, last: minute.last + 90 }
}

pub fn Event.window(self) -> Span { window_around(@span) }

// A picture with no window could be from any time.
pub fn Event.may_be_seen_in(self, window: Span?) -> Bool {
  @window().overlaps(window else return true)
}

pub spec fn is_goal_for(event: Event, side: Side) -> Bool {
  (event.incident is :goal(scorer) and scorer.side == side)
    or (event.incident is :own_goal(defender) and defender.side != side)
}

// Whether this is what the goals among these events add up to.
pub spec fn is_score_of(score: Score, events: [Event]) -> Bool {
  score.home == events.count(event => is_goal_for(event, :home))
    and score.away == events.count(event => is_goal_for(event, :away))
}

pub type Record {
  pub readonly schedule: Schedule,
  pub readonly home: Team,
  pub readonly away: Team,
  pub readonly players: List<Player>,
  pub readonly events: List<Event>,
}
  // Each event is at its minute's time, and they're in the order that they happened.
  claim every event in @events {
    @schedule.span_of(event.minute) == event.span and event.span.last == event.span.first + 59
  }
  claim every later in 0..@events.size {
    every earlier in 0..later {
      @events[earlier].span.first <= @events[later].span.first
        and @events[earlier].minute.regular <= @events[later].minute.regular
    }
  }

  // So a span stands for a minute.
  claim every a in @events {
    every b in @events { (a.minute == b.minute) == (a.span == b.span) }
  }

  // An event's score counts every goal up to it.
  claim every at, event in @events { is_score_of(event.score, @events[..at + 1]) }

// A match in which nothing has happened yet.
pub fn Record.new(
  take schedule: Schedule,
  take home: Team,
  take away: Team,
  take players: List<Player>,
) -> Record {
  Record { schedule, home, away, players, events: [] }
}

pub fn Record.add_event(edit self, incident: Incident, minute: Minute, span: Span) {
  proved require @schedule.span_of(minute) == span
  proved require if @events.last() is some(previous) { previous.span.first <= span.first }

  prove every earlier in @events {
    earlier.minute.regular <= minute.regular
      and (earlier.minute == minute) == (earlier.span == span)
  }

  @events.push(Event { incident, minute, span, score: @final_score().after(incident) })
}

pub fn Record.team(self, side: Side) -> read Team {
  if side is :home { @home } else { @away }
}

pub fn Record.player(self, shirt: Shirt) -> read Player? {
  @players.first_where(player => player.shirt == shirt)
}

pub fn Record.name_of(self, shirt: Shirt) -> Str {
  @player(shirt)?.name else panic("a Shirt that's named comes from the lineups")
}

pub fn Record.is_starter(self, shirt: Shirt) -> Bool {
  @players.any(player => player.shirt == shirt and player.is_starter)
}

// The substitution that brought the player on.
pub fn Record.entry(self, shirt: Shirt) -> Event? {
  @events.first_where(event => event.incident.brings_on(shirt))
}

// The substitution or red card that ended the player's match.
pub fn Record.exit(self, shirt: Shirt) -> Event? {
  @events.first_where(event => event.incident.removes(shirt))
}

pub fn Record.final_score(self) -> Score { @events.last()?.score else Score {} }

// The earliest that an event may have happened. Records put a change at half-time in minute 46.
pub fn Record.earliest(self, event: Event) -> Int {
  min(event.window().first, @schedule.break_before(event.span.first) else event.span.first)
}
