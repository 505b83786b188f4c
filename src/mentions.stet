// What a sentence says of one player, and how the several things that it may say add up.
import ./names { Name }
import ./phrases { Role }
import ./record { Deed, Event, Shirt }
import ./whereabouts { Whereabouts }

// How a deed relates to the picture.
pub type Timing =
  | live       // The picture shows it, or its celebration.
  | aftermath  // "after being sent off": the picture is later, and usually not by much.
  | recalled   // "scored twice": the picture could be from any time.
  | earlier    // "cancels out Silvera's opener": the picture is of another goal.

// Any mention of a place such as the bench gives `off_field`. That's enough to keep a player from
// being ruled out, but it takes `whereabouts` to say that they're really there.
pub type Activity = unstated | off_field | playing | event(Deed, Timing)

// `activity` is only what the picture shows. The last two fields are for deeds that it leaves out,
// and each errs toward its own rule's safe side.
pub data Mention {
  name: Name,
  activity: Activity = :unstated,
  whereabouts: Whereabouts = :unstated,

  // The sentence says that they scored, got a card or were in a substitution, even if only as in
  // "shoots after being booked". That backs the name up, so a wrong number's wearer isn't offered.
  // A miss or a disallowed goal backs up nothing, and doesn't count.
  is_given_deed: Bool = false,

  // An aside about them speaks of a deed, even one that didn't happen, as in "who failed to score".
  // The caption is then looking back, so it may well be of a player who's off the field, and a
  // wrong number is still corrected.
  has_aside_on_deed: Bool = false,
}

// The deed that the picture is said to show, or to follow closely.
pub fn Mention.deed(self) -> Deed? {
  if @activity is :event(deed, :live | :aftermath) { deed } else { none }
}

// Who really did the mention's deed in this event, if it's that kind of event.
pub fn Mention.doer_in(self, event: Event) -> Shirt? { event.incident.doer(try @deed()) }

pub fn Mention.identifies(self, event: Event) -> Bool {
  @doer_in(event) is some(doer) and @name.likeliest().has(doer)
}

// A mention while its sentence is being read.
pub type Account {
  pub readonly mention: Mention,
  is_excused: Bool = false,  // They're somewhere that any play is only a kickabout.
}

pub fn Account.new(name: Name) -> Account { Account { mention: Mention { name } } }

pub fn Account.is_idle_stranger(self) -> Bool {
  @mention.name.players.is_empty()
    and @mention.name.number is none
    and @mention.activity is :unstated
}

pub fn Account.give_deed(edit self) { @mention.is_given_deed = true }
pub fn Account.note_aside_on_deed(edit self) { @mention.has_aside_on_deed = true }

// Being off the field says more than leaving it, so it's never replaced.
pub fn Account.place(edit self, stated: Whereabouts) {
  if @mention.whereabouts is not :off_field { @mention.whereabouts = stated }
}

pub fn Account.leave_by(edit self, deed: Deed) {
  if @mention.whereabouts is :unstated { @mention.whereabouts = :leaving(deed) }
}

// Adds what a phrase with this role has them doing. Play counts on the touchline, but not for
// someone who's excused, however much of it there is.
pub fn Account.add(edit self, role: Role, next: Activity, is_celebration: Bool) {
  if role is :off_field or (role is :touchline and @mention.whereabouts is :off_field) {
    @is_excused = true
  }

  @mention.activity = match (@mention.activity, next, @is_excused) {
    (:off_field, play, false) if is_play(play, is_celebration) => play
    (play, :off_field, false) if is_play(play, is_celebration) => play
    (:unstated, :playing, true) => :unstated
    (first, second, _) => combine(first, second)
  }
}

fn is_play(activity: Activity, is_celebration: Bool) -> Bool {
  activity is :playing or (activity is :event(:goal | :own_goal, :live) and not is_celebration)
}

// Chooses what the picture shows, when a sentence says two things about one player.
fn combine(first: Activity, second: Activity) -> Activity {
  match (first, second) {
    (:unstated, _) => second
    (:off_field, :event(deed, _)) | (:event(deed, _), :off_field) => :event(deed, :recalled)
    (:playing, :off_field) | (:off_field, :playing) => :unstated
    (:playing, :event(_, :live)) => second
    (:event(:coming_on, _), :event(:goal, :live)) => second
    (:event(_, :aftermath | :recalled), :playing | :event(_, :live)) => second
    else => first
  }
}
