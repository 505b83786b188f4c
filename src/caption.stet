// All that a caption says which the record could contradict.
import ./actions
import ./earlier_goals
import ./headings
import ./mentions { Mention }
import ./names { Directory, Part }
import ./record { Event, Shirt, Side }
import ./stated_scores { StatedScore }

pub data Caption { mentions: List<Mention>, scores: List<StatedScore> }

pub fn Caption.read(directory: Directory, text: Str) -> Caption {
  var body: Text = text, parts: List<Part>? = none
  while headings.split(body) is some(headed) and not is_prose(directory, headed.heading) {
    rest = directory.read(headed.rest)

    // Fields that close a caption aren't a heading.
    if rest.all(part => part is :token(:comma | :pause | :stop)) { break }
    body = headed.rest
    parts = rest
  }

  Caption.of(parts else directory.read(text))
}

// Whether what looks like a heading tells of a player, as "Reed shoots - May 9, 2026" and
// "Bloggs (9) smiles - May 9, 2026" do.
fn is_prose(directory: Directory, heading: Str) -> Bool {
  if not heading.words().any(word => word.size > 2 and word.bytes[0] is 'a'..='z') { return false }
  parts = directory.read(heading)
  has_labeled_subject = any at in 0..parts.size {
    parts[at..] is [:name(name), :token(:word(next)), ..]
      and (name.number is not none or name.side is not none)
      and not next.is_capitalized
  }

  has_labeled_subject
    or Caption.of(parts).mentions.any(mention => mention.activity is not :unstated)
}

fn Caption.of(parts: [Part]) -> Caption {
  var caption = Caption { mentions: [], scores: [] }
  sentences = parts.split_where(part => part is :token(:stop))
  is_goal_disallowed = sentences.any(actions.disallows_goal)
  for sentence in sentences {
    earlier = earlier_goals.find(sentence)
    rest = earlier_goals.without(sentence, earlier)
    var mentions = actions.read(rest, is_goal_disallowed)
    earlier_goals.add_mentions(edit mentions, sentence, earlier, is_goal_disallowed)
    caption.mentions.append(mentions)
    caption.scores.append(stated_scores.read(rest))
  }

  caption
}

// Whether the caption says that the picture is of this event, by naming someone for their part in
// it.
pub fn Caption.identifies(self, event: Event) -> Bool {
  @mentions.any(mention => mention.identifies(event))
}

// Whether it says that the picture is of the event itself, and not just from after it.
pub fn Caption.shows_live(self, event: Event) -> Bool {
  @mentions.any(mention => mention.activity is :event(_, :live) and mention.identifies(event))
}

fn is_of(mention: Mention, shirt: Shirt) -> Bool {
  mention.name.likeliest() is [only] and only == shirt
}

pub fn Caption.names(self, shirt: Shirt) -> Bool { @mentions.any(mention => is_of(mention, shirt)) }

pub fn Caption.shows_playing(self, shirt: Shirt) -> Bool {
  @mentions.any(mention => mention.activity is :playing and is_of(mention, shirt))
}

// The first team that it gives the player, rightly or not.
pub fn Caption.side_given(self, shirt: Shirt) -> Side? {
  @mentions.first_where(
    mention => mention.name.side is not none and is_of(mention, shirt)
  )?.name.side
}

// The team that it gives a mention's player, beside that name or else anywhere.
pub fn Caption.side_of(self, mention: Mention) -> Side? {
  if mention.name.side is some(side) { return side }
  if mention.name.likeliest() is [shirt] { @side_given(shirt) } else { none }
}

// Whether any of its names may mean the player, even one that's shared or misspelt.
pub fn Caption.may_name(self, shirt: Shirt) -> Bool {
  @mentions.any(
    mention => mention.name.likeliest().has(shirt)
      or (mention.name.is_misspelt and mention.name.similar.has(shirt))
  )
}

// Whether it gives the player a goal, a card or a substitution.
pub fn Caption.gives_deed(self, shirt: Shirt) -> Bool {
  @mentions.any(mention => mention.is_given_deed and mention.name.likeliest().has(shirt))
}

// Whether it gives the player a goal, a card or a substitution, or has them off the field.
pub fn Caption.accounts_for(self, shirt: Shirt) -> Bool {
  @mentions.any(
    mention => (mention.activity is :event(_, _)
        or mention.has_aside_on_deed
        or mention.whereabouts is :off_field)
      and mention.name.likeliest().has(shirt)
  )
}
