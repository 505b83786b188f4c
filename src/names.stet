// Finds the players and teams in a caption, and gathers each player's number and team around the
// name, so that "Harbour's striker Silvera (9), left," is one part of its sentence.
part credits, nationalities, positions, strangers

import time
import ./english
import ./frame
import ./phrases
import ./record { Record, Shirt, Side }
import ./tokens { Token }

pub data Name {
  text: Text,
  players: List<Shirt>,       // everyone in the lineups who goes by this name
  similar: List<Shirt> = [],  // if nobody does, those whose names are close
  is_misspelt: Bool = false,  // close by more than a surname, and no official's
  number: Int? = none,        // as the caption gives it
  side: Side? = none,         // as the caption gives it
}

pub type Part = name(Name) | team(Side) | token(Token)

pub fn Part.key(self) -> Str? {
  if self is :token(:word(word)) { word.key } else { none }
}

pub fn Part.is_one_of(self, keys: [Str]) -> Bool { @key() is some(key) and keys.has(key) }

// Whether any of these parts is one of these words.
pub fn has_word(parts: [Part], keys: [Str]) -> Bool { parts.any(part => part.is_one_of(keys)) }

// Whether there's a part at this index, and it's one of these words.
pub fn is_word_at(parts: [Part], at: Int, keys: [Str]) -> Bool {
  parts.get(at) is some(part) and part.is_one_of(keys)
}

const places_in_frame = [
  "left", "right", "centre", "center", "middle", "top", "bottom", "front", "rear", "l", "r", "c",
]

// Every way to write each player and team, as the keys of its words joined by spaces.
pub type Directory {
  players: Map<Text, List<Shirt>> = Map(),
  first_names: Map<Text, List<Shirt>> = Map(),
  short_names: Map<Text, List<Shirt>> = Map(),  // whole names such as "Silvera" and "M. Silvera"
  teams: Map<Text, List<Side>> = Map(),
  max_words: Int = 1,
}

pub fn Directory.new(record: Record) -> Directory {
  var directory = Directory {}
  for player in record.players {
    directory.add_player(player.shirt, player.name)
    for alias in player.aliases { directory.add_player(player.shirt, alias) }
  }

  for side in Side.all {
    directory.add_team(side, record.team(side).name)
    for alias in record.team(side).aliases { directory.add_team(side, alias) }
  }

  for player in record.players { directory.add_other_lengths(player.shirt, player.name) }
  directory
}

// A player goes by any ending of their name, with or without their first name or initial.
fn Directory.add_player(edit self, shirt: Shirt, name: Str) {
  words = tokens.keys(name)
  @max_words = max(@max_words, words.size)
  if words is [first, _, ..] { @first_names.get_or_insert(first, []).push_unique(shirt) }
  for start in 0..words.size {
    ending = words[start..].join(" ")
    @players.get_or_insert(ending, []).push_unique(shirt)
    if start == 0 { continue }
    for first in [words[0][..], words[0].first_bytes(1)] {
      @players.get_or_insert("{first} {ending}", []).push_unique(shirt)
    }
  }
}

// A record may have less of a name than a caption does, or more, as in "Marco Silvera Jr." and
// "Marco Silvera Gomez". This needs the other players and the teams to be known.
fn Directory.add_other_lengths(edit self, shirt: Shirt, name: Str) {
  words = tokens.keys(name)
  if words.size == 1 or words.first()?.char_count() == 1 {
    @short_names.get_or_insert(words.join(" "), []).push_unique(shirt)
  }

  pieces = name.words().list()
  for end in 2..pieces.size {
    middle = tokens.keys(pieces[end - 1]).join(" ")
    if middle.size <= 2 or particles.has(middle) or is_common(middle) or @teams.has(middle) {
      continue
    }

    @add_player(shirt, pieces[..end].join(" "))

    // Alone, it may still be someone else's first name.
    for other in copy (@first_names.get(middle) else []) { @players[middle].push_unique(other) }
  }
}

// A team goes by its whole name, or by any one word of it.
fn Directory.add_team(edit self, side: Side, name: Str) {
  words = tokens.keys(name)
  @max_words = max(@max_words, words.size)
  @teams.get_or_insert(words.join(" "), []).push_unique(side)
  for word in words {
    if word.size > 2 and word != "the" { @teams.get_or_insert(word, []).push_unique(side) }
  }
}

// The words at the start of `rest`, up to the first token of another kind.
fn leading_words(rest: [Token], limit: Int) -> List<tokens.Word> {
  var words = List<tokens.Word>()
  for token in rest.first_items(limit) {
    :word(word) = token else break
    words.push(word)
  }

  words
}

// Returns the longest known name that `rest` begins with, and how many tokens it has. A single
// word needs a capital, so that "a long ball" doesn't name Ben Long, unless it has a shirt number
// or the caption was typed without capitals.
fn Directory.known_name(self, rest: [Token], uses_capitals: Bool) -> (Part, Int)? {
  words = leading_words(rest, @max_words)
  for size in reverse 1..words.size + 1 {
    if size == 1 and uses_capitals and not words[0].is_capitalized {
      if rest.get(1) is not some(:number_after_name(_)) { break }
    }

    key = words[..size].map(word => word.key).join(" ")
    if @players.get(key) is some(players) {
      return (:name(Name { text: words[..size].map(word => word.text).join(" "), players }), size)
    }

    if @teams.get(key) is some([side]) { return (:team(side), size) }
  }

  none
}

fn Directory.find_names(self, all: [Token]) -> List<Part> {
  uses_capitals =
    all.last_items(max(all.size - 1, 0)).any(token => token is :word(word) and word.is_capitalized)
  var parts = List<Part>(), at = 0
  while at < all.size {
    (part, size) =
      @known_name(all[at..], uses_capitals) else @stranger(all, at) else (Part.token(all[at]), 1)

    // A referee or a coach may share a player's name.
    if part is not :name(_) or not officials.has(key_at(all, at - 1)) { parts.push(part) }
    at += size
  }

  parts
}

// Moves "Harbour's striker No. 9" from the end of `before` into the name.
fn take_labels_before(edit name: Name, edit before: List<Part>) {
  size = before.size
  loop {
    used = match before[..] {
      [.., :token(:number(number))] => {
        name.number = number
        1
      }

      // In "Reed's teammate Mori", the 's belongs to Reed.
      [.., :team(_), mark] if mark.key() == tokens.possessive => 1
      else => position_size(before)
    }

    if used == 0 { break }
    before.truncate(before.size - used)
  }

  // A bare team may just end the phrase before, as in "against Rovers Silvera scores".
  if before.size < size and before.last() is some(:team(side)) {
    if not is_word_at(before, before.size - 2, ["former", "ex"]) { name.side = side }
    _ = before.pop()
  }
}

// Whether this word says where in the frame a player is, or how old they are.
fn is_aside(part: Part) -> Bool {
  part.is_one_of(places_in_frame) or part.key()?.to_int() is not none
}

// Reads "(9), left, of Harbour" from the start of `after` into the name. Returns the parts used.
fn take_labels_after(edit name: Name, after: [Part]) -> Int {
  var at = 0
  loop {
    start = if after.get(at) is some(:token(:comma)) { at + 1 } else { at }
    match after[start..] {
      [:token(:number(_)), :name(_), ..] => return at
      [:token(:number(number) | :number_after_name(number)), ..] => {
        name.number = number
        at = start + 1
      }
      [word, :team(side), ..] if word.key() == "of" => {
        name.side = side
        at = start + 2
      }
      [word, article, :team(side), ..] if word.key() == "of" and article.key() == "the" => {
        name.side = side
        at = start + 3
      }
      [:team(side), mark, ..]
          if start > at and name.side is none and mark.key() == tokens.possessive => {
        rest = after[start + 2..]
        end = rest.find_where(part => part is :token(:comma)) else rest.size
        if not are_positions(rest[..end]) or rest.get(end + 1) is some(:name(_)) { return at }
        name.side = side
        at = start + 2 + min(end + 1, rest.size)
      }

      // A bare team isn't checked, since it may be the town in a dateline.
      [:team(_), :token(:comma), ..] if start > at => at = start + 2
      [word, :token(:comma), ..] if is_aside(word) => at = start + 2
      else => return at
    }
  }
}

pub fn Directory.read(self, caption: Str) -> List<Part> {
  words = tokens.split(frame.without_places(caption))
  found = @find_names(@without_nationalities(@without_credits(words)))
  var parts = List<Part>(), at = 0
  while at < found.size {
    part = found[at]
    at += 1
    if part is :name(bare) {
      var name = copy bare
      take_labels_before(edit name, edit parts)
      if name.is_misspelt and is_called_official(parts, found[at..]) { name.is_misspelt = false }
      at += take_labels_after(edit name, found[at..])
      parts.push(:name(name))
    } else {
      parts.push(part)
    }
  }

  parts
}

// Whether the name is a near spelling of just one player's, and is given with that player's team.
pub fn Name.is_slip_within_team(self) -> Bool {
  @is_misspelt and @similar is [only] and @side == only.side
}

// Tells namesakes apart by the caption's team and then its number, unless that would leave nobody.
pub fn Name.likeliest(self) -> List<Shirt> {
  claim result.is_empty() == @players.is_empty()
  claim every shirt in result { @players.has(shirt) }
  claim every shirt in @players {
    if (@side is none or @side == shirt.side) and (@number is none or @number == shirt.number) {
      result.has(shirt)
    }
  }

  var players = copy @players
  if players.any(shirt => shirt.side == @side) { players.retain(shirt => shirt.side == @side) }
  if players.any(shirt => shirt.number == @number) {
    players.retain(shirt => shirt.number == @number)
  }

  players
}
