// Drops the nationality from "Harbour's South Korean midfielder" before names are found.
part of names

// Capitals show most nationalities. These lists are for when they can't, as in a caption that's all
// in one case, or when a player is called French.
const nationality_endings = ["ian", "ean", "can", "ese", "ayan"]

const nationality_words = [
  "english", "scottish", "welsh", "irish", "british", "french", "german", "dutch", "spanish",
  "danish", "swedish", "finnish", "polish", "turkish", "greek", "swiss", "czech", "slovak",
  "icelandic", "cypriot", "kosovan", "montenegrin", "argentine", "venezuelan", "honduran",
  "angolan", "kenyan", "burkinabe", "iraqi", "israeli", "qatari", "saudi", "uzbek", "thai", "us",
  "zealand", "ireland", "coast", "tobago", "herzegovina", "born",
]

const nationality_openings = [
  "north", "northern", "south", "central", "new", "costa", "sierra", "cape", "ivory", "equatorial",
  "puerto", "franco", "anglo", "republic", "trinidad", "bosnia",
]

// The index after the position, or the run of positions, that starts here. With none, that's `at`.
fn position_end(all: [Token], at: Int) -> Int {
  var next = at, end = at
  loop {
    key = key_at(all, next)
    if is_two_word_position(key, key_at(all, next + 1)) {
      next += 2
    } else if titles.has(key) or other_positions.has(key) or officials.has(key) {
      next += 1
    } else if descriptions.has(key) {
      next += 1
      continue
    } else {
      return end
    }

    end = next
  }
}

fn ends_nationality(key: Str) -> Bool {
  nationality_words.has(key)
    or (key.size > 4 and nationality_endings.any(end => key.ends_with(end)))
}

// Any other "and" may join two players, as in "Rovers' Bloggs and Brazilian forward Silvera".
fn joins_nationality(all: [Token], at: Int) -> Bool {
  previous = key_at(all, at - 1)
  match key_at(all, at) {
    "of" | "divoire" => true
    "the" => previous is "of" | "and"
    "and" => previous is "trinidad" | "bosnia" | "antigua" | "antiguan" | "kitts" | "tome"
      or key_at(all, at + 2) == "grenadines"
      or nationality_words.has(previous)
      or previous.ends_with("ian")
    else => false
  }
}

fn Directory.has_player_at(self, all: [Token], at: Int) -> Bool {
  match all[at..] {
    [:comma, :word(word), ..] | [:word(word), ..] =>
      word.is_capitalized or @players.has(word.key) or @first_names.has(word.key)
    [:number(_) | :number_after_name(_), ..] => true
    else => false
  }
}

// How many words at the start of `rest` are a nationality with a position after it.
fn Directory.nationality_length(self, rest: [Token]) -> Int {
  var are_listed = true, are_capitalized = true, has_player = false
  for at, token in rest {
    :word(word) = token else break
    end = position_end(rest, at)
    if at > 0 and end > at {
      is_listed = are_listed and ends_nationality(key_at(rest, at - 1))
      stands_out = are_capitalized and not has_player and not word.is_capitalized
      is_nationality = if @has_player_at(rest, end) {
        is_listed or stands_out
      } else {
        is_listed and not has_player
      }

      return if is_nationality { at } else { 0 }
    }

    if at > 0 and not has_player and joins_nationality(rest, at) { continue }
    if not ends_nationality(word.key) and not nationality_openings.has(word.key) {
      are_listed = false
    }

    if not (word.is_capitalized or word.key == "born") or is_common(word.key) {
      are_capitalized = false
    }

    if @players.has(word.key) { has_player = true }
    if not are_listed and not are_capitalized { break }
  }

  0
}

// If a team's name starts at this index, returns the index after it and any 's.
fn Directory.team_end(self, all: [Token], at: Int) -> Int? {
  if not @teams.has(key_at(all, at)) { return none }
  end = at + if @known_name(all[at..], false) is some((:team(_), size)) { size } else { 1 }
  end + Int(key_at(all, end) == tokens.possessive)
}

fn describes_player(token: Token) -> Bool {
  token is :number(_)
    or (token is :word(word) and (titles.has(word.key) or descriptions.has(word.key)))
}

fn Directory.without_nationalities(self, all: [Token]) -> List<Token> {
  var kept = List<Token>(), at = 0, follows_team = false
  while at < all.size {
    size = if follows_team { @nationality_length(all[at..]) } else { 0 }
    if size > 0 {
      at += size
      continue
    }

    team_end = @team_end(all, at)
    follows_team = team_end is not none or (follows_team and describes_player(all[at]))
    end = team_end else (at + 1)
    kept.extend(all[at..end])
    at = end
  }

  kept
}
