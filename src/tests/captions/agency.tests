// Adds to captions what agencies add, and checks that the report stays as it was.
import random { Rng }
import ../../photos { Photo }
import ../helpers/sample { anchors, photo }
import ../helpers/trial { Trial, pick }

// The whole report but for its quoted captions. It takes the third picture to fix the clock.
fn report_on(minute: Str, caption: Str) -> Text {
  tried = Photo { ..photo(minute, caption), id: "tried" }
  [2, 3].flat_map(count => Trial(anchors()[..count] + [tried]).unquoted(true)).join("\n")
}

const minutes = ["23", "30", "58", "63", "71", "83"]
const teams = ["Harbour City's", "Northgate Rovers'", "Mariners", "Rovers'"]
const positions = ["forward", "midfielder #06", "captain", "centre-back", "attacking midfielder"]

const players = [
  "Marco Silvera", "Silvera (9)", "Okafor", "Tom Reed (7)", "Ben Long", "Pereira", "Joe Bloggs",
  "Slivera", "Daan van Houten", "M. Silvera", "Berg",
]

// Each @ is a player.
const sentences = [
  "@ celebrates after scoring",
  "@ controls the ball",
  "@ shoots",
  "@ scores",
  "@ in action",
  "@ scores to make it 2-1",
  "@ reacts after being sent off",
  "@ vies with @",
  "@ tackles @",
  "@ is replaced by @",
  "@ and @ battle for the ball",
  "@ watches from the bench",
  "@ looks on",
  "@ congratulates @",
  "@ shoots during the warm-up",
  "@ scores in the Coastal Trophy",
  "The referee shows a red card to @",
  "@ shoots. Harbour won 2-1",
  "@ celebrates @'s goal",
  "@ battles for possession",
  "@ goes for a header",
  "@ attempts a shot",
  "@ on the ball",
  "@ holds off @",
  "@ is put under pressure by @",
  "@ the striker shoots",
  "@ controls the ball on the touchline",
]

// A nationality may go at ^, and a place in the frame at |.
fn marked_player(edit rng: Rng) -> Text {
  name = pick(edit rng, players)
  match rng.below(4) {
    0 => "{name}|"
    1 => pick(edit rng, ["{name}| of Harbour City", "{name} of Harbour City|", "{name}| (14)"])
    2 => "{pick(edit rng, teams)} {name}|"
    else => "{pick(edit rng, teams)} ^{pick(edit rng, positions)} {name}|"
  }
}

// A caption that may be right or wrong, and may have been typed without regard to capitals.
fn marked_caption(edit rng: Rng) -> Text {
  var caption = pick(edit rng, sentences)
  while caption.has('@') {
    caption = caption.replace_first("@", marked_player(edit rng))
  }

  if rng.chance(0.5) { caption.add(".") }
  match rng.below(6) {
    0 => caption.lower_ascii()
    1 => caption.upper_ascii()
    else => caption
  }
}

fn unmarked(caption: Str) -> Text { caption.replace("^", "").replace("|", "") }
fn plain_caption(edit rng: Rng) -> Text { unmarked(marked_caption(edit rng)) }

const fields = [
  "Soccer Football",
  "Coastal League",
  "Harbour City v Northgate Rovers",
  "Harbour 4-0 Northgate",
  "Quay Road, Porthaven, Britain",
  "St. James' Park",
  "Reed Park",
  "Tom Reed Memorial Trophy",
  "Semi-final, first leg",
  "Round 9",
  "Match No. 12",
  "2025-26",
  "PORTHAVEN, ENGLAND",
]

const dates = [
  "May 9, 2026",
  "9 May 2026",
  "MAY 09",
  "Saturday, May 9th, 2026",
  "Sept. 9, 2026",
  "2026-05-09",
  "09/05/2026",
  "9.5.26",
  "9th of May",
]

fn heading(edit rng: Rng) -> Text {
  dash = pick(edit rng, [" - ", " – ", "—", " -- "])
  named = rng.sample(fields, 1 + rng.below(4)).join(dash)
  "{named}{dash}{pick(edit rng, dates)}{pick(edit rng, [" ", ". ", ": ", dash])}"
}

const agencies = [
  "REUTERS",
  "Action Images via Reuters",
  "AP Photo",
  "Getty Images",
  "EPA-EFE",
  "dpa",
  "PA Wire",
  "picture alliance",
  "USA TODAY Sports",
  "Coastal Picture Agency",
  "Agence France-Presse",
]

const photographers = [
  "Jo Lee", "Sam Reed", "Marco Silvera", "J. Berg", "Ann van Houten", "Maria de la Cruz", "JO LEE",
  "May Ball-O'Dowd",
]

fn credit(edit rng: Rng) -> Text {
  agency = pick(edit rng, agencies)
  photographer = pick(edit rng, photographers)
  text = pick(edit rng, [
    "{agency}/{photographer}",
    "{agency} / {photographer}",
    "Photo: {photographer}",
    "PHOTO: {photographer}/{agency}",
    "Photo by {photographer}",
    "Photo by {photographer} for {agency}",
  ])

  pick(edit rng, [" {text}", " {text}.", " ({text})"])
}

test "a heading changes nothing" (seed: Int) {
  var rng = random.new(seed)
  minute = pick(edit rng, minutes)
  plain = plain_caption(edit rng)
  headed = heading(edit rng) + plain
  Log.line("{headed}")
  expect report_on(minute, headed) == report_on(minute, plain)
}

test "a caption that only looks like a heading is still checked" {
  caption = each(
    "Silvera shoots - May 9, 2026",
    "SILVERA SHOOTS - QUAY ROAD - MAY 9, 2026.",
    "Silvera shoots - Quay Road - May 9, 2026. Harbour won 3-1.",
    "Soccer - May 9, 2026 - Silvera shoots - May 9, 2026",
    "Silvera shoots on May 9, 2026 at Quay Road",
    "SILVERA SHOOTS - 4-4-2 AT QUAY ROAD",
  )

  expect report_on("83", caption) == report_on("83", "Silvera shoots")
  expect report_on("83", "FILE - Bloggs (9) smiles - May 9, 2026, in Porthaven").contains("Bloggs")
}

test "a heading's date is found after a comma or a season, and a dateline may follow it" {
  headed = each(
    "Soccer - Coastal League - Quay Road, Britain, May 9, 2026 Silvera shoots",
    "Soccer—2025-26—9th of May: Silvera shoots",
    "Soccer - May 9, 2026 REED PARK - MAY 09: Silvera shoots",
  )

  expect report_on("83", headed) == report_on("83", "Silvera shoots")
}

test "a credit changes nothing, with or without a heading" (seed: Int) {
  var rng = random.new(seed)
  minute = pick(edit rng, minutes)
  plain = plain_caption(edit rng)
  credited = (if rng.chance(0.5) { heading(edit rng) } else { "" }) + plain + credit(edit rng)
  Log.line("{credited}")
  expect report_on(minute, credited) == report_on(minute, plain)
}

test "an agency of any name is dropped after an action or a full stop" {
  plain = each("Long controls the ball", "long shoots", "silvera is booked.")
  expect report_on("30", "{plain} Porthaven Evening Echo/Jo Shields") == report_on("30", plain)
  expect report_on("83", "Long shoots Reed Photography/Sam Reed") == report_on("83", "Long shoots")
  expect report_on("30", "Long shoots Photo by Jo Lee. No resale.")
    == report_on("30", "Long shoots")
}

test "a slash or the word photo doesn't hide a mistake" {
  caption = each(
    "Photo: Silvera of Rovers",
    "Quay Road. Photo: Rovers' Silvera",
    "Long poses for a photo by the tunnel and Silvera of Rovers smiles",
    "Long smiles w/ Silvera of Rovers",
    "Harbour/Rovers Silvera of Rovers",
    "Porthaven/Britain, Silvera of Rovers smiles",
    "LONG AND BRAZILIAN/ITALIAN FORWARD SILVERA OF ROVERS",
    "Long shoots. Photo by Jo Lee. Silvera of Rovers looks on.",
  )

  expect report_on("30", caption) == report_on("30", "Rovers' Silvera")
}

const places = [
  " (L)",
  " (R)",
  " (C)",
  " (2nd L)",
  " (left)",
  " (Right)",
  " (2R)",
  " (3-L)",
  " (top R)",
  "(c)",
  " (second from left)",
  " (far right)",
  " (front row, centre)",
  " [L]",
  " (back)",
  " (C-L)",
  "",
]

const nationalities = [
  "English ",
  "Brazilian ",
  "Japanese ",
  "South Korean ",
  "Northern Irish ",
  "French ",
  "Iraqi ",
  "Costa Rican ",
  "Franco-Algerian ",
  "Brazilian/Italian ",
  "New Zealand ",
  "US ",
  "Dutch ",
  "Trinidad and Tobago ",
  "Central African ",
  "Republic of Ireland ",
  "Brazilian-born ",
  "",
]

// Writes a choice at each mark, in the caption's own case if it has just one.
fn filled(edit rng: Rng, marked: Str, mark: Str, choices: [Str]) -> Text {
  var caption: Text = marked
  while caption.contains(mark) {
    caption = caption.replace_first(mark, pick(edit rng, choices))
  }

  if marked == marked.upper_ascii() { return caption.upper_ascii() }
  if marked == marked.lower_ascii() and rng.chance(0.5) { caption.lower_ascii() } else { caption }
}

test "a place in the frame changes nothing" (seed: Int) {
  var rng = random.new(seed)
  minute = pick(edit rng, minutes)
  marked = marked_caption(edit rng)
  placed = unmarked(filled(edit rng, marked, "|", places))
  Log.line("{placed}")
  expect report_on(minute, placed) == report_on(minute, unmarked(marked))
}

test "a nationality changes nothing, alone or with all the rest" (seed: Int) {
  var rng = random.new(seed)
  minute = pick(edit rng, minutes)
  marked = marked_caption(edit rng)
  national = filled(edit rng, marked, "^", nationalities)
  dressed = heading(edit rng) + filled(edit rng, national, "|", places) + credit(edit rng)
  Log.line("{dressed}")
  expect report_on(minute, each(unmarked(national), dressed)) == report_on(minute, unmarked(marked))
}
