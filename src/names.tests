import ./record_file
import ./tests/helpers/sample

// Shows each name as its players' shirts, and then the number and team that the caption gives.
fn found(caption: Str) -> Text {
  var shown = List<Text>()
  for part in Directory(sample.record()).read(caption) {
    :name(name) = part else continue
    var text = name.players.map(shirt => "{shirt.side.name}{shirt.number}").join("/")
    if name.players.is_empty() { text.add("?{name.text}") }
    if name.number is some(number) { text.add(" #{number}") }
    if name.side is some(side) { text.add(" of {side.name}") }
    shown.push(text)
  }

  shown.join(", ")
}

test found {
  ""                                      => ""
  "Marco Silvera, M. Silvera and Silvera" => "home9, home9, home9"
  "Moller, Ibanez, O'Dowd, van Houten"    => "home8, away9, home11, home4"
  "Lloyd Marsh and Juca"                  => "home17, home10"
  "Pereira, Rui Pereira and J. Pereira"   => "home10/away7, away7, home10"
  "Kenji passes to Marco"                 => "away10, home9"
  "Kenji Moro shoots"                     => "?Kenji Moro"
  "Reed hits a long ball to Long"         => "away4, home6"
  "silvera beats reed"                    => "home9, away4"
  "SILVERA BEATS REED"                    => "home9, away4"
  "Reed beats silvera (9)"                => "away4, home9 #9"
  "Harbour City's striker No. 7 Silvera"  => "home9 #7 of home"
  "Mariners captain Silvera, left, (9)"   => "home9 #9 of home"
  "Tom Reed #4 of Northgate Rovers"       => "away4 #4 of away"
  "Rovers' Reed (4, left), 23, and Mori"  => "away4 #4 of away, away10"
  "Reed, No. 9 Silvera"                   => "away4, home9 #9"
  "Against Rovers Silvera scores"         => "home9"
  "The former Rovers striker Silvera"     => "home9"
}

test "a word that both teams have names neither of them, nor a player" {
  record = record_file.parse(sample.match_json.replace("Northgate Rovers", "Northgate City"))
  expect Directory(record).read("City scores").all(part => part is :token(_))
}

test "a nationality is told from a name" {
  expect found(
    each(
      "Rovers' Faroe Islands forward Silvera",
      "Rovers' Côte d'Ivoire captain Silvera",
      "Rovers' substitute Welsh forward Silvera",
      "Rovers' U.S. forward Silvera",
      "Rovers' French and Algerian forward Silvera",
      "Rovers' Democratic Republic of the Congo forward Silvera",
      "Rovers' Saint Vincent and the Grenadines forward Silvera",
    )
  ) == "home9 of away"
  expect found("Rovers' Bloggs and Brazilian forward Silvera").starts_with("?Bloggs of away")
  expect found("Rovers' Bloggs left defender Long behind") == "?Bloggs of away, home6"
  expect found("Rovers' Joe Bloggs scorer of the opener") == "?Joe Bloggs of away"
  expect found("Rovers' Mori captain Reed") == "away10 of away, away4"
  expect found("ROVERS PUNISH DEFENDER LONG") == "home6"
  expect found("ROVERS' MORI BEATS ITALIAN DEFENDER LONG") == "away10 of away, home6"
}

test "a nationality may also be a player's name, or part of a team's" {
  json = sample.match_json.replace("Ben Long", "Ben French").replace("Northgate", "South")
  directory = Directory(record_file.parse(json))
  nationality = each("French", "South Korean")
  expect directory.read("Harbour's {nationality} forward Silvera")
    == directory.read("Harbour's forward Silvera")
}
