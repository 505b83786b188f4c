fn shown(caption: Str) -> Text {
  parts: List<Text> = split(caption).map(token => match token {
    :word(word) => word.key
    :number_after_name(number) => "({number})"
    :number(number) => "#{number}"
    :score(first, second) => "<{first}-{second}>"
    :comma => ","
    :pause => ":"
    :stop => "."
  })

  parts.join(" ")
}

test shown {
  ""                                    => ""
  "Søren Møller, Andrés IBÁÑEZ; Weiß."  => "soren moller , andres ibanez : weiss ."
  "Iba\u{301}n\u{303}ez"                => "ibanez"
  "O’Dowd's cross, Rovers' Lloyd-Marsh" => "odowd 's cross , rovers 's lloyd marsh"
  "'Juca' scores"                       => "juca scores"
  "M. Silvera (9) and Reed (4, left)"   => "m silvera (9) and reed (4) left ,"
  "No. 9, no9, #9, number 9"            => "#9 , #9 , #9 , #9"
  "Silvera, 23, scores (23')"           => "silvera , 23 , scores , 23 ,"
  "2-1, 2 – 1 (10-0)"                   => "<2-1> , <2-1> , <10-0> ,"
  "4-4-2 2026-05-09 26-27 9-5-2026"     => "4 4 2 2026 05 09 26 27 9 5 2026"
  "a 6-1-tall 1-2x"                     => "a 6 1 tall 1 2x"
  "PORT - MAY 9: Reed"                  => "port , may 9 : reed"
}

test "any text can be split" (caption: Text) { expect split(caption).size <= caption.char_count() }
