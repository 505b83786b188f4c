import ./names { Directory }
import ./tests/helpers/sample

// Shows the activity of each name in order.
fn activities(sentence: Str) -> Text {
  shown: List<Text> = read(Directory(sample.record()).read(sentence))
    .map(mention => match mention.activity {
      :unstated => "-"
      :off_field => "off"
      :playing => "playing"
      :event(deed, :live) => deed.name
      :event(deed, timing) => "{deed.name} {timing.name}"
    })

  shown.join(", ")
}

test activities {
  "Silvera (9) scores past Rovers keeper Hartl"        => "goal, playing"
  "Silvera, left, celebrates with Berg and Mori after scoring" => "goal, -, -"
  "Berg congratulates Silvera after scoring"           => "-, goal"
  "Berg hugs Silvera after scoring"                    => "-, -"
  "Berg and Silvera celebrate after scoring"           => "-, -"
  "Berg celebrates Silvera's goal"                     => "-, goal"
  "Berg celebrates after Silvera scored"               => "-, goal"
  "Berg celebrates with Silvera after he scored"       => "-, -"
  "Hartl looks on as Silvera scores"                   => "-, goal"
  "Hartl reacts after Harbour scored"                  => "-"
  "Hartl dives and Harbour scores"                     => "-"
  "Silvera outfoxes Reed to score"                     => "goal, -"
  "Silvera shoots, Hartl saves"                        => "playing, playing"
  "Silvera's teammate scores"                          => "-"
  "Silvera fails to score"                             => "playing"
  "Silvera scores, but it is ruled out"                => "playing"
  "Hartl stops Silvera from scoring"                   => "playing, playing"
  "Silvera, who scored the opener, is tackled by Reed" => "playing, playing"
  "Silvera scored twice"                               => "goal recalled"
  "Silvera shoots before scoring"                      => "playing"
  "Silvera is substituted after scoring"               => "going_off"
  "After scoring, Silvera is substituted"              => "going_off"
  "Berg comes on to score"                             => "goal"
  "Berg shoots after coming on"                        => "playing"
  "Berg replaces Silvera"                              => "coming_on, going_off"
  "Berg replaced Silvera"                              => "coming_on recalled, going_off recalled"
  "Silvera replaced by Berg"                           => "going_off, coming_on"
  "Dunn replaces Silvera with Berg"                    => "-, going_off, -"
  "Berg waits to come on"                              => "-"
  "Reed and Kamara are booked"                         => "booking, booking"
  "Reed was booked"                                    => "booking recalled"
  "Reed is booked after fouling Long"                  => "booking, -"
  "Reed reacts after being sent off"                   => "dismissal aftermath"
  "Long looks on and Reed is sent off"                 => "-, dismissal"
  "The referee shows a red card to Reed"               => "dismissal"
  "Reed and Long battle for the ball"                  => "playing, playing"
  "Silvera sits on the bench after being substituted"  => "going_off recalled"
  "Silvera watches from the bench as Berg shoots"      => "off, playing"
  "Long crosses for Silvera to score"                  => "-, goal"
  "Long joins Silvera after scoring"                   => "-, goal aftermath"
  "Silvera makes it 1-0"                               => "goal"
  "Silvera shoots at Hartl's goal"                     => "playing, -"
  "Silvera shoots on his way to scoring"               => "playing"
  "Silvera scores twice"                               => "goal recalled"
  "Hartl stands by the nets"                           => "-"
  "Long applauds scores of fans"                       => "-"
  "Long watches Kamara being booked"                   => "-, booking"
  "Reed is later sent off"                             => "dismissal recalled"
  "Reed, booked in the first half, shoots"             => "playing"
  "Berg, replacing Silvera, shoots"                    => "playing, -"
  "Long argues with Reed, sent off for a foul"         => "-, -"
  "Silvera shoots, cheered from the bench"             => "-"
  "Tanner saves during the warm-up"                    => "-"
  "Reed scores in the penalty shoot-out"               => "-"
  "Reed scored last week"                              => "-"
}
