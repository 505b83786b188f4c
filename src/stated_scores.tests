import ./names { Directory }
import ./tests/helpers/sample

fn stages(sentence: Str) -> Text {
  shown: List<Text> = read(Directory(sample.record()).read(sentence)).map(stated => {
    if stated.leader is some(side) { "{stated.stage.name} {side.name}" } else { stated.stage.name }
  })

  shown.join(", ")
}

test stages {
  "Harbour won 3-1"                                    => "full_time home"
  "Harbour won the match 3-1"                          => "full_time home"
  "Long shoots at the match 3-1"                       => "unclear"
  "Rovers lost 1-3"                                    => "full_time home"
  "Harbour beat Rovers 3-1"                            => "full_time home"
  "Long in Harbour's 3-1 win"                          => "full_time home"
  "Long in Harbour's 3-1 defeat of Rovers"             => "full_time"
  "Final score: Rovers 1-3 Harbour"                    => "full_time home"
  "Harbour won 3-1 after a half-time talk"             => "full_time home"
  "Harbour won 3-1 after it was 1-1 at half-time"      => "full_time home, half_time"
  "The first half ended 1-1"                           => "half_time"
  "Silvera scores to make it 1-0 before half-time"     => "after_goal"
  "Silvera celebrates after giving Harbour a 1-0 lead" => "after_goal home"
  "Silvera puts Rovers 1-0 up"                         => "after_goal away"
  "Silvera, who scored to make it 1-0, shoots"         => "earlier"
  "Harbour lead Rovers 2-1"                            => "current home"
  "Long shoots at 1-1"                                 => "current"
  "Long shoots with his side 1-0 up"                   => "current"
  "Long shoots with the score 1-0"                     => "unclear"
  "Long shoots (2-1)"                                  => "unclear"
  "Rovers come from 1-0 down"                          => "earlier"
  "Harbour won 5-2 on aggregate"                       => ""
  "Harbour, 2-0 winners in March"                      => ""
  "The fair of May 9-10"                               => ""
  "Rovers won 2-0 last season"                         => ""
}

test "a score fits in either order, but not with the wrong team ahead" {
  score = Score { home: 3, away: 1 }
  stated = StatedScore { first: 1, second: 3, stage: :full_time, leader: none }
  expect stated.fits(score) and StatedScore { ..stated, leader: :home }.fits(score)
  expect not StatedScore { ..stated, leader: :away }.fits(score)
  expect not StatedScore { ..stated, first: 3 }.fits(score)
}
