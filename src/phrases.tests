import ./names { Directory }
import ./tests/helpers/sample

// The roles in the phrase that the text begins with, and how many parts it has.
fn first_phrase(text: Str) -> (Role, Role, Int)? {
  parts = Directory(sample.record()).read(text)
  (found, matched) = try find(parts, 0)
  (found.subject, if matched.name is none { :unstated } else { found.named }, matched.end)
}

test first_phrase {
  "smiles"                               => none
  "scores twice"                         => (:deed(:goal), :unstated, 1)
  "scores past Rovers' keeper Hartl (1)" => (:deed(:goal), :playing, 3)
  "scores an own goal"                   => (:deed(:own_goal), :unstated, 4)
  "celebrates his goal"                  => (:deed(:goal), :unstated, 3)
  "celebrates his second goal"           => (:deed(:goal), :unstated, 4)
  "celebrates his side's goal"           => none
  "shown a second yellow card"           => (:deed(:dismissal), :unstated, 5)
  "shows Reed a yellow card"             => (:unstated, :deed(:booking), 5)
  "replaced by Berg"                     => (:deed(:going_off), :deed(:coming_on), 3)
  "replaces his boot"                    => none
  "comes off the bench"                  => (:unstated, :unstated, 4)
}
