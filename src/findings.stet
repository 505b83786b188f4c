// What can be wrong with a caption, and what can be suggested in its place.
import ./names { Name }
import ./presence { Conflict }
import ./record { Score, Shirt, Side }
import ./stated_scores { StatedScore }

// A wrong number or team holds the players whom the name may mean. `absence` is why the only one
// of them probably isn't in the picture at all.
pub type Problem =
  | wrong_number(Name, List<Shirt>, absence: Conflict?)
  | wrong_team(Name, List<Shirt>)
  | impossible(Shirt, Conflict)
  | unknown_player(Name)
  | wrong_score(StatedScore, possible: List<Score>)

pub type Correction = number(Int) | team(Side) | player(Shirt) | score(Score)

// `wearer` is offered beside a corrected number, in case it's the name that's wrong.
pub data Finding { problem: Problem, correction: Correction?, wearer: Shirt? = none }
