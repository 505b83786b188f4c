// Tries single captions on made-up matches, for a number that comes with a team.
import random
import /src/findings { Finding }
import /src/record { Shirt, Side }
import ../helpers/game { Game }
import ../helpers/made_up

// @ is the player, & their team by the caption, # their number if there's one, and * what they do.
const with_team = ["&'s @ # *", "@ # of & *", "&'s @ smiles. @ # *", "@ # *. &'s @ smiles"]

fn suggested_from(found: [Finding], side: Side) -> List<Shirt> {
  offered = found.filter_map(finding => {
    if finding.correction is some(:player(shirt)) { shirt } else { finding.wearer }
  })

  offered.filter(shirt => shirt.side == side)
}

test "where a caption gives a player's team, no number gets an opponent suggested" (seed: Int) {
  var rng = random.new(seed)
  game = Game.draw(edit rng)
  for _ in 0..10 {
    for action in ["scores", "is booked", "is sent off", "is substituted", "comes on", "shoots"] {
      player = rng.below(made_up.player_count)
      team = if rng.chance(0.7) { player } else { rng.below(made_up.player_count) }
      opponents: Side = if team < 15 { :away } else { :home }
      time = if rng.chance(0.5) { none } else { game.any_time(edit rng) }
      caption = with_team[rng.below(with_team.size)]
        .replace("@", made_up.surname(player))
        .replace("&", made_up.team_name(team))
        .replace("*", action)
      anyway = suggested_from(game.findings(time, caption.replace("#", "")), opponents)
      numbered = game.findings(time, caption.replace("#", "({rng.between(1, 15)})"))
      expect suggested_from(numbered, opponents).all(shirt => anyway.has(shirt))
    }
  }
}
