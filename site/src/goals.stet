// The steps to a win, and which of them a game has reached.
import ./game { Game }

pub data Goal { text: Text, is_met: Bool }

pub fn progress(played: Game, holds_unaided: [Bool]) -> List<Goal> {
  [
    Goal { text: "A band holds unaided", is_met: holds_unaided.has(true) },
    Goal { text: "First harvest", is_met: played.past.any(year => year.harvest > 0) },
    Goal { text: "Everyone awake", is_met: played.colony.asleep == 0 },
    Goal {
      text: "Harvests that feed all: {played.full_harvests}/{game.harvests_to_win}",
      is_met: played.full_harvests >= game.harvests_to_win,
    },
  ]
}
