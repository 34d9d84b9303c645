// What a game's map shows.
import ../../share/groups { Group }
import ../../share/outcomes { terms_for }
import ../../share/proposals { settled }
import ../../share/survey { Survey }
import ../../share/terms { Terms }
import ../../src/games { GameView }
import ./deal_map { Picture }

// The proposal that's on the map, and the objection to it that's drawn there too.
pub data Focus { number: Int, breakaway: Group? = none }

// The oldest proposal that waits for this person, or else the oldest that's open.
pub fn first_to_answer(game: GameView) -> Focus? {
  waiting = game.proposals.find_where(it => game.my_village is some(mine) and it.waits_for(mine))
  Focus { number: try (waiting else game.proposals.find_where(it => it.status is :open)) }
}

// The deals that bind. Once the game has ended, every other village builds alone.
pub fn built_in(game: GameView, survey: Survey) -> List<Terms> {
  deals = game.proposals.filter(it => it.status is :binds).map(it => copy it.terms)
  if game.stage is not :finished { return deals }
  left_out = game.valley.everyone().minus(settled(game.proposals))
  deals + left_out.members().map(village => terms_for(survey, game.proposals, village))
}

pub fn picture_of(game: GameView, built: List<Terms>, focus: Focus?) -> Picture {
  if focus is some(Focus { number, breakaway }) and game.proposals.get(number) is some(proposal) {
    names = game.valley.names_of(proposal.terms.group)
    caption = "Proposal {number + 1} brings water to {names} for {proposal.terms.total()} crowns."
    return Picture { caption, built, terms: proposal.terms, breakaway }
  }

  caption = if game.stage is :finished {
    "Each deal laid its own pipes, and each figure is what that village paid."
  } else {
    "Each figure is what that village pays in its deal, or else would pay alone."
  }

  Picture { caption, built }
}
