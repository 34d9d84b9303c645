// One game, at whatever stage it has reached.
import ../../share/groups { Group }
import ../../share/proposals { deal_of }
import ../../share/survey { Survey }
import ../../src/games { GameView }
import ../../src/talk
import ./bargaining { Bargaining }
import ./board { Board, Emblem, Legend, Pipes, Places }
import ./game_buttons { GameButtons }
import ./layout { Shell }
import ./lobby { Lobby }
import ./map_editor { MapEditor }
import ./table_talk { TableTalk }

view GameScreen(id: Text) at "/games/{id}" in Shell {
  live game = await Server.games.one(id)
  live remarks = await Server.talk.list(id)

  // The survey is only worked out again when the map changes, and not after every move.
  live valley = @game.valley
  live survey = Survey(@valley)
  live title = @game.table.map(it => "{@game.title}, table {it.number}") else @game.title

  <title>{@title}</title>
  <main class="game">
    <header>
      <hgroup>
        <h1>{@title}</h1>
        <p class="situation" role="status">
          if @game.my_village is some(mine) {
            <Emblem number={mine} name={@game.seats[mine].village}/>
          }
          {situation(@game)}
        </p>
      </hgroup>
      <GameButtons game={@game}/>
    </header>
    if @game.stage is (:setting_up | :not_played) {
      <SettingUp game={@game} survey={@survey}>
        <TableTalk game={@game} remarks={@remarks}/>
      </SettingUp>
    } else {
      <Bargaining game={@game} survey={@survey} remarks={@remarks}/>
    }
  </main>
}

// Tells this person where they stand.
fn situation(game: GameView) -> Text {
  mine = game.my_village else return "You're the facilitator. {next_step(game)}"
  name = game.seats[mine].village
  if deal_of(game.proposals, mine) is some(deal) {
    partners = game.valley.names_of(deal.terms.group.minus(Group.only(mine)))
    how = if partners.is_empty() { "builds alone" } else { "has a deal with {partners}" }
    return "{name} {how}, and pays {deal.terms.shares[mine]} crowns."
  }

  if game.stage is :finished {
    return "The game has ended. {name} has no deal, so it builds alone."
  }

  match game.proposals.count(proposal => proposal.waits_for(mine)) {
    0 => "You play {name}. {next_step(game)}"
    count =>
      "You play {name}. {count.with_noun("proposal waits", "proposals wait")} for your answer."
  }
}

fn next_step(game: GameView) -> Text {
  if game.stage is :finished { return "The game has ended." }
  if game.stage is :bargaining { return "The bargaining is open." }
  if game.stage is :not_played {
    return "Not played: the class ended before this table opened."
  }

  if not game.is_facilitator {
    return "The bargaining opens when {game.facilitator} is ready."
  }

  if game.seats.size < 2 { return "Place at least two villages." }
  match game.seats.count(seat => seat.player is none) {
    0 => "Every village has a player."
    count => "{count.with_noun("village needs", "villages need")} a player."
  }
}

view SettingUp(game: GameView, survey: Survey, children: view()) {
  live everyone = survey.valley.everyone()

  <div class="table">
    <figure>
      if game.is_facilitator and game.table is none {
        <MapEditor game={game} pipes={survey.network(@everyone)}/>
      } else {
        <Board ground={game.valley.ground} role="img" aria-label="The map">
          <Pipes pipes={survey.network(@everyone)}/>
          <Places valley={game.valley}/>
        </Board>
      }
      <figcaption>
        if not @everyone.is_empty() {
          <p>"One network for every village costs {survey.price(@everyone)} crowns."</p>
        }
        <Legend/>
      </figcaption>
    </figure>
    <div class="panel"><Lobby game={game} survey={survey}/>children()</div>
  </div>
}
