// One game.
import ../../share/survey { Survey }
import ../../src/games
import ./board { Board, Legend, Pipes, Places }
import ./layout { Shell }
import ./lobby { Lobby }
import ./map_editor { MapEditor }

view GameScreen(id: Text) at "/games/{id}" in Shell {
  live game = await Server.games.one(id)

  // The survey is only worked out again when the map changes, and not after every move.
  live valley = @game.valley
  live survey = Survey(@valley)

  <title>{@game.title}</title>
  <main class="game">
    <header>
      <h1>{@game.title}</h1>
      <span class="muted">"Facilitated by {@game.facilitator}"</span>
    </header>
    <div class="table">
      <figure>
        if @game.is_facilitator {
          <MapEditor game={@game} pipes={@survey.network(@valley.everyone())}/>
        } else {
          <Board ground={@valley.ground} role="img" aria-label="The map">
            <Pipes pipes={@survey.network(@valley.everyone())}/>
            <Places valley={@valley}/>
          </Board>
        }
        <figcaption>
          <p>"One network for every village costs {@survey.price(@valley.everyone())} crowns."</p>
          <Legend/>
        </figcaption>
      </figure>
      <div class="panel"><Lobby game={@game} survey={@survey}/></div>
    </div>
  </main>
}
