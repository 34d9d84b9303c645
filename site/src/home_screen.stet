// The first screen has someone's games, and the form that hosts another.
import widgets/relative_time { RelativeTime }
import ../../src/games { ListedGame }
import ./layout { Field, Shell }

view HomeScreen() at "/" in Shell {
  live my_games = await Server.games.mine()

  <title>"Your games"</title>
  <main class="flow">
    <h1>"Your games"</h1>
    if @my_games.is_empty() {
      <p class="empty">"No games yet. Host one, or open an invitation from your facilitator."</p>
    }
    <ul class="games">
      for listed in @my_games { <GameCard listed={listed}/> }
    </ul>
    <form
      class="card"
      on.submit={
        _ = await Server.games.host(form)
        form.reset()
      }
    >
      <Field label="Title" name="title" required autocomplete="off"/>
      <button class="primary">"Host a game"</button>
    </form>
  </main>
}

view GameCard(listed: ListedGame) {
  <li class="card">
    <h3>{listed.title}</h3>
    <small class="muted">
      "Hosted by {listed.facilitator}, "
      <RelativeTime at={listed.hosted_at} is_past={true}/>
    </small>
  </li>
}
