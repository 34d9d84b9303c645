// The first screen has the games that someone hosts or plays in.
import icons { Icon }
import widgets/relative_time { RelativeTime }
import ../../src/games { ListedGame }
import ./board { Thumbnail }
import ./layout { Shell }

view HomeScreen() at "/" in Shell {
  live my_games = await Server.games.mine()

  <title>"Your games"</title>
  <main class="flow">
    <header>
      <h1>"Your games"</h1>
      <a class="button primary" href="/host"><Icon name={icons.plus}/>"Host a game"</a>
    </header>
    if @my_games.is_empty() {
      <p class="empty">"No games yet. Host one, or open an invitation from your facilitator."</p>
    }
    <ul class="games">
      for listed in @my_games { <GameCard listed={listed}/> }
    </ul>
  </main>
}

view GameCard(listed: ListedGame) {
  <li>
    <a class="card tile" href="/games/{listed.id}">
      <Thumbnail valley={listed.valley}/>
      <h3>{listed.title}</h3>
      <small class="muted">
        "Hosted by {listed.facilitator}, "
        <RelativeTime at={listed.hosted_at} is_past={true}/>
      </small>
    </a>
  </li>
}
