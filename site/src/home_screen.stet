// The first screen has the games that someone hosts or plays in.
import calls
import icons { Icon }
import router
import widgets/relative_time { RelativeTime }
import ../../src/games { ListedGame }
import ../../src/seats
import ./board { Thumbnail }
import ./layout { Shell }
import ./lobby { StageBadge }

view HomeScreen() at "/" in Shell {
  live my_games = await Server.games.mine()

  <title>"Your games"</title>
  <main class="flow">
    <header>
      <h1>"Your games"</h1>
      <form class="row" on.submit={await follow_invitation(form)}>
        <div>
          <input
            name="code"
            aria-label="Invitation code"
            placeholder="Invitation code"
            required
            autocomplete="off"
          />
        </div>
        <button>"Find the game"</button>
      </form>
      <a class="button primary" href="/host"><Icon name={icons.plus}/>"Host a game"</a>
    </header>
    if @my_games.is_empty() {
      <p class="empty">"No games yet. Host one, or open an invitation from your facilitator."</p>
    }
    <ul class="games">
      for listed in @my_games { <GameCard listed={listed}/> }
    </ul>
  </main>
}

// Someone may paste the whole link, and a chat may have added to its end.
fn follow_invitation(code: Text) {
  (front, end) = code.trim().cut_text("/join/")
  typed = (end else front).cut('?').0.cut('#').0.replace("/", "")
  if typed.is_empty() {
    fail calls.invalid("Enter the code that your facilitator gave you.")
  }

  _ = await Server.seats.invitation(typed)
  router.push("/join/{typed}")
}

view GameCard(listed: ListedGame) {
  <li>
    <a class="card tile" href="/games/{listed.id}">
      <Thumbnail valley={listed.valley}/>
      <h3>{listed.title}</h3>
      <div class="row">
        if listed.stage is :bargaining and listed.waiting_count > 0 {
          <span class="badge warning">"{listed.waiting_count} to answer"</span>
        } else {
          <StageBadge stage={listed.stage}/>
        }
        <span>
          if listed.my_village is some(name) { "You play {name}" } else { "You facilitate" }
        </span>
      </div>
      <small class="muted">
        "Hosted by {listed.facilitator}, "
        <RelativeTime at={listed.hosted_at} is_past={true}/>
      </small>
    </a>
  </li>
}
