// The first screen has the games and classes that someone hosts or plays in.
import calls
import icons { Icon }
import router
import widgets/relative_time { RelativeTime }
import ../../src/class_seats
import ../../src/classes { ListedClass }
import ../../src/games { ListedGame }
import ../../src/seats
import ./board { Thumbnail }
import ./layout { Shell }
import ./stage_badge { StageBadge }

type Card = game(ListedGame) | class(ListedClass)

// Its time, and then its id.
fn Card.order(self) -> (Moment, Text) {
  match self {
    :game(listed) => (listed.hosted_at, copy listed.id)
    :class(listed) => (listed.hosted_at, copy listed.id)
  }
}

view HomeScreen() at "/" in Shell {
  live my_games = await Server.games.mine()
  live my_classes = await Server.classes.mine()
  live cards = (@my_games.map(it => Card.game(it)) + @my_classes.map(it => Card.class(it)))
    .sorted_by(card => card.order())
    .reversed()

  <title>"Your games"</title>
  <main class="flow">
    <header>
      <h1>"Your games"</h1>
      <form class="row" on.submit={await follow_invitation(form)}>
        <div>
          <input
            name="code"
            aria-label="Invitation code"
            placeholder="Invitation code"
            required
            autocomplete="off"
          />
        </div>
        <button>"Find the game"</button>
      </form>
      <a class="button" href="/host/class"><Icon name={icons.users}/>"Host a class"</a>
      <a class="button primary" href="/host"><Icon name={icons.plus}/>"Host a game"</a>
    </header>
    if @cards.is_empty() {
      <p class="empty">"No games yet. Host one, or open an invitation from your facilitator."</p>
    }
    <ul class="games">
      for card in @cards key card.order().1 {
        match card {
          :game(listed) => <GameCard listed={listed}/>
          :class(listed) => <ClassCard listed={listed}/>
        }
      }
    </ul>
  </main>
}

// Someone may paste the whole link, and a chat may have added to its end.
fn follow_invitation(code: Text) {
  (front, end) = code.trim().cut_text("/join/")
  typed = (end else front).cut('?').0.cut('#').0.replace("/", "")
  if typed.is_empty() {
    fail calls.invalid("Enter the code that your facilitator gave you.")
  }

  _ = await Server.seats.invitation(typed) catch refusal {
    if refusal.kind is not :not_found { fail refusal }
    _ = await Server.class_seats.invitation(typed) catch other {
      fail if other.kind is :not_found { refusal } else { other }
    }

    return router.push("/classes/join/{typed}")
  }

  router.push("/join/{typed}")
}

view GameCard(listed: ListedGame) {
  <li>
    <a class="card tile" href="/games/{listed.id}">
      <Thumbnail valley={listed.valley}/>
      <h3>{listed.title}</h3>
      <div class="row">
        if listed.stage is :bargaining and listed.waiting_count > 0 {
          <span class="badge warning">"{listed.waiting_count} to answer"</span>
        } else {
          <StageBadge stage={listed.stage}/>
        }
        <span>
          if listed.my_village is some(name) { "You play {name}" } else { "You facilitate" }
          if listed.table_number is some(number) { " at table {number}" }
        </span>
      </div>
      <small class="muted">
        "Hosted by {listed.facilitator}, "
        <RelativeTime at={listed.hosted_at} is_past={true}/>
      </small>
    </a>
  </li>
}

view ClassCard(listed: ListedClass) {
  <li>
    <a class="card tile" href="/classes/{listed.id}">
      <Thumbnail valley={listed.valley}/>
      <h3>{listed.title}</h3>
      <div class="row">
        if listed.has_ended { <span class="badge success">"Ended"</span> }
        <span>"A class of {listed.table_count} tables"</span>
      </div>
      <small class="muted">
        "Hosted by you, " <RelativeTime at={listed.hosted_at} is_past={true}/>
      </small>
    </a>
  </li>
}
