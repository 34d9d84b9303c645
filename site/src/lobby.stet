// Who plays which village, before the bargaining opens.
import router
import widgets/dialog
import ../../share/groups { VillageNumber }
import ../../share/survey { Survey }
import ../../src/games { GameView }
import ../../src/maps
import ../../src/seats { Seat }
import ./invitation_parts { InvitationCard }
import ./presses { as_shown }
import ./seat_row { SeatRow }

pub view Lobby(game: GameView, survey: Survey) {
  if game.invitation is some(code) {
    <InvitationCard
      code={code}
      path="/join/{code}"
      on.replace={await Server.seats.replace_invitation(game.id)}
    />
  }
  <section class="card">
    <h2>"Villages and players"</h2>
    <ul class="list seats" tabindex="-1">
      for number, seat in game.seats {
        <SeatRow number={number} seat={seat} survey={survey}>
          <SeatButton game={game} number={number} seat={seat}/>
        </SeatRow>
      }
    </ul>
  </section>
}

view SeatButton(game: GameView, number: VillageNumber, seat: Seat) {
  live is_mine = game.my_village == number

  fn leave() {
    if game.is_facilitator { return await Server.seats.leave(game.id) }
    detail = "You'll need the invitation to come back."
    if await dialog.confirm("Leave this game?", detail: detail, accept: "Leave") {
      await Server.seats.leave(game.id)
      router.push("/")
    }
  }

  fn remove(player: Text) {
    seen = as_shown(seat)
    detail = "They can come back with the invitation, unless you replace it."
    if await dialog.confirm(
      "Remove {player} from {seat.village}?",
      detail: detail,
      accept: "Remove",
    ) {
      await Server.seats.remove_player(game.id, seen)
    }
  }

  fn remove_village() {
    seen = as_shown(seat)
    detail = "The other tables keep it. It can't be put back."
    if await dialog.confirm(
      "Remove {seat.village} from this table?",
      detail: detail,
      accept: "Remove it",
    ) {
      await Server.maps.remove_village(game.id, seen)
    }
  }

  if @is_mine { <span class="badge primary">"You"</span> }
  if game.stage is :not_played { return }
  if @is_mine {
    <button class="small" aria-label="Leave {seat.village}" on.click={await leave()}>
      "Leave"
    </button>
  } else if seat.player is some(player) {
    if game.is_facilitator {
      <button class="small" aria-label="Remove {player}" on.click={await remove(player)}>
        "Free the seat"
      </button>
    }
  } else if game.is_facilitator and game.table is not none {
    if game.seats.size > 2 {
      <button
        class="small"
        aria-label="Remove {seat.village} from this table"
        on.click={await remove_village()}
      >
        "Remove the village"
      </button>
    }
  } else {
    <button
      class="small"
      aria-label="Play {seat.village}"
      on.click={await Server.seats.choose(game.id, game.valley.villages[number])}
    >
      "Play"
    </button>
  }
}
