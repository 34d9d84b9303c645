// Where an invitation leads.
import router
import ../../share/survey { Survey }
import ../../share/valleys { Village }
import ../../src/seats
import ./invitation_parts { InvitationHeading, InvitationMap }
import ./layout { Shell }
import ./seat_row { SeatRow }

view JoinScreen(code: Text) at "/join/{code}" in Shell {
  live invitation = await Server.seats.invitation(code)
  live valley = @invitation.valley
  live survey = Survey(@valley)

  fn join(village: Village) {
    id = await Server.seats.join(code, village)
    router.replace("/games/{id}")
  }

  <title>"Join {@invitation.title}"</title>
  <main class="game">
    <InvitationHeading
      title={@invitation.title}
      facilitator={@invitation.facilitator}
    ></InvitationHeading>
    <InvitationMap valley={@valley}>
      <section class="card">
        <h2>"Choose your village"</h2>
        if @invitation.game_id is some(id) {
          <p class="alert"><a href="/games/{id}">"You're already in this game. Go to it."</a></p>
        } else if @invitation.seats.all(seat => seat.player is not none) {
          <p class="alert warning">"No village is free. Ask the facilitator to add one."</p>
        }
        <ul class="list seats" tabindex="-1">
          for number, seat in @invitation.seats {
            <SeatRow number={number} seat={seat} survey={@survey}>
              if seat.player is none {
                <button
                  aria-label="Play {seat.village}"
                  on.click={await join(@valley.villages[number])}
                >
                  "Play"
                </button>
              }
            </SeatRow>
          }
        </ul>
      </section>
    </InvitationMap>
  </main>
}
