// Where a class's invitation leads.
import router
import ../../share/survey { Survey }
import ../../src/class_seats { ClassInvitation }
import ./invitation_parts { InvitationHeading, InvitationMap }
import ./layout { Shell }
import ./seat_row { SeatRow }

view ClassJoinScreen(code: Text) at "/classes/join/{code}" in Shell {
  live invitation = await Server.class_seats.invitation(code)
  live valley = @invitation.valley
  live survey = Survey(@valley)
  live may_pick = @invitation.class_id is none and @invitation.own_seat?.has_opened != true

  // These keep this screen in the history, so that Back leads to the other tables.
  fn join(table_number: Int, village: Text) {
    id = await Server.class_seats.join(code, table_number, village)
    router.push("/games/{id}")
  }

  fn join_anywhere() {
    id = await Server.class_seats.join_anywhere(code)
    router.push("/games/{id}")
  }

  <title>"Join {@invitation.title}"</title>
  <main class="game">
    <InvitationHeading title={@invitation.title} facilitator={@invitation.facilitator}>
      if @invitation.class_id is none {
        <button class="primary end" on.click={await join_anywhere()}>"Seat me anywhere"</button>
      }
    </InvitationHeading>
    <InvitationMap valley={@valley}>
      <InvitationNotice invitation={@invitation}/>
      for table in @invitation.tables {
        <section class="card">
          <h2>"Table {table.number}"</h2>
          <ul class="list seats" tabindex="-1">
            for seat in table.seats {
              number = @valley.villages.find_where(it => it.name == seat.village) else continue
              <SeatRow number={number} seat={seat} survey={@survey}>
                if seat.player is none and @may_pick {
                  <button
                    aria-label="Play {seat.village} at table {table.number}"
                    on.click={await join(table.number, seat.village)}
                  >
                    "Play"
                  </button>
                }
              </SeatRow>
            }
          </ul>
        </section>
      }
    </InvitationMap>
  </main>
}

// Says why this person needn't pick a seat, or can't.
view InvitationNotice(invitation: ClassInvitation) {
  if invitation.class_id is some(id) {
    <p class="alert"><a href="/classes/{id}">"You're this class's facilitator. Go to it."</a></p>
  } else if invitation.own_seat is some(own) {
    <p class="alert">
      <a href="/games/{own.game_id}">
        "You play {own.village} at table {own.table_number}. Go to it."
      </a>
    </p>
  } else if invitation.tables.all(table => table.seats.all(seat => seat.player is not none)) {
    <p class="alert warning">"No village is free at any table."</p>
  }
}
