// One line of a list of seats: a village, its player and its price alone.
import ../../share/groups { Group, VillageNumber }
import ../../share/survey { Survey }
import ../../src/seats { Seat }
import ./board { Emblem }

// `children` are the row's buttons.
pub view SeatRow(number: VillageNumber, seat: Seat, survey: Survey, children: view()) {
  <li>
    <Emblem number={number} name={seat.village}/>
    <div>
      <strong>{seat.village}</strong>
      <small>"{seat.player else "No player yet"} · {survey.price(Group.only(number))} alone"</small>
    </div>
    children()
  </li>
}
