// Helpers that set up a game outside a class. Most are on Three Farms, where the villages would pay
// 90, 100 and 60 alone, the pairs 120, 140 and 150, and all three 170.
import calls { Seen }
import test_tabs { BrowserTab }
import server/scenarios { TestClient }
import ../../share/groups { Group }
import ../../share/proposals { Status }
import ../../share/samples { Sample }
import ../../share/terms { Share, Terms }
import ../../share/valleys { Village }
import ../account { joined }
import ../deals
import ../games
import ../hosting
import ../seats

with scenarios

// The villages of Three Farms, where they start.
pub const ashby = Village { name: "Ashby", square: 32 }
pub const brook_end = Village { name: "Brook End", square: 70 }
pub const cole_hill = Village { name: "Cole Hill", square: 88 }

// Hosts a game on Three Farms, and returns its id and its invitation.
pub fn hosted(facilitator: TestClient) -> (Text, Text) {
  id = facilitator.send(Server.hosting.host("Dry Valley", :three_farms))
  code = facilitator.send(Server.games.one(id)).invitation else panic("a facilitator gets it")
  (id, copy code)
}

pub fn open_as(member: TestClient, id: Str) {
  member.send(Server.deals.open(id, Seen.of(member.send(Server.games.one(id)).seats)))
}

// Terms for the villages that pay something. `shares` is by village.
pub fn paying(shares: [Share]) -> Terms {
  var group = groups.nobody
  for village, share in shares {
    if share > 0 { group = group.plus(Group.only(village)) }
  }

  Terms.of(group, shares)
}

// Flo facilitates. Ann plays Ashby, Bo plays Brook End, and Cy plays Cole Hill.
pub data SampleGame {
  id: Text,
  code: Text,
  flo: TestClient,
  ann: TestClient,
  bo: TestClient,
  cy: TestClient,
}

pub fn seated_game() -> SampleGame {
  (flo, ann, bo, cy) = (joined("flo"), joined("ann"), joined("bo"), joined("cy"))
  (id, code) = hosted(flo)
  _ = ann.send(Server.seats.join(code, ashby))
  _ = bo.send(Server.seats.join(code, brook_end))
  _ = cy.send(Server.seats.join(code, cole_hill))
  SampleGame { id, code, flo, ann, bo, cy }
}

pub fn open_game() -> SampleGame {
  game = seated_game()
  open_as(game.flo, game.id)
  game
}

pub fn SampleGame.propose(self, player: TestClient, shares: [Share]) -> Int {
  player.send(Server.deals.propose(@id, paying(shares)))
}

pub fn SampleGame.tab_of(self, member: TestClient) -> BrowserTab { member.open_tab("/games/{@id}") }

pub fn SampleGame.statuses(self) -> List<Status> {
  @flo.send(Server.games.one(@id)).proposals.map(proposal => proposal.status)
}

// Returns the game's id and its players. The first of them is its facilitator too.
pub fn open_game_on(map: Sample) -> (Text, List<TestClient>) {
  villages = map.valley().villages
  players = List.filled_by(villages.size, i => joined("player-{i}"))
  id = players[0].send(Server.hosting.host("Seminar", map))
  code = players[0].send(Server.games.one(id)).invitation else panic("a facilitator gets it")
  for i, player in players { _ = player.send(Server.seats.join(code, villages[i])) }
  open_as(players[0], id)
  (id, players)
}
