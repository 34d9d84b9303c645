import calls { Seen }
import server/access_test { Customer }
import server/scenarios { Reply, TestClient, anonymous }
import server/two_worlds
import ../share/samples { Sample }
import ../share/valleys { Terrain, Village }
import ./account { joined, namesake, signed_in }
import ./class_seats
import ./classes
import ./comparison
import ./helpers/sample_classes { hosted_class }
import ./helpers/sample_games { ashby, brook_end, cole_hill, hosted, open_as, paying }
import ./hosting { Title }
import ./deals
import ./main { play }
import ./maps
import ./people { invited }
import ./seats { Seat }
import ./games
import ./talk { RemarkText }

// This fails if a user can see or change what's another's, or use what's only for staff. It finds
// each export by itself. Whatever the app is meant to share is listed here.
test "each route keeps users apart" with scenarios {
  set_time_limit(5m)
  access_test.run(play, set_up_users, [
    :shared("/_calls/account/join"),
    :shared("/_calls/reset/*"),
    :shared_input("/_calls/seats/invitation", "code"),
    :shared_input("/_calls/seats/join", "code"),
    :shared_input("/_calls/class_seats/invitation", "code"),
    :shared_input("/_calls/class_seats/join", "code"),
    :shared_input("/_calls/class_seats/join_anywhere", "code"),
  ])
}

// The test above lets a `:shared` route send anything. This one plays a scene twice, changing only
// a secret, and fails if any route then sends an outsider something different.
test "only staff can tell what a member's email address is" with scenarios {
  set_time_limit(5m)
  two_worlds.run(play, worlds => {
    (admin, (bo, _)) = (signed_in("admin"), invited("bo"))
    _ = worlds.secretly_either(
      owner: admin,
      outsiders: [bo, anonymous()],
      () => admin.post_call(Server.people.invite("Ann", "ann@example.com", :member)),
      () => admin.post_call(Server.people.invite("Ann", "amy@example.com", :member)),
    )

    _ = play_a_while(bo, admin)
    _ = hosted_class(bo, 2)
  })
}

test "nobody outside a game can tell that it exists, even an admin" with scenarios {
  set_time_limit(5m)
  two_worlds.run(play, worlds => {
    (ann, bo, mal, admin) = (joined("ann"), joined("bo"), invited("mal").0, signed_in("admin"))
    _ = play_a_while(mal, admin)
    _ = worlds.secretly(owner: ann, outsiders: [mal, admin, anonymous()], () => {
      ann.post_call(Server.deals.end(play_a_while(ann, bo)))
    })

    _ = hosted_class(mal, 2)
  })
}

// The two games have the same title, map, players and invitation. They differ in which Ann
// facilitates, and in their talk. Joining is left out, since that's how the holder sees the rest.
test "an invitation shows a game's title, facilitator's name, map and players, and nothing more"
    with scenarios {
  set_time_limit(5m)
  two_worlds.run(
    play,
    worlds => {
      (ann, other_ann) = (joined("ann"), namesake("ann", "ann2"))
      (bo, holder) = (joined("bo"), invited("mal").0)
      hosted_game = worlds.secretly_either(
        owner: bo,
        outsiders: [copy holder],
        () => set_up_a_game(ann, bo, ["Let's leave Cole Hill out"]),
        () => set_up_a_game(other_ann, bo, ["Hello", "Is anyone there?"]),
      )

      shown = holder.send(Server.seats.invitation(hosted_game.text_at("invitation")))
      expect shown.title == "Dry Valley" and shown.valley == Sample.three_farms.valley()
      expect shown.facilitator == "ann"
      expect shown.seats.map(seat => seat.player else "") == ["bo", "", ""]

      // Even its id would get them no further.
      id = hosted_game.text_at("id")
      expect shown.game_id is none and holder.send(Server.games.mine()).is_empty()
      expect holder.send(Server.games.one(id)) fails e and e.kind is :not_found
      expect holder.send(Server.deals.propose(id, paying([90]))) fails e and e.kind is :not_found
      expect holder.send(Server.hosting.host_class("Mine", 2, :game(id))) fails e
        and e.kind is :not_found
    },
    except: ["POST /_calls/seats/join"],
  )
}

// Returns the game as its facilitator sees it.
fn set_up_a_game(host: TestClient, guest: TestClient, remarks: [Str]) -> Reply {
  (id, code) = hosted(host)
  _ = guest.send(Server.seats.join(code, ashby))
  for text in remarks {
    guest.send(Server.talk.say(id, RemarkText.of(text) else panic("it's short")))
  }

  host.post_call(Server.games.one(id))
}

// Returns the id of a game for two, which has one proposal declined and another open.
fn play_a_while(host: TestClient, guest: TestClient) -> Text {
  (id, code) = hosted(host)
  host.send(Server.maps.remove_village(id, Seen.of(Seat { village: "Cole Hill", player: none })))
  host.send(Server.maps.move_village(id, "Ashby", 43))
  host.send(Server.maps.rename_village(id, "Ashby", "Aston"))
  host.send(Server.seats.choose(id, Village { name: "Aston", square: 43 }))
  _ = guest.send(Server.seats.join(code, brook_end))
  open_as(host, id)
  guest.send(Server.talk.say(id, "Shall we share?"))
  host.send(Server.deals.decline(id, guest.send(Server.deals.propose(id, paying([60, 50])))))
  host.send(Server.deals.accept(id, host.send(Server.deals.propose(id, paying([45, 65])))))
  id
}

// Hosts one class that ends, and one that has a full table waiting.
fn teach(host: TestClient, one: TestClient, other: TestClient, title: Str) {
  for has_ended in [true, false] {
    room = hosted_class(host, 2, title: Title.of(title) else panic("it's short"))
    room.remove_village(1, 2)
    _ = one.send(Server.class_seats.invitation(room.code))
    room.seat(one, 1, "Ashby")
    _ = other.send(Server.class_seats.join_anywhere(room.code))
    if not has_ended { return }
    room.open_full()
    host.send(Server.classes.end(room.id))
    _ = one.send(Server.comparison.of_class(room.id))
  }
}

// List what a lower role may use after `except`, so that a route that's added later is refused too.
const only_for_admins = """
  /_calls/people/* except /_calls/people/list /_calls/people/invite /_calls/people/withdraw
  /_calls/people/set_disabled
  """

// This is called for each of two users, on one server. If the test can't make an export work, it
// prints a line to add here, and a release waits for that.
fn set_up_users(name: Str) -> Customer {
  (user, signed_out, admin) = (joined(name), joined("old-{name}"), signed_in("admin"))
  expect signed_out.post("/_calls/sign_out", "").status() == 204
  ((clerk, _), (leaver, leaver_id)) =
    (invited("clerk-{name}", :staff), invited("left-{name}", :staff))
  (id, code) = hosted(user)
  _ = user.send(Server.seats.invitation(code))
  _ = leaver.send(Server.seats.join(code, brook_end))
  _ = user.send(Server.seats.join(code, ashby))
  user.send(Server.seats.choose(id, cole_hill))
  partner = joined("partner-{name}")
  _ = play_a_while(user, partner)
  user.send(Server.deals.end(play_a_while(user, partner)))
  for terrain in Terrain.all { user.send(Server.maps.paint(id, 0, terrain)) }
  hosted_class(user, 2).delete()
  teach(user, partner, joined("pupil-{name}"), name)
  Customer {
    people: [user, partner],
    staff: [copy admin, copy clerk],  // They may see every user's data.
    staff_only: ["/_calls/people/*"],
    refused: [(signed_out, "/_calls/account/my_name"), (clerk, only_for_admins)],
    leavers: [(leaver, admin.new_call(Server.people.set_disabled(leaver_id, true)))],
  }
}
