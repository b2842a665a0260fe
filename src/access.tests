import calls { Seen }
import server/access_test { Customer }
import server/scenarios { anonymous }
import server/two_worlds
import ../share/needs { Needs }
import ./account { joined, signed_in }
import ./company { fill_in, playing }
import ./main { play }
import ./people { invited }
import ./pieces { PieceDetails }
import ./sections { details_of }
import ./standard_orchestra
import ./instruments
import ./entries

// The whole orchestra works on the same data, so what this tests is the roles. It finds each export
// by itself, and fails if a player or someone who has left can use one that isn't listed for them.
test "each role can use only its own routes" with scenarios {
  set_time_limit(5m)
  access_test.run(play, set_up_users, [:shared("/*")])
}

// This plays a scene twice, changing only a secret, and fails if any route then sends an outsider
// something different.
test "only a stage manager can tell what someone's email address is" with scenarios {
  set_time_limit(5m)
  two_worlds.run(play, worlds => {
    (admin, (bo, _)) = (signed_in("admin"), invited("bo"))
    _ = worlds.secretly_either(
      owner: admin,
      outsiders: [bo, anonymous()],
      () => admin.post_call(Server.people.invite("Ann", "ann@example.com", :player)),
      () => admin.post_call(Server.people.invite("Ann", "amy@example.com", :player)),
    )
    _ = bo.post_call(Server.standard_orchestra.set_up())
    _ = anonymous().post_call(Server.standard_orchestra.set_up())
  })
}

// List what a lower role may use after `except`, so that a route that's added later is refused too.
const only_for_admins = """
  /_calls/people/* except /_calls/people/list /_calls/people/invite /_calls/people/withdraw
  /_calls/people/set_disabled
  """

const not_for_players = """
  /_calls/* except /_calls/account/* /_calls/reset/* /_calls/session /_calls/sign_out
  /_calls/pieces/list /_calls/pieces/one /_calls/sections/list /_calls/instruments/list
  /_calls/entries/sheet /_calls/programs/list /_calls/programs/one /_calls/cue_sheet/of_program
  /_calls/packing/of_program /_calls/duties/mine /_calls/duties/blank_count /_calls/packing/of_tour
  """

const not_for_leaders = "{not_for_players} /_calls/entries/* /_calls/instruments/add"

const not_for_visitors = """
  /_calls/* except /_calls/account/join /_calls/account/sign_in /_calls/reset/* /_calls/session
  /_calls/sign_out
  """

// This is called for each of two players, on one server. If the test can't make an export work, it
// prints a line to add here.
fn set_up_users(name: Str) -> Customer {
  (player, admin) = (joined(name), signed_in("admin"))
  (manager, _) = invited("manager-{name}", :stage_manager)
  (leaver, leaver_id) = invited("left-{name}", :stage_manager)
  admin.send(Server.people.set_disabled(leaver_id, true))
  signed_out = signed_in(name)
  expect signed_out.post("/_calls/sign_out", "").status() == 204
  leader = leader_with_entries(manager, name)
  Customer {
    people: [copy leader, copy player],
    staff: [admin, copy manager],
    staff_only: ["/_calls/people/*"],
    refused: [
      (signed_out, not_for_visitors),
      (leaver, not_for_visitors),
      (player, not_for_players),
      (leader, not_for_leaders),
      (manager, only_for_admins),
    ],
  }
}

fn leader_with_entries(manager: scenarios.TestClient, name: Str) -> scenarios.TestClient {
  (leader, leader_id) = invited("leader-{name}")
  section = manager.send(Server.sections.add(details_of("{name} horns", :brass, [leader_id])))
  piece = manager.send(Server.pieces.add(PieceDetails { title: "{name} suite", composer: name }))
  alphorn = leader.send(Server.instruments.add("{name} alphorn"))
  leader.send(Server.entries.mark_tacet(piece, section))
  leader.send(Server.entries.clear(piece, section, Seen.of(some(Needs { players: 0 }))))
  fill_in(leader, piece, section, playing(1, alphorn, 1))
  leader
}
