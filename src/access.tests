import server/access_test { Customer }
import server/scenarios { Reply, TestClient, anonymous, as_user, checkpoint }
import server/two_worlds
import ../share/needs { Needs }
import ./account
import ./entries
import ./halls { HallDetails }
import ./instruments
import ./main { play }
import ./people
import ./programs
import ./reset
import ./running_order
import ./standard_orchestra
import ./testing/accounts { invited, mailed_code, signed_in }
import ./testing/requests {
  add_piece, add_program, add_section, change_hall, clear_entry, fill_in, lending, playing,
}
import ./tours

// The whole orchestra works on the same data, so what this tests is the roles. It finds each export
// by itself, and fails if a player or someone who has left can use one that isn't listed for them.
test "each role can use only its own routes" with scenarios {
  set_time_limit(5m)
  access_test.run(play, set_up_users, [:shared("/*")])
}

// This plays a scene twice, changing only a secret, and fails if any route then sends an outsider
// something different.
test "only a stage manager can tell what someone's email address is" with scenarios {
  set_time_limit(5m)
  two_worlds.run(play, worlds => {
    (admin, (bo, _)) = (signed_in("admin"), invited("bo"))
    _ = worlds.secretly_either(
      owner: admin,
      outsiders: [bo, anonymous()],
      () => admin.post_call(Server.people.invite("Ann", "ann@example.com", :player)),
      () => admin.post_call(Server.people.invite("Ann", "amy@example.com", :player)),
    )
    _ = bo.post_call(Server.standard_orchestra.set_up())
    _ = anonymous().post_call(Server.standard_orchestra.set_up())
  })
}

// In the test above Ann never comes to anyone's notice. Here she leads a section and signs an
// entry, so she's named on most screens, and others are refused her section. Signing in is left to
// that test, since the outsiders would try the password that she chooses here.
test "nor can a player or a leader tell a leader's address" with scenarios {
  set_time_limit(5m)
  two_worlds.run(
    play,
    worlds => {
      (admin, (bo, bo_id), (pat, _)) = (signed_in("admin"), invited("bo"), invited("pat"))
      login = worlds.secretly_either(
        owner: admin,
        outsiders: [copy bo, copy pat, anonymous()],
        () => ann_joins_as(admin, "ann"),
        () => ann_joins_as(admin, "amy"),
      )
      ann = admin.send(Server.people.list()).first_where(it => it.name == "Ann")
        else panic("not listed")
      violas = add_section(admin, "Violas", :strings, [ann.id])
      _ = add_section(admin, "Horns", :brass, [bo_id])
      piece = add_piece(admin, "Pavane", "Ravel")
      _ = add_program(admin, [piece])
      fill_in(as_user("ann").with_login(login), piece, violas, Needs { players: 9 })
      for other in [bo, pat] {
        expect other.post_call(Server.entries.mark_tacet(piece, violas)).status() == 403
        _ = other.post_call(Server.standard_orchestra.set_up())
      }

      _ = anonymous().post_call(Server.standard_orchestra.set_up())
    },
    except: ["POST /_calls/account/sign_in"],
  )
}

fn ann_joins_as(admin: TestClient, mailbox: Str) -> Reply {
  since = checkpoint()
  _ = admin.send(Server.people.invite("Ann", "{mailbox}@example.com", :player))
  new_tab = anonymous()
  new_tab.send(Server.reset.set_password(mailed_code(mailbox, since), "her-own-password"))
  new_tab.post_call(Server.account.sign_in("{mailbox}@example.com", "her-own-password"))
}

// List what a lower role may use after `except`, so that a route that's added later is refused too.
const only_for_admins = """
  /_calls/people/* except /_calls/people/list /_calls/people/invite /_calls/people/withdraw
  /_calls/people/set_disabled
  """

const not_for_players = """
  /_calls/* except /_calls/account/* /_calls/reset/* /_calls/session /_calls/sign_out
  /_calls/pieces/list /_calls/pieces/one /_calls/sections/list /_calls/instruments/list
  /_calls/entries/sheet /_calls/programs/list /_calls/programs/one /_calls/cue_sheet/of_program
  /_calls/packing/of_program /_calls/duties/mine /_calls/duties/blank_count /_calls/packing/of_tour
  /_calls/halls/list /_calls/tours/list /_calls/tours/one /_calls/packing/of_saved_tour
  /_calls/duties/blanks
  """

const not_for_leaders = "{not_for_players} /_calls/entries/* /_calls/instruments/add"

const not_for_visitors = """
  /_calls/* except /_calls/account/join /_calls/account/sign_in /_calls/reset/* /_calls/session
  /_calls/sign_out
  """

// This is called for each of two players, on one server. If the test can't make an export work, it
// prints a line to add here.
fn set_up_users(name: Str) -> Customer {
  (player, admin) = (invited(name).0, signed_in("admin"))
  (manager, _) = invited("manager-{name}", :stage_manager)
  (leaver, leaver_id) = invited("left-{name}", :stage_manager)
  admin.send(Server.people.set_disabled(leaver_id, true))
  signed_out = signed_in(name)
  expect signed_out.post("/_calls/sign_out", "").status() == 204
  leader = leader_with_entries(manager, name)
  plan_travel(manager, name)
  Customer {
    people: [copy leader, copy player],
    staff: [admin, copy manager],
    staff_only: ["/_calls/people/*"],
    refused: [
      (signed_out, not_for_visitors),
      (leaver, not_for_visitors),
      (player, not_for_players),
      (leader, not_for_leaders),
      (manager, only_for_admins),
    ],
  }
}

fn leader_with_entries(manager: TestClient, name: Str) -> TestClient {
  (leader, leader_id) = invited("leader-{name}")
  (_, deputy_id) = invited("deputy-{name}")
  section = add_section(manager, "{name} horns", :brass, [leader_id, deputy_id])
  piece = add_piece(manager, "{name} suite", name)
  alphorn = leader.send(Server.instruments.add("{name} alphorn"))
  leader.send(Server.entries.mark_tacet(piece, section))
  clear_entry(leader, piece, section)
  fill_in(leader, piece, section, playing(1, alphorn, 1))
  gala = manager.send(Server.programs.one(add_program(manager, [piece, ""]))).outline
  manager.send(Server.running_order.move(gala.id, gala.slot_ids[1], gala.slot_ids[0]))
  _ = manager.send(Server.programs.add(gala.details, gala.id))
  leader
}

fn plan_travel(manager: TestClient, name: Str) {
  instruments = ["organ", "gong"].flat_map(
    it => lending(manager.send(Server.instruments.add("{name} {it}")), 1)
  )
  barn = HallDetails { name: "{name} barn", instruments }
  hall_id = manager.send(Server.halls.add(barn))
  change_hall(manager, hall_id, _ => barn)
  concerts = ["Matinee", "Evening"].map(title => add_program(manager, [], title, hall_id: hall_id))
  manager.send(Server.halls.set_marked(concerts[0], :stand, true))
  _ = manager.send(Server.tours.add(concerts, "{name} tour"))
}
