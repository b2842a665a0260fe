// An invitation is renewed by inviting the same address again.
import tasks
import test_tabs { BrowserTab, wait }
import server/scenarios { anonymous, becomes_true, checkpoint }
import ../../share/roles { Role }
import ../account
import ../main { play }
import ../people
import ../reset
import ../sections
import ../testing/accounts { invited, mailed_code, person_at, signed_in }
import ../testing/requests { add_section }

with scenarios, test_tabs

// Returns the code in the link that's mailed to Ann.
fn invite_ann(office: BrowserTab, name: Str, role: Str) -> Text {
  since = checkpoint()
  office.type("Their name", name)
  office.type("Their email", "ann@example.com")
  office.type("Their role", role)
  office.click("Invite")
  mailed_code("ann", since)
}

const sent = "The invitation is on its way."

fn sent_again(role: Str) -> Text {
  "They had already been invited, and stay {role}. A new link is on its way."
}

test "a stage manager who is invited again as a player joins as a stage manager, and still leads" {
  play(() => {
    admin = signed_in("admin")
    office = admin.open_tab("/people")
    old_code = invite_ann(office, "An", "Stage manager")
    expect office.is_visible(sent)
    ann_id = person_at(admin, "ann@example.com").id
    horns = add_section(admin, "Horns", :brass, [ann_id])

    new_code = invite_ann(office, "Ann", "Player")
    expect person_at(admin, "ann@example.com").role is :stage_manager
    expect office.is_visible(sent_again("a stage manager"))
    expect anonymous().send(Server.reset.set_password(old_code, "a-password")) fails _
    anonymous().send(Server.reset.set_password(new_code, "a-password"))
    ann = signed_in("ann").send(Server.account.me())
    expect ann.name == "Ann" and ann.is_manager and not ann.is_admin
    expect ann.led_section_ids == [horns]
  })
}

test "a player who is invited again as an admin stays a player, until their menu says otherwise" {
  play(() => {
    (admin, (sam, _)) = (signed_in("admin"), invited("sam", :stage_manager))
    office = admin.open_tab("/people")
    _ = invite_ann(office, "Ann", "Player")
    _ = invite_ann(office, "Ann", "Admin")
    expect person_at(admin, "ann@example.com").role is :player
    expect office.is_visible(sent_again("a player"))

    backstage = sam.open_tab("/people")
    _ = invite_ann(backstage, "Ann", "Player")
    expect backstage.is_visible(sent_again("a player"))

    office.click("Change ann@example.com")
    office.click("Make stage manager")
    expect sam.send(Server.people.invite("Ann", "ann@example.com", :player)) fails e
      and e.kind is :forbidden
    expect person_at(admin, "ann@example.com").role is :stage_manager
  })
}

test "a first invitation whose reply is lost isn't called a second one" {
  play(() => {
    office = signed_in("admin").open_tab("/people")
    office.set_network(:lost_reply(1))
    _ = invite_ann(office, "Ann", "Stage manager")
    expect becomes_true(20s, () => office.is_visible(sent))
  })
}

test "someone whose invitation was withdrawn can be invited in another role" {
  play(() => {
    admin = signed_in("admin")
    _ = admin.send(Server.people.invite("Ann", "ann@example.com", :admin))
    admin.send(Server.people.set_role(person_at(admin, "ann@example.com").id, :stage_manager))
    admin.send(Server.people.withdraw(person_at(admin, "ann@example.com").id))
    expect admin.send(Server.people.invite("Ann", "ann@example.com", :player)) is none
    expect person_at(admin, "ann@example.com").role is :player
  })
}

test "of two admins who invite one address at once, one gives the role and the other is told it" {
  play(() => {
    admins = [signed_in("admin"), invited("bo", :admin).0]
    asked = [Role.player, Role.stage_manager]
    simulate(only: [], () => {
      kept = tasks.map_index(
        2,
        i => admins[i].send(Server.people.invite("Ann", "ann@example.com", asked[i])),
      )
      first = kept.find_where(role => role is none) else panic("neither was the first")
      expect kept[1 - first] == asked[first]
      expect person_at(admins[0], "ann@example.com").role == asked[first]
    })
  })
}

// The accounts decide which spellings are one address, and the role has to follow them.
test "however an address is spelled, it's either a new person or one who keeps their role" {
  play(() => {
    admin = signed_in("admin")
    _ = admin.send(Server.people.invite("Zoé", "zoé@example.com", :stage_manager))
    for mailbox in ["ZOÉ", "zoe\u{301}", "\u{ff5a}oé", "zoé+tour"] {
      before = admin.send(Server.people.list()).map(person => (person.id, person.role))
      kept = admin.send(Server.people.invite("Zoé", "{mailbox}@example.com", :player))
      after = admin.send(Server.people.list()).map(person => (person.id, person.role))
      expect before.all(it => after.has(it)) and (kept is none) == (after.size > before.size)
    }
  })
}

type Standing = pending | expired | enabled_again | disabled | joined

// Each of the form's roles is tried in turn, and the address is typed with and without capitals.
test "whoever invites someone again, as whatever role, changes no more than their name" {
  set_time_limit(3m)
  play(() => {
    (held, standing) = (Role.all[each(0..Role.all.size)], Standing.all[each(0..Standing.all.size)])
    (admin, (sam, _), since) = (signed_in("admin"), invited("sam", :stage_manager), checkpoint())
    expect admin.send(Server.people.invite("Zoë", "zoe@example.com", held)) is none
    (zoe, code) = (person_at(admin, "zoe@example.com"), mailed_code("zoe", since))
    expect zoe.role == held
    _ = add_section(admin, "Horns", :brass, [zoe.id])
    match standing {
      :pending => {}
      :expired => wait(192h)
      :enabled_again => for is_disabled in [true, false] {
        admin.send(Server.people.set_disabled(zoe.id, is_disabled))
      }
      :disabled => admin.send(Server.people.set_disabled(zoe.id, true))
      :joined => anonymous().send(Server.reset.set_password(code, "a-password"))
    }

    is_invited = standing is :pending | :expired | :enabled_again
    var everyone = admin.send(Server.people.list())
    sections = admin.send(Server.sections.list()).map(section => section.details)
    for (inviter, is_admin) in [(copy sam, false), (copy admin, true)] {
      for asked in Role.all {
        for email in ["zoe@example.com", "Zoe@EXAMPLE.com"] {
          name: Text = "{asked.label} {email} {is_admin}"
          is_allowed = is_invited and (is_admin or (held is :player and asked is :player))
          inviting = Server.people.invite(name, email, asked)
          if is_allowed {
            expect inviter.send(inviting) == held
          } else {
            is_forbidden = not is_admin and (asked is not :player or is_invited)
            expect inviter.post_call(inviting).status() == if is_forbidden { 403 } else { 409 }
          }

          for edit person in everyone {
            if is_allowed and person.id == zoe.id { person.name = name }
          }

          expect admin.send(Server.people.list()) == everyone
          expect admin.send(Server.sections.list()).map(section => section.details) == sections
        }
      }
    }
  })
}
