// An invitation is renewed by inviting the same address again.
import test_tabs { BrowserTab, wait }
import server/scenarios { TestClient, anonymous, checkpoint }
import ../share/roles { Role }
import ./account { mailed_code, signed_in }
import ./main { play }
import ./people { Person, invited }
import ./reset
import ./sections { details_of }

with scenarios, test_tabs

fn person_at(staff: TestClient, email: Str) -> Person {
  staff.send(Server.people.list()).first_where(it => it.email == email) else panic("not listed")
}

// Returns the code in the link that's mailed to Ann.
fn invite_ann(office: BrowserTab, name: Str, role: Str) -> Text {
  since = checkpoint()
  office.type("Their name", name)
  office.type("Their email", "ann@example.com")
  office.type("Their role", role)
  office.click("Invite")
  mailed_code("ann", since)
}

const sent = "The invitation is on its way."

fn sent_again(role: Str) -> Text {
  "They had already been invited, and stay {role}. A new link is on its way."
}

test "a stage manager who is invited again as a player joins as a stage manager, and still leads" {
  play(() => {
    admin = signed_in("admin")
    office = admin.open_tab("/people")
    old_code = invite_ann(office, "An", "Stage manager")
    expect office.is_visible(sent)
    ann_id = person_at(admin, "ann@example.com").id
    horns = admin.send(Server.sections.add(details_of("Horns", :brass, [ann_id])))

    new_code = invite_ann(office, "Ann", "Player")
    expect person_at(admin, "ann@example.com").role is :stage_manager
    expect office.is_visible(sent_again("a stage manager"))
    expect anonymous().send(Server.reset.set_password(old_code, "a-password")) fails _
    anonymous().send(Server.reset.set_password(new_code, "a-password"))
    ann = signed_in("ann").send(Server.account.me())
    expect ann.name == "Ann" and ann.is_manager and not ann.is_admin
    expect ann.led_section_ids == [horns]
  })
}

test "a player who is invited again as an admin stays a player, until their menu says otherwise" {
  play(() => {
    (admin, (sam, _)) = (signed_in("admin"), invited("sam", :stage_manager))
    office = admin.open_tab("/people")
    _ = invite_ann(office, "Ann", "Player")
    _ = invite_ann(office, "Ann", "Admin")
    expect person_at(admin, "ann@example.com").role is :player
    expect office.is_visible(sent_again("a player"))

    backstage = sam.open_tab("/people")
    _ = invite_ann(backstage, "Ann", "Player")
    expect backstage.is_visible(sent_again("a player"))

    office.click("Change ann@example.com")
    office.click("Make stage manager")
    expect sam.send(Server.people.invite("Ann", "ann@example.com", :player)) fails e
      and e.kind is :forbidden
    expect person_at(admin, "ann@example.com").role is :stage_manager
  })
}

type Standing = pending | expired | disabled | joined

// Each of the form's roles is tried in turn, and the address is typed with and without capitals.
test "whoever invites someone again, as whatever role, changes no more than their name" {
  set_time_limit(3m)
  play(() => {
    (held, standing) = (Role.all[each(0..Role.all.size)], Standing.all[each(0..Standing.all.size)])
    (admin, (sam, _), since) = (signed_in("admin"), invited("sam", :stage_manager), checkpoint())
    expect admin.post_call(Server.people.invite("Zoë", "zoe@example.com", held)).status() == 200
    (zoe, code) = (person_at(admin, "zoe@example.com"), mailed_code("zoe", since))
    expect zoe.role == held
    _ = admin.send(Server.sections.add(details_of("Horns", :brass, [zoe.id])))
    match standing {
      :pending => {}
      :expired => wait(192h)
      :disabled => admin.send(Server.people.set_disabled(zoe.id, true))
      :joined => anonymous().send(Server.reset.set_password(code, "a-password"))
    }

    var everyone = admin.send(Server.people.list())
    sections = admin.send(Server.sections.list()).map(section => section.details)
    for (inviter, is_admin) in [(copy sam, false), (copy admin, true)] {
      for asked in Role.all {
        for email in ["zoe@example.com", "Zoe@EXAMPLE.com"] {
          name: Text = "{asked.label} {email} {is_admin}"
          is_allowed =
            standing is :pending | :expired and (is_admin or (held is :player and asked is :player))
          reply = inviter.post_call(Server.people.invite(name, email, asked))
          expect if is_allowed { reply.status() == 200 } else { reply.status() is 403 | 409 }
          for edit person in everyone {
            if is_allowed and person.id == zoe.id { person.name = name }
          }

          expect admin.send(Server.people.list()) == everyone
          expect admin.send(Server.sections.list()).map(section => section.details) == sections
        }
      }
    }
  })
}
