// An invitation is renewed by inviting the same address again.
import test_tabs { BrowserTab, css }
import server/scenarios { TestClient, anonymous, checkpoint }
import ./account { mailed_code, signed_in }
import ./main { play }
import ./people { Person, invited }
import ./reset
import ./sections { details_of }

with scenarios, test_tabs

fn person_at(staff: TestClient, email: Str) -> Person {
  staff.send(Server.people.list()).first_where(it => it.email == email) else panic("not listed")
}

// Returns the code in the link that's mailed to Ann.
fn invite_ann(office: BrowserTab, name: Str, role: Str) -> Text {
  since = checkpoint()
  office.type("Their name", name)
  office.type("Their email", "ann@example.com")
  office.type("Their role", role)
  office.click("Invite")
  mailed_code("ann", since)
}

const sent = "The invitation is on its way."

fn sent_again(role: Str) -> Text {
  "They had already been invited, and stay {role}. A new link is on its way."
}

test "a stage manager who is invited again as a player joins as a stage manager, and still leads" {
  play(() => {
    admin = signed_in("admin")
    office = admin.open_tab("/people")
    old_code = invite_ann(office, "An", "Stage manager")
    expect office.is_visible(sent)
    ann_id = person_at(admin, "ann@example.com").id
    horns = admin.send(Server.sections.add(details_of("Horns", :brass, [ann_id])))

    new_code = invite_ann(office, "Ann", "Player")
    expect person_at(admin, "ann@example.com").role is :stage_manager
    expect office.is_visible(sent_again("a stage manager"))
    expect anonymous().send(Server.reset.set_password(old_code, "a-password")) fails _
    anonymous().send(Server.reset.set_password(new_code, "a-password"))
    ann = signed_in("ann").send(Server.account.me())
    expect ann.name == "Ann" and ann.is_manager and not ann.is_admin
    expect ann.led_section_ids == [horns]
  })
}

test "a player who is invited again as an admin stays a player, until their menu says otherwise" {
  play(() => {
    (admin, (sam, _)) = (signed_in("admin"), invited("sam", :stage_manager))
    office = admin.open_tab("/people")
    _ = invite_ann(office, "Ann", "Player")
    _ = invite_ann(office, "Ann", "Admin")
    expect person_at(admin, "ann@example.com").role is :player
    expect office.is_visible(sent_again("a player"))

    backstage = sam.open_tab("/people")
    _ = invite_ann(backstage, "Ann", "Player")
    expect backstage.is_visible(sent_again("a player"))

    office.click("Change ann@example.com")
    office.click("Make stage manager")
    expect sam.send(Server.people.invite("Ann", "ann@example.com", :player)) fails e
      and e.kind is :forbidden
    expect person_at(admin, "ann@example.com").role is :stage_manager
  })
}
