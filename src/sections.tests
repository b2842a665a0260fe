import test_tabs { css, role }
import server/scenarios
import ./main { play }
import ./people
import ./testing/accounts { invited, signed_in }
import ./testing/requests { add_section, section_with_id, usual_section }

test "a stage manager adds a section, names its leader, and removes it" with scenarios, test_tabs {
  play(() => {
    _ = invited("ann")
    tab = signed_in("admin").open_tab("/orchestra")
    tab.click("New section")
    tab.type("Name", "Violas")
    tab.type("They read from", "a stand between two")
    tab.click("Save")
    expect tab.is_visible("On chairs, a stand between two") and tab.is_visible("No leader")

    tab.click("Edit Violas")
    tab.type("They sit on", "nothing, they stand")
    tab.type("Leaders", "an")
    tab.click(role(:option, "ann (ann@example.com)"))
    tab.click("Save")
    expect tab.texts(css(".leaders")) == ["ann"] and tab.is_visible("Standing, a stand between two")

    tab.click("Remove Violas")
    tab.click("Remove")
    expect tab.count(css(".sections li")) == 0
  })
}

test "a player sees the sections in score order, with no buttons" with scenarios, test_tabs {
  play(() => {
    admin = signed_in("admin")
    for details in [
      usual_section("Violas", :strings), usual_section("Horns", :brass),
      usual_section("Cellos", :strings),
    ] {
      _ = admin.send(Server.sections.add(details))
    }

    tab = invited("pat").0.open_tab("/orchestra")
    expect tab.texts(css(".sections strong")) == ["Horns", "Violas", "Cellos"]
    expect tab.count(css("main button")) == 0
  })
}

test "a section needs a name of its own, and leaders who can sign in" with scenarios {
  play(() => {
    admin = signed_in("admin")
    _ = add_section(admin, "Horns", :brass)
    expect add_section(admin, " HORNS", :brass) fails e
      and e.message == "There's already a section called Horns."
    expect add_section(admin, "Tuba", :brass, ["nobody"]) fails e
      and e.message.contains("can no longer sign in")
  })
}

test "someone who is disabled stops leading their section" with scenarios {
  play(() => {
    (admin, (_, ann_id), (_, bo_id)) = (signed_in("admin"), invited("ann"), invited("bo"))
    horns = add_section(admin, "Horns", :brass, [ann_id, bo_id])
    admin.send(Server.people.set_disabled(ann_id, true))
    expect section_with_id(admin, horns).leader_names == ["bo"]
  })
}

test "an invitee can be named as a leader, until their invitation is withdrawn" with scenarios {
  play(() => {
    admin = signed_in("admin")
    _ = admin.send(Server.people.invite("Ann", "ann@example.com", :player))
    ann = admin.send(Server.people.list()).first_where(it => it.is_invited) else panic("not listed")
    horns = add_section(admin, "Horns", :brass, [ann.id])
    admin.send(Server.people.withdraw(ann.id))
    expect section_with_id(admin, horns).leader_names.is_empty()
  })
}

test "a section can't be renamed to another's name, or given the same leader twice" with scenarios {
  play(() => {
    (admin, (_, ann_id)) = (signed_in("admin"), invited("ann"))
    _ = add_section(admin, "Horns", :brass)
    was = usual_section("Tubas", :brass)
    tubas = admin.send(Server.sections.add(was))
    expect admin.send(
      Server.sections.update(tubas, Edit.of(was, usual_section("horns", :brass)))
    ) fails e and e.message == "There's already a section called Horns."
    twice = usual_section("Tubas", :brass, [ann_id, ann_id])
    expect admin.send(Server.sections.update(tubas, Edit.of(was, twice))) fails e
      and e.message == "Name each leader only once."
  })
}
