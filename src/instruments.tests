import test_tabs { css }
import server/scenarios
import ./main { play }
import ./standard_orchestra
import ./testing/accounts { invited, signed_in }
import ./testing/requests { add_section }

test "a stage manager adds, renames and removes an instrument" with scenarios, test_tabs {
  play(() => {
    tab = signed_in("admin").open_tab("/orchestra")
    for name in ["Harp", "Celeste", "harp "] {
      tab.type("New instrument", name)
      tab.click("Add")
    }

    expect tab.is_visible("Harp is already on the list.")
    tab.click("Edit Celeste")
    tab.type("Name", "Celesta")
    tab.click("Save")
    expect tab.texts(css(".instruments li")) == ["Celesta", "Harp"]
    tab.click("Remove Harp")
    tab.click("Remove")
    expect tab.texts(css(".instruments li")) == ["Celesta"]
  })
}

test "a leader can add an instrument, and a player can't" with scenarios {
  play(() => {
    ((ann, ann_id), (pat, _)) = (invited("ann"), invited("pat"))
    _ = add_section(signed_in("admin"), "Horns", :brass, [ann_id])
    _ = ann.send(Server.instruments.add("Alphorn"))
    expect pat.send(Server.instruments.add("Cannon")) fails e and e.kind is :forbidden
  })
}

test "the standard orchestra is set up once, around any instruments that are there"
    with scenarios, test_tabs {
  play(() => {
    admin = signed_in("admin")
    _ = admin.send(Server.instruments.add("harp"))
    tab = admin.open_tab("/orchestra")
    tab.click("Start with a symphony orchestra")
    expect tab.count(css(".sections li")) == 17 and tab.count(css(".instruments li")) == 17
    expect admin.send(Server.standard_orchestra.set_up()) fails e
      and e.message == "The orchestra already has sections."
  })
}

test "an instrument can't take another's name, but can have its own capitals mended"
    with scenarios {
  play(() => {
    admin = signed_in("admin")
    _ = admin.send(Server.instruments.add("Harp"))
    tuba = admin.send(Server.instruments.add("tuba"))
    expect admin.send(Server.instruments.rename(tuba, Edit.of("tuba", "HARP"))) fails e
      and e.message == "Harp is already on the list."
    expect admin.send(Server.instruments.rename(tuba, Edit.of("tuba", "Tuba"))) == "Tuba"
  })
}

test "of two old names that differ only in their spaces, the first on the list may be respelled" {
  var db = State {}
  db.instruments.insert("a", Instrument { name: "Bass drum" })
  db.instruments.insert("b", Instrument { name: "Bass  drum" })
  check_name(db, "b", "bass drum")
  expect check_name(db, each("a", "new"), "bass drum") fails e
    and e.message == "Bass  drum is already on the list."
}
