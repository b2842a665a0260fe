import calls { Seen }
import test_tabs { css, role, wait }
import server/scenarios
import ./main { play }
import ./pieces
import ./programs
import ./testing/orchestras { new_company, rehearsed_company }
import ./testing/requests { add_piece, add_program, titles_in }

test "a stage manager adds pieces, reorders them, and takes one out" with scenarios, test_tabs {
  play(() => {
    it = new_company()
    gala = add_program(it.sam, [it.symphony])
    tab = it.sam.open_tab("/programs/{gala}")
    tab.click("Add an intermission")
    tab.type("Add a piece", "over web")
    tab.click(role(:option, "Weber: Overture"))

    tab.set_network(:late_request(5s))
    tab.focus(css(".running-order li:last-child button:first-of-type"))
    for key in ["enter", "arrowup", "arrowup", "enter"] { tab.press(key) }
    expect tab.texts(css(".slot strong")) == ["Overture", "Symphony", "Intermission"]
    tab.set_network(:ok)
    wait(10s)

    tab.click("Take out Intermission")
    expect titles_in(it.sam, gala) == ["Overture", "Symphony"]
  })
}

test "a new program can copy another's running order, and then goes its own way"
    with scenarios, test_tabs {
  play(() => {
    it = new_company()
    gala = add_program(it.sam, [it.overture, "", it.symphony, it.overture])
    tab = it.sam.open_tab("/")
    expect tab.texts(css(".bill li"))
      == ["Weber Overture", "Intermission", "Price Symphony", "Weber Overture"]
    expect tab.is_visible("6 to fill in")

    tab.click("New program")
    tab.type("Title", "Matinee")
    tab.type("Copy the running order from", "Gala (No date yet)")
    tab.click("Save")
    tab.click("Take out Symphony")
    expect tab.texts(css(".slot strong")) == ["Overture", "Intermission", "Overture"]
    expect titles_in(it.sam, gala).size == 4
  })
}

test "a move from a screen that's behind keeps a newer piece, or else is refused" with scenarios {
  play(() => {
    it = new_company()
    gala = add_program(it.sam, [it.overture, it.symphony])
    slots = it.sam.send(Server.programs.one(gala)).outline.slot_ids
    it.sam.send(Server.running_order.add_piece(gala, it.nocturne))
    it.sam.send(Server.running_order.move(gala, slots[1], slots[0]))
    expect titles_in(it.sam, gala) == ["Symphony", "Overture", "Nocturne"]

    it.sam.send(Server.running_order.remove(gala, slots[1]))
    expect it.sam.send(Server.running_order.move(gala, slots[0], slots[1])) fails e
      and e.message.contains("The running order has just changed.")
  })
}

test "a piece stays in the repertoire while a program has it" with scenarios {
  play(() => {
    it = rehearsed_company()
    _ = add_program(it.sam, [it.overture])
    seen = Seen.of(it.sam.send(Server.pieces.one(it.overture)))
    expect it.sam.send(Server.pieces.remove(seen)) fails e
      and e.message == "Take it out of “Gala” first."
  })
}

test "a program isn't removed by someone who hasn't seen its newest piece" with scenarios {
  play(() => {
    it = new_company()
    gala = add_program(it.sam, [])
    seen = Seen.of(it.sam.send(Server.programs.one(gala)).outline)
    it.sam.send(Server.running_order.add_piece(gala, it.overture))
    expect it.sam.send(Server.programs.remove(seen)) fails e and e.code == "changed_elsewhere"
  })
}

test "a piece of unknown length leaves the playing time open" with scenarios, test_tabs {
  play(() => {
    it = new_company()
    encore = add_piece(it.sam, "Encore", "Elgar")
    tab = it.sam.open_tab("/programs/{add_program(it.sam, [it.overture, encore])}")
    expect tab.is_visible("10+ min")
  })
}

test "a leader isn't offered a stage manager's buttons" with scenarios, test_tabs {
  play(() => {
    it = new_company()
    _ = add_program(it.sam, [it.overture])
    tab = it.ann.open_tab("/")
    expect not tab.is_visible("New program") and not tab.is_visible("People")
    tab.click("Gala")
    expect not tab.is_visible("Edit this program") and not tab.is_visible("Add a piece")
    tab.click("Repertoire")
    expect not tab.is_visible("New piece")
  })
}
