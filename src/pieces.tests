import test_tabs { open_tab, role }
import server/scenarios { anonymous }
import ./main { play }
import ./testing/accounts { invited, sign_in_by_form, signed_in }
import ./testing/requests { add_piece }

test "a visitor can't read the repertoire" with scenarios {
  play(() => {
    expect anonymous().send(Server.pieces.list()) fails e and e.kind is :signed_out
  })
}

test "the repertoire starts empty, and a sign-out clears every tab" with scenarios, test_tabs {
  play(() => {
    tab = open_tab("/pieces")
    _ = invited("ann")
    sign_in_by_form(tab, "ann", "a-password")
    expect tab.is_visible("There are no pieces yet.")
    open_tab("/pieces").click("Sign out")
    expect tab.is_visible("Sign in") and not tab.is_visible("There are no pieces yet.")
  })
}

test "a stage manager adds a piece, corrects it, and removes it" with scenarios, test_tabs {
  play(() => {
    tab = signed_in("admin").open_tab("/pieces")
    tab.click("New piece")
    tab.type("Title", "Boléro")
    tab.type(role(:field, "Composer"), "Ravel")
    tab.click("Save")
    tab.click("Edit this piece")
    tab.type("Length in minutes", "0")
    tab.click("Save")
    expect tab.is_visible("Enter from 1 to 999 minutes.")
    tab.type("Length in minutes", "15")
    tab.click("Save")
    expect tab.is_visible("Ravel · 15 min")

    tab.click("Repertoire")
    expect tab.is_visible("No sections yet") and not tab.is_visible("Complete")
    tab.click("Boléro")
    tab.click("Remove this piece")
    tab.click("Remove")
    expect tab.is_visible("There are no pieces yet.")
  })
}

test "a piece is listed once, though two composers can share a title" with scenarios {
  play(() => {
    admin = signed_in("admin")
    _ = add_piece(admin, "Pavane", "Ravel")
    _ = add_piece(admin, "Pavane", "Fauré")
    expect add_piece(admin, "pavane ", "FAURÉ") fails e
      and e.message == "That piece is already in the repertoire."

    expect admin.send(Server.pieces.list()).map(it => Text(it.details.composer))
      == ["Fauré", "Ravel"]
  })
}

test "a piece can't be edited into another" with scenarios {
  play(() => {
    admin = signed_in("admin")
    ravel = PieceDetails { title: "Pavane", composer: "Ravel" }
    faure = PieceDetails { title: "Pavane", composer: "Fauré" }
    _ = admin.send(Server.pieces.add(ravel))
    id = admin.send(Server.pieces.add(faure))
    expect admin.send(Server.pieces.update(id, Edit.of(faure, ravel))) fails e
      and e.message == "That piece is already in the repertoire."
  })
}
