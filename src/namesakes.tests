// People can share a name, and pieces and concerts can share a title.
import calls { Edit }
import test_tabs { css, role }
import server/scenarios
import ./account
import ./company { new_company }
import ./main { play }
import ./people { invited }
import ./sections { section_with_id }

with scenarios, test_tabs

test "a player who takes a leader's name isn't mistaken for her" {
  play(() => {
    (it, (pat, _)) = (new_company(), invited("pat"))
    _ = pat.send(Server.account.rename(Edit.of("pat", "ann")))
    tab = it.sam.open_tab("/orchestra")
    tab.click("Edit Horns")
    tab.type("Leaders", "ann")
    expect tab.texts(css("[role=option]")) == ["ann (ann@example.com)", "ann (pat@example.com)"]
  })
}
