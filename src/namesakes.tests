// People can share a name, and pieces and concerts can share a title.
import calls { Edit }
import test_tabs { css, role }
import server/scenarios
import ./account
import ./company { new_company }
import ./main { play }
import ./people { invited }
import ./sections { section_with_id }

with scenarios, test_tabs

test "a player who takes a leader's name isn't mistaken for her" {
  play(() => {
    (it, (pat, _)) = (new_company(), invited("pat"))
    _ = pat.send(Server.account.rename(Edit.of("pat", "ann")))
    tab = it.sam.open_tab("/orchestra")
    tab.click("Edit Horns")
    tab.type("Leaders", "ann")
    expect tab.texts(css("[role=option]")) == ["ann (ann@example.com)", "ann (pat@example.com)"]
  })
}

// The second begins with a Cyrillic letter, and the last copies how someone else is listed.
const likenesses: List<Text> = ["ann", "\u{430}nn", "ANN ", "ann (ann@example.com)"]

test "whatever people call themselves, picking by an address names its owner as the leader" {
  play(() => {
    (it, (pat, pat_id)) = (new_company(), invited("pat"))
    ann_id = section_with_id(it.sam, it.violas).details.leader_ids[0]
    _ = pat.send(Server.account.rename(Edit.of("pat", likenesses[each(0..likenesses.size)])))
    (address, id) = each(("ann@example.com", ann_id), ("pat@example.com", pat_id))
    tab = it.sam.open_tab("/orchestra")
    tab.click("Edit Horns")
    tab.type("Leaders", "nn")
    offered = tab.texts(css("[role=option]")).filter(text => text.ends_with("({address})"))
    expect offered.size == 1
    tab.click(role(:option, offered[0]))
    tab.click("Save")
    expect section_with_id(it.sam, it.horns).details.leader_ids[1..] == [id]
  })
}
