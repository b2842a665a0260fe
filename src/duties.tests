import test_tabs { css }
import server/scenarios
import ./main { play }
import ./testing/orchestras { new_company, rehearsed_company }
import ./testing/requests { add_program }

with scenarios, test_tabs

test "a leader's blanks are listed by their next concert, and a past one doesn't count" {
  play(() => {
    it = new_company()
    _ = add_program(it.sam, [it.nocturne, it.overture], "Winter", "2027-01-10")
    _ = add_program(it.sam, [it.overture], "Summer", "2027-07-01")
    _ = add_program(it.sam, [it.symphony], "Spring", "2027-03-20")
    tab = it.ann.open_tab("/")
    expect tab.texts(css("nav .badge")) == ["3"]
    tab.click(css("nav a[href='/my-entries']"))
    expect tab.texts(css(".blank a")) == ["Symphony", "Overture", "Nocturne"]
    expect tab.texts(css(".blank .needs")) == [
      "Needed for Spring (Mar 20, 2027)",
      "Needed for Summer (Jul 1, 2027)",
      "Not in a coming concert",
    ]

    tab.click("Mark tacet: Violas in Overture")
    tab.click("Fill in Violas in Symphony")
    tab.type("Players", "11")
    tab.click("Save")
    expect tab.texts(css(".filled .needs")) == ["11 chairs, 6 stands", "Not playing"]
    expect tab.texts(css("nav .badge")) == ["1"]
  })
}

test "a leader searches their own entries, and someone who leads nothing has none" {
  play(() => {
    it = rehearsed_company()
    tab = it.bo.open_tab("/my-entries")
    expect tab.is_visible("Nobody is waiting for you. Every piece is filled in.")
    tab.type("Search", "weber")
    expect tab.texts(css(".filled .needs")) == ["4 chairs, 4 stands"]
    expect it.sam.send(Server.duties.mine()).is_empty()
      and not it.sam.open_tab("/").is_visible("My entries")
  })
}
