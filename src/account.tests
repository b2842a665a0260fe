import test_tabs { open_tab }
import server/scenarios { anonymous, becomes_true, checkpoint }
import ./main { play }
import ./testing/accounts { invited, sign_in_by_form, signed_in }

test "signing in takes the right password, which its owner can change" with scenarios, test_tabs {
  play(() => {
    (_, tab) = (invited("ann"), open_tab("/"))
    sign_in_by_form(tab, "ann", "a-wrong-one")
    expect tab.is_visible("Those details don't match an account.")
    sign_in_by_form(tab, "ann", "a-password")
    tab.visit("/account")
    tab.type("Current password", "a-password")
    tab.type("New password", "another-password")
    tab.click("Change password")
    expect tab.is_visible("Your password has been changed.")
  })
}

test "a call to join is refused, with a code or without, and mails nothing" with scenarios {
  play(() => {
    since = checkpoint()
    joining = Server.account.join("bo", "bo@example.com", "a-password", each(none, "", "123456"))
    reply = anonymous().post_call(joining)
    expect reply.status() == 403 and reply.contains("You need an invitation to join.")
    expect not becomes_true(20s, () => not since.outgoing_calls("MAIL bo@example.com").is_empty())
    expect anonymous().send(Server.account.sign_in("bo@example.com", "a-password")) fails _
  })
}

test "someone changes the name that the others see" with scenarios, test_tabs {
  play(() => {
    admin = signed_in("admin")
    tab = admin.open_tab("/account")
    tab.type("Your name", "Sam Okafor")
    tab.click("Change name")
    expect admin.send(Server.account.me()).name == "Sam Okafor"
  })
}
