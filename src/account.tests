import test_tabs { css, open_tab }
import server/scenarios { anonymous }
import ./main { play }
import ./support/backlog { backlog }
import ./support/users { invited, sign_in_by_form }

test "signing in takes the right password, which its owner can change" with scenarios, test_tabs {
  play(() => {
    (_, tab) = (invited("ann"), open_tab("/"))
    sign_in_by_form(tab, "ann", "a-wrong-one")
    expect tab.is_visible("Those details don't match an account.")
    sign_in_by_form(tab, "ann", "a-password")
    tab.visit("/account")
    tab.type("Current password", "a-password")
    tab.type("New password", "another-password")
    tab.click("Change password")
    expect tab.is_visible("Your password has been changed.")
  })
}

test "a visitor can only sign in, and a request to join is refused" with scenarios, test_tabs {
  play(() => {
    (_, tab) = (backlog(), open_tab("/"))
    expect tab.is_visible("New here? Ask the archive's curator for an invitation.")
    expect tab.texts(css(":is(button, a)")) == ["Sign in", "Forgot your password?"]

    without_code = `{"name":"Ed","email":"ed@example.com","password":"a-password"}`
    body = without_code.replace("\}", each("\}", `,"code":""}`, `,"code":"123456"}`))
    reply = anonymous().post("/_calls/account/join", body)
    expect reply.status() == 403 and reply.contains("You need an invitation to join.")
    expect anonymous().send(Server.account.sign_in("ed@example.com", "a-password")) fails _
  })
}
