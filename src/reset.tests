import test_tabs { css, open_tab }
import server/scenarios { anonymous, checkpoint }
import ./account
import ./main { play }
import ./people
import ./helpers/users { joined, mailed_code, sign_in_by_form, signed_in }

test "a mailed link replaces a forgotten password, and works once" with scenarios, test_tabs {
  play(() => {
    (old_session, tab, since) = (joined("ann"), open_tab("/"), checkpoint())
    tab.click("Forgot your password?")
    tab.type("Email", "ann@example.com")
    tab.click("Send a link")
    code = mailed_code("ann", since)

    tab.visit("/reset#{code}")
    tab.type("Password", "another-password")
    tab.click("Set password")
    tab.click("Sign in with it")
    sign_in_by_form(tab, "ann", "another-password")
    expect tab.is_visible("Sign out")
    expect old_session.send(Server.account.me()) fails e and e.kind is :signed_out
    expect anonymous().send(Server.reset.set_password(code, "a-third-password")) fails _
  })
}

test "an invitation's link still works, once, after changing to Arabic" with scenarios, test_tabs {
  play(() => {
    (hoda, since) = (signed_in("hoda"), checkpoint())
    hoda.send(Server.people.invite("Amr", "amr@example.com", :resident))
    link: Text = "/reset#{mailed_code("amr", since)}"
    tab = open_tab(link)
    tab.click("العربية")
    tab.type(css("input[type=password]"), "a-password")
    tab.click(css("form .primary"))
    tab.click("English")
    tab.click("Sign in with it")
    sign_in_by_form(tab, "amr", "a-password")
    expect tab.is_visible("Sign out")

    tab.visit(link)
    tab.type("Password", "another-password")
    tab.click("Set password")
    expect tab.has_text(css("form"), "has been used or has expired")
  })
}

test "so does a forgotten password's, after changing to English" with scenarios, test_tabs {
  play(() => {
    _ = joined("ann")
    (tab, since) = (open_tab("/?lang=ar"), checkpoint())
    anonymous().send(Server.reset.send_link("ann@example.com"))
    code = mailed_code("ann", since)
    tab.visit("/reset#{code}")
    tab.click("English")
    tab.type("Password", "another-password")
    tab.click("Set password")
    tab.click("Sign in with it")
    sign_in_by_form(tab, "ann", "another-password")
    expect tab.is_visible("Sign out")
    expect anonymous().send(Server.reset.set_password(code, "a-third-password")) fails _
  })
}
