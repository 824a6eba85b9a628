// Scenes run the real main on a simulated network, disk and clock.
import test_tabs { css, open_tab }
import server/scenarios { checkpoint }
import ./helpers { mailed_code, sign_in_by_form }
import ./helpers { joined }  // so that stet eval has it

// Starts the server and runs a scene.
pub fn play(scene: fn()) {
  settings: [Str] = [
    "ADMIN_EMAIL=admin@example.com",
    "ADMIN_PASSWORD=a-password",
    "SMTP={scenarios.mail_relay_address("smtp")}",
    "MAIL_FROM=app@example.com",
    "SITE_URL=https://app.example",
  ]

  scenarios.run(main, settings: settings, scene)
}

test "README.md's first week goes as it's shown there" with scenarios, test_tabs {
  play(() => {
    office = open_tab("/")
    sign_in_by_form(office, "admin", "a-password")
    office.type("Title", "Minuit")
    office.type("Artist", "Les Ondes")
    office.click("Add song")
    office.click("Open week 1")

    (phone, since) = (open_tab("/", browser: "private"), checkpoint())
    phone.click("Create an account")
    phone.type("Email", "ann@example.com")
    phone.type("Name", "Ann")
    phone.type("Password", "another-long-password")
    phone.click("Join")
    phone.type("Code", mailed_code("ann", since))
    phone.click("Join")
    phone.click("Like it: Minuit")

    office.click("Close now")
    office.click("Close and count")
    expect office.texts(css("h1")) == ["Advice from week 1"]
    expect office.texts(css(".verdict:has(.entry) :is(h2, strong, p, .chip)"))
      == ["Play heavily 1", "Minuit", "Liked by 1 of the 1 who know it.", "Few answers"]
  })
}
