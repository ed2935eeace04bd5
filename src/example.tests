// Follows "Try it" in README.md, press by press. Change the two together.
import test_tabs { BrowserTab, css, open_tab }
import server/scenarios { checkpoint }
import ./account { mailed_code, sign_in_by_form }
import ./main { play }

fn fill_in(tab: BrowserTab, fields: [(Str, Str)], button: Str) {
  for (field, text) in fields { tab.type(field, text) }

  tab.click(button)
}

fn set_exam(tab: BrowserTab) {
  sign_in_by_form(tab, "chair", "a-password")
  tab.click("Exams")
  tab.click("New exam")
  fill_in(
    tab,
    [("Title", "Piano"), ("Shortest, in minutes", "15"), ("Longest, in minutes", "20")],
    "Create exam",
  )
  for name in ["Study", "Slow movement", "Modern work"] {
    fill_in(tab, [("New requirement", name)], "Add")
  }

  since = checkpoint()
  tab.click("People")
  tab.click("Invite someone")
  fill_in(
    tab,
    [("Their name", "Tess"), ("Their email", "tess@example.com"), ("Their role", "teacher")],
    "Invite",
  )
  tab.visit("/reset#{mailed_code("tess", since)}")
  fill_in(tab, [("Password", "a-password")], "Set password")
  tab.click("Sign in with it")
}

fn list_pieces(tab: BrowserTab) {
  since = checkpoint()
  tab.click("Create an account")
  fill_in(tab, [("Email", "ann@example.com"), ("Name", "Ann"), ("Password", "a-password")], "Join")
  fill_in(tab, [("Code", mailed_code("ann", since))], "Join")
  tab.click("Start a program for Piano")
  fill_in(tab, [("Teacher", "Tess")], "Start my program")
  fill_in(tab, [("Composer", "Chopin"), ("Title", "Étude"), ("Length", "4:00")], "Add piece")
  fill_in(tab, [("Composer", "Ligeti"), ("Title", "Fanfares"), ("Length", "3:30")], "Add piece")
  fill_in(
    tab,
    [("Composer", "Beethoven"), ("Title", "Adagio"), ("Length", "8:00")],
    "Add as a reserve",
  )
  tab.click("Sign out")
}

test "the README's example leads from competing requirements to the jury sheet"
    with scenarios, test_tabs {
  play(() => {
    tab = open_tab("/")
    set_exam(tab)
    list_pieces(tab)
    sign_in_by_form(tab, "tess", "a-password")
    tab.click("Ann")
    for box in [
      "Study for Chopin, Étude",
      "Slow movement for Chopin, Étude",
      "Study for Ligeti, Fanfares",
      "Modern work for Ligeti, Fanfares",
      "Slow movement for Beethoven, Adagio",
    ] {
      tab.click(box)
    }

    expect tab.is_visible("Falls short")
    expect tab.is_visible("Study, Slow movement and Modern work are competing for 2 pieces")
    tab.click("Suggest a program")
    expect tab.texts(css(".suggestion :is(dt, dd)")) == ["Comes in", "Beethoven, Adagio"]
    tab.click("Use this program")
    expect tab.texts(css(".figure")) == ["3 of 3 requirements met Ready", "15:30 of music"]
    tab.click("Jury sheet")
    expect tab.texts(css(".sheet li > *")) == [
      "Chopin", "Étude", "4:00", "Study",
      "Ligeti", "Fanfares", "3:30", "Modern work",
      "Beethoven", "Adagio", "8:00", "Slow movement",
    ]
  })
}
