// The example in README.md, step by step.
import test_tabs { css, open_tab }
import server/scenarios
import ./account { sign_in_by_form }
import ./main { play }

test "the README's example goes from an empty server to a team's next games"
    with scenarios, test_tabs {
  play(() => {
    tab = open_tab("/")
    tab.click("Sign in or join")
    sign_in_by_form(tab, "admin", "a-password")

    tab.click("Organize")
    tab.click("Entries")
    tab.type("New teams", "Ayr\nBiggar\nCrieff\nDunblane")
    tab.click("Add teams")

    tab.click("Draft")
    tab.type("Format", "A and B roads")
    tab.type("First day", "2027-03-02")
    tab.click("Draw the names from a hat")
    tab.click("Lay out the draw")
    expect tab.has_text(css(".verdict"), "No clashes.")

    tab.click("Publish…")
    tab.click("Publish")

    tab.click("Teams")
    tab.click("Ayr")
    expect tab.texts(css(".next :is(.time, .opponent)"))
      == ["09:00 Tue 2 Mar · Strip A", "v Biggar"]
    expect tab.texts(css("[aria-label='After a win'] :is(.time, .opponent)"))
      == ["11:30 Tue 2 Mar · Strip A", "v Winner of game 2 (Crieff or Dunblane)"]
    expect tab.texts(css("[aria-label='After a loss'] :is(.time, .opponent)"))
      == ["11:30 Tue 2 Mar · Strip B", "v Loser of game 2 (Crieff or Dunblane)"]
  })
}
