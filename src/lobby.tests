import test_tabs { css, open_tab }
import server/scenarios { anonymous, wait }
import ./account { join_by_form, joined }
import ./challenges
import ./main { play }
import ./helpers/requests { celadon_challenge }
import ./helpers/setups { busy_contest }

test "a visitor sees nothing until they join, or after they sign out" with scenarios, test_tabs {
  play(() => {
    expect anonymous().send(Server.lobby.list()) fails e and e.kind is :signed_out
    tab = open_tab("/")
    join_by_form(tab, "ann")
    expect tab.has_text(css(".empty"), "No challenge is open")
    tab.click("Sign out")
    expect tab.is_visible("Sign in") and not tab.is_visible("Challenges")
  })
}

test "challenges are listed newest first, with the finished ones apart" with scenarios, test_tabs {
  play(() => {
    hana = joined("hana")
    for title in ["Ash", "Shino", "Tenmoku"] {
      _ = hana.send(Server.challenges.host(celadon_challenge(title)))
      wait(60h)
    }

    tab = hana.open_tab("/")
    expect tab.texts(css("#open h3")) == ["Tenmoku", "Shino"]
    expect tab.texts(css("#finished h3")) == ["Ash"]
    expect tab.has_text(css("#finished"), "Cone 10 reduction · hosted by hana")
  })
}

test "a challenge's card has its totals, its leader and your own place" with scenarios, test_tabs {
  play(() => {
    contest = busy_contest()
    tab = contest.ann.open_tab("/")
    expect tab.is_visible("4 entries · 5 firings") and tab.is_visible("cy is in the lead")
    expect tab.is_visible("You're #2, with 76") and tab.count(css(".rack svg")) == 5
    tiles = contest.ann.send(Server.lobby.list())[0].tiles
    expect tiles.map(tile => tile.name) == ["Leach", "Tin", "Rutile", "Talc", "Iron"]
    expect contest.hana.open_tab("/").count(css(".challenge .badge")) == 0
  })
}
