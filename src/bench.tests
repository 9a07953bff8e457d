import test_tabs { css }
import server/scenarios
import ./account { joined }
import ./main { play }
import ./helpers/requests { hosted_by }
import ./helpers/setups { busy_contest }

test "a member's bench has just their own recipes and firings" with scenarios, test_tabs {
  play(() => {
    contest = busy_contest()
    _ = hosted_by(contest.bo)
    tab = contest.ann.open_tab("/")
    tab.click("My bench")
    expect tab.count(css("main section")) == 1
    expect tab.texts(css(".my-recipes a, .my-recipes strong"))
      == ["Iron", "26 kept", "Talc", "50 kept"]
    expect tab.texts(css(".my-firings a, .my-firings .badge")) == ["Tin", "Got the effect"]
    expect joined("di").open_tab("/bench").has_text(css(".empty"), "Your bench is clear.")
  })
}
