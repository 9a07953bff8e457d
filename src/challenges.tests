import test_tabs { css }
import server/scenarios { TestClient }
import ../share/glaze { Ingredient, celadon, promise_of }
import ./account { joined }
import ./main { play }
import ./lobby

// It closes in a week.
pub fn celadon_challenge(title: Str = "Spring Celadon", award: Award = 100) -> NewChallenge {
  terms = Terms { title, brief: "Take it somewhere new.", closes_at: Clock.now() + 168h }
  NewChallenge { terms, award, promise: promise_of("Leach"), formula: celadon() }
}

pub fn hosted_by(member: TestClient, award: Award = 100) -> Text {
  member.send(Server.challenges.host(celadon_challenge(award: award)))
}

test "a challenge can't close in the past, or list a material twice" with scenarios {
  play(() => {
    hana = joined("hana")
    var late = celadon_challenge(), doubled = celadon_challenge()
    late.terms.closes_at = Clock.now() - 1m
    doubled.formula.ingredients =
      celadon().ingredients + [Ingredient { material: "silica", amount: 5 }]
    expect hana.send(Server.challenges.host(late)) fails e
      and e.message == "That deadline has already passed."
    expect hana.send(Server.challenges.host(doubled)) fails e
      and e.message.starts_with("silica is listed twice.")
    expect hana.send(Server.lobby.list()).is_empty()
  })
}

test "a member posts a starting recipe, after a mistake is explained" with scenarios, test_tabs {
  set_time_limit(120s)
  play(() => {
    tab = joined("hana").open_tab("/")
    tab.click("Host a challenge")
    tab.type("Title", "Ash Wednesday")
    tab.type("Deadline", "2027-04-01T18:00")
    tab.type("Recipe name", "Simple Ash")
    tab.type("How it comes out", "Olive, with rivulets")
    tab.type("Material 1", "wood")
    tab.click("Wood ash")
    tab.type("Amount 1", "50.5")
    tab.click("Add a material")
    tab.type("Material 2", "Creek clay")
    tab.type("Amount 2", "0")
    tab.type("Cone", "04")
    tab.click("Post the challenge")
    expect tab.is_visible("Enter an amount from 0.01 to 10,000.")

    tab.type("Amount 2", "45")
    expect tab.is_visible("Total: 95.5")
    tab.click("Post the challenge")
    expect tab.has_text(css("main"), "Cone 04 oxidation · hosted by hana")
  })
}
