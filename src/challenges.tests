import server/scenarios { TestClient }
import ../share/glaze { Ingredient, celadon, promise_of }
import ./account { joined }
import ./main { play }
import ./lobby

// It closes in a week.
pub fn celadon_challenge(title: Str = "Spring Celadon", award: Award = 100) -> NewChallenge {
  terms = Terms { title, brief: "Take it somewhere new.", closes_at: Clock.now() + 168h }
  NewChallenge { terms, award, promise: promise_of("Leach"), formula: celadon() }
}

pub fn hosted_by(member: TestClient, award: Award = 100) -> Text {
  member.send(Server.challenges.host(celadon_challenge(award: award)))
}

test "a challenge can't close in the past, or list a material twice" with scenarios {
  play(() => {
    hana = joined("hana")
    var late = celadon_challenge(), doubled = celadon_challenge()
    late.terms.closes_at = Clock.now() - 1m
    doubled.formula.ingredients =
      celadon().ingredients + [Ingredient { material: "silica", amount: 5 }]
    expect hana.send(Server.challenges.host(late)) fails e
      and e.message == "That deadline has already passed."
    expect hana.send(Server.challenges.host(doubled)) fails e
      and e.message.starts_with("silica is listed twice.")
    expect hana.send(Server.lobby.list()).is_empty()
  })
}
