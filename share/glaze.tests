pub fn celadon() -> Formula {
  Formula {
    ingredients: [
      Ingredient { material: "Feldspar", amount: 40 },
      Ingredient { material: "Silica", amount: 30 },
      Ingredient { material: "Whiting", amount: 20 },
      Ingredient { material: "Kaolin", amount: 10 },
    ],
    cone: 10,
    atmosphere: :reduction,
    application: "One dip",
    schedule: "Natural cooling",
  }
}

pub fn promise_of(name: Name) -> Promise {
  Promise { name, effect: "Comes out {name}", color: colors.rgb(120, 170, 150), surface: :glossy }
}

expect cone_text(6) == "6" and cone_text(-6) == "06" and cone_text(-10) == "010"
expect weight_text(100) == "100" and weight_text(0.5) == "0.5"
