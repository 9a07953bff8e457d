expect arrange(Family([])) == [Spot { x: 0, y: 0 }]

test "a parent is to the left of its children, and halfway between them" {
  spots = arrange(Family([0, 0, 1, 1]))
  expect spots.map(spot => (spot.x, spot.y))
    == [(0, 86), (284, 43), (284, 172), (568, 0), (568, 86)]
}

test "no two cards overlap, in any tree" (choices: List<u8>) {
  spots = arrange(Family(List.filled_by(choices.size, i => Size(Int(choices[i]) % (i + 1)))))
  for i, a in spots {
    expect spots[..i].all(b => (a.x - b.x).abs() > card_width or (a.y - b.y).abs() > card_height)
  }
}
