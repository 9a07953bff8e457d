import ./glaze { promise_of }

// The current wording is Gold.
fn verdict(last_read: Str?, chosen_for: Str?) -> Text {
  (read, chosen) = (last_read.map(it => promise_of(it)), chosen_for.map(it => promise_of(it)))
  found = doubt(promise_of("Gold"), read, chosen) else return "filed"
  "{if found.is_unread { "read" } else { "chose for" }} {found.earlier?.name else "who knows what"}"
}

test verdict {
  "Gold", "Gold" => "filed"
  "Gold", none   => "filed"
  none, "Gold"   => "filed"
  "Jade", "Gold" => "read Jade"
  "Jade", "Blue" => "read Jade"
  "Jade", none   => "read Jade"
  "Gold", "Blue" => "chose for Blue"
  none, "Blue"   => "chose for Blue"
  none, none     => "chose for who knows what"
}
