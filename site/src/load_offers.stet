// Adds an entry to a kiln load, from its own screen.
import ../../src/loading { Options }
import ../../src/recipes { Recipe }
import ./what_fits { AddButton }

pub view LoadOffers(recipe: Recipe, options: Options) {
  match options {
    :unfit => {}
    :on_load(loaded) => <p id="offers" class="alert">
      <span>
        "This is tile {loaded.tile} on your load "
        <a href="/bench/loads/{loaded.load_id}">{loaded.load_name}</a> "."
      </span>
    </p>
    :offers(offers) => <div id="offers" class="card stack">
      <h2>"Put it on a kiln load"</h2>
      if offers.is_empty() {
        <p class="muted">
          "To fire it with other entries, " <a href="/bench">"start a load on your bench"</a> "."
        </p>
      } else {
        <ul class="list">
          for offer in offers key offer.load.id {
            name = offer.load.details.name
            <li>
              <div>
                <a href="/bench/loads/{offer.load.id}">{name}</a>
                <small>{offer.refusal else offer.load.firing}</small>
              </div>
              if offer.refusal is none {
                <AddButton
                  load={offer.load}
                  id={recipe.challenge_id}
                  card={recipe.card}
                  class="end"
                  aria-label="Add to {name}"
                />
              }
            </li>
          }
        </ul>
      }
    </div>
  }
}
