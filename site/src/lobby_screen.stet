// The first screen lists the challenges.
import widgets/relative_time { RelativeTime }
import ../../src/lobby { Listing }
import ./how_it_works { HowItWorks }
import ./layout { Shell }
import ./standings { Leaders }
import ./swatch { Swatch }

view Lobby() at "/" in Shell {
  live listings = await Server.lobby.list()
  live open = @listings.filter(listing => listing.is_open)
  live finished = @listings.filter(listing => not listing.is_open)

  <main class="flow">
    <header>
      <hgroup>
        <h1>"Challenges"</h1>
        <p>"Change one thing, promise an effect, and let other people's kilns decide."</p>
      </hgroup>
      <a class="button primary" href="/host">"Host a challenge"</a>
    </header>
    <section id="open">
      <h2>"Open now"</h2>
      if @open.is_empty() {
        <p class="empty">"No challenge is open. Post a glaze that you'd like to see remixed."</p>
      }
      <div class="shelf">
        for listing in @open { <ChallengeCard listing={listing}/> }
      </div>
    </section>
    if not @finished.is_empty() {
      <section id="finished">
        <h2>"Finished"</h2>
        <div class="shelf">
          for listing in @finished { <ChallengeCard listing={listing}/> }
        </div>
      </section>
    }
    <section><h2>"How it works"</h2><HowItWorks/></section>
  </main>
}

view ChallengeCard(listing: Listing) {
  <article class="card challenge">
    <div class="rack">
      for i, promise in listing.tiles key i { <Swatch promise={promise} width={42}/> }
    </div>
    <h3><a href="/challenges/{listing.id}">{listing.terms.title}</a></h3>
    <p class="muted">"{listing.firing} · hosted by {listing.host}"</p>
    <p>
      "{listing.entries.with_noun("entry", "entries")} · {listing.firings.with_noun("firing", "firings")}"
    </p>
    <Leaders names={listing.leaders} is_open={listing.is_open}/>
    <div class="row">
      <small class="muted">
        if listing.is_open { "Closes " } else { "Closed " }
        <RelativeTime at={listing.terms.closes_at} is_past={not listing.is_open}/>
      </small>
      if listing.my_standing is some(mine) {
        <span class="badge primary end">
          if mine.points.kept == 0 {
            "You've entered"
          } else {
            "You're #{mine.place}, with {mine.points.kept.with_commas()}"
          }
        </span>
      }
    </div>
  </article>
}
