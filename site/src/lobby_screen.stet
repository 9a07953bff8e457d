// The first screen lists the challenges.
import ../../src/lobby { Listing }
import ./layout { Shell }

view Lobby() at "/" in Shell {
  live listings = await Server.lobby.list()
  live open = @listings.filter(listing => listing.is_open)
  live finished = @listings.filter(listing => not listing.is_open)

  <main class="flow">
    <header>
      <hgroup>
        <h1>"Challenges"</h1>
        <p>"Change one thing, promise an effect, and let other people's kilns decide."</p>
      </hgroup>
      <a class="button primary" href="/host">"Host a challenge"</a>
    </header>
    <section id="open">
      <h2>"Open now"</h2>
      if @open.is_empty() {
        <p class="empty">"No challenge is open. Post a glaze that you'd like to see remixed."</p>
      }
      <div class="shelf">
        for listing in @open { <ChallengeCard listing={listing}/> }
      </div>
    </section>
    if not @finished.is_empty() {
      <section id="finished">
        <h2>"Finished"</h2>
        <div class="shelf">
          for listing in @finished { <ChallengeCard listing={listing}/> }
        </div>
      </section>
    }
  </main>
}

view ChallengeCard(listing: Listing) {
  <article class="card">
    <h3><a href="/challenges/{listing.id}">{listing.terms.title}</a></h3>
    <p class="muted">"{listing.firing} · hosted by {listing.host}"</p>
  </article>
}
