// What a member might fire next, and what others have just fired.
import ../../src/board { Board }
import ./ancestor_warnings { AncestorBadge }
import ./recipe_links { RecipeLink }
import ./report_list { OutcomeBadge }

const max_suggestions = 5

// `loaded` has the entries that are already on the member's loads.
pub view KilnNews(contest: Board, loaded: List<Size>) {
  <div class="halves">
    if contest.is_open { <Suggestions contest={contest} loaded={loaded}/> }
    <LatestFirings contest={contest}/>
  </div>
}

// The entries with the fewest firings come first, so that each gets its chance to score.
view Suggestions(contest: Board, loaded: List<Size>) {
  live waiting = contest.cards
    .filter(card => card.may_test and not loaded.has(card.number))
    .sorted_by(card => card.firings)

  <div id="suggestions" class="card stack">
    <h2>"Waiting for your kiln"</h2>
    if @waiting.is_empty() {
      <p class="muted">"There's nothing for you to fire right now."</p>
    }
    <ul class="list">
      for card in @waiting[..min(@waiting.size, max_suggestions)] {
        <li>
          <RecipeLink id={contest.id} card={card} detail={card.promise.effect}/>
          <span class="marks end">
            <AncestorBadge card={card}/>
            <span class="badge">{card.firings.with_noun("firing", "firings")}</span>
          </span>
        </li>
      }
    </ul>
  </div>
}

view LatestFirings(contest: Board) {
  <div id="latest" class="card stack">
    <h2>"Latest firings"</h2>
    if contest.latest.is_empty() { <p class="muted">"Nobody has reported a firing."</p> }
    <ul class="list">
      for i, report in contest.latest if contest.cards.get(report.number) is some(card) key i {
        <li>
          <RecipeLink id={contest.id} card={card} detail="Fired by {report.tester}"/>
          <OutcomeBadge report={report}/>
        </li>
      }
    </ul>
  </div>
}
