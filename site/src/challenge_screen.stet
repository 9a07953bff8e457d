// One challenge, with its family tree, its entries and its standings.
import locale
import widgets/relative_time { RelativeTime }
import widgets/tabs
import ../../src/board { Board }
import ../../src/loading
import ./entry_table { EntryTable }
import ./family_tree { FamilyTree }
import ./kiln_news { KilnNews }
import ./layout { Shell }
import ./recipe_links { recipe_address }
import ./standings { Leaders, Standings }

table Tab   | label: Str {
  tree      | "Family tree"
  entries   | "Entries"
  standings | "Standings"
}

view ChallengeScreen(id: Text, edit show: Tab = :tree) at "/challenges/{id}" in Shell {
  live contest = await Server.board.get(id)
  live loaded = await Server.loading.places(id)

  <title>{@contest.terms.title}</title>
  <main class="flow">
    <header>
      <hgroup>
        <h1>{@contest.terms.title}</h1>
        <p>"{@contest.firing} · hosted by {@contest.host}"</p>
        if not @contest.terms.brief.is_blank() { <p class="prose lead">{@contest.terms.brief}</p> }
      </hgroup>
      <div class="row">
        if @contest.may_manage {
          <a class="button" href="/challenges/{id}/manage">"Manage"</a>
        }
        <a class="button primary" href={recipe_address(id, 0)}>"See the starting recipe"</a>
      </div>
    </header>
    <Leaders names={@contest.leaders} is_open={@contest.is_open}/>
    <Figures contest={@contest}/>
    <tabs.Tabs
      id="challenge"
      aria-label="Views"
      items={Tab.all}
      selected={@show}
      on.select={@show = value}
    >
      view label(tab) { {tab.label} }
    </tabs.Tabs>
    <tabs.Panel id="challenge" class="stack">
      match @show {
        :tree => {
          <FamilyTree contest={@contest}/>
          <KilnNews contest={@contest} loaded={@loaded.map(it => it.entry)}/>
        }
        :entries => <EntryTable contest={@contest}/>
        :standings => <Standings contest={@contest}/>
      }
    </tabs.Panel>
  </main>
}

view Figures(contest: Board) {
  <dl class="stats">
    <div>
      <dt>"Entries"</dt>
      <dd>"{contest.cards.size - 1}"</dd>
      <dd>"from {contest.standings.size.with_noun("member", "members")}"</dd>
    </div>
    <div>
      <dt>"Firings"</dt>
      <dd>"{contest.cards.sum(card => card.firings)}"</dd>
      <dd>"{contest.cards.sum(card => card.successes)} got the effect"</dd>
    </div>
    <div>
      <dt>"Points earned"</dt>
      <dd>{contest.cards.sum(card => card.points.earned).with_commas()}</dd>
      <dd>"{contest.award.with_commas()} for each success"</dd>
    </div>
    <div>
      <dt>
        if contest.is_open { "Closes" } else { "Closed" }
      </dt>
      <dd><RelativeTime at={contest.terms.closes_at} is_past={not contest.is_open}/></dd>
      <dd>{locale.date_time(contest.terms.closes_at)}</dd>
    </div>
  </dl>
}
