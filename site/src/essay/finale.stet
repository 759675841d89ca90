// The last map, where all five methods count at once.
import widgets/tabs
import ../bench/bench { Bench }
import ../rules/election { Name }
import ../rules/lineup { Lineup }
import ../rules/method { Method }
import ./outcome { Outcome }
import ./setups

pub view Finale() {
  var lineup = setups.finale()
  var method = Method.plurality

  <section class="chapter" id="all">
    <div class="essay">
      <p class="kicker">"6 · All five at once"</p>
      <h2>"The annual general meeting"</h2>
      <p>
        "Nobody will give way, so the secretary has five candidates stand and counts the votes all five ways, hoping that it won’t matter. Her first try gives five presidents. Pick a method to hear its case against the others, and then see whether you can make all five agree."
      </p>
    </div>
    <div class="exhibit">
      <p class="spread" aria-live="polite">{spread(@lineup)}</p>
      <tabs.Tabs
        id="methods"
        class="outcomes"
        aria-label="Methods"
        items={Method.all}
        selected={@method}
        on.select={@method = value}
      >
        view label(tab) { <Outcome method={tab} election={@lineup.election()}/> }
      </tabs.Tabs>
      <tabs.Panel id="methods">
        <Bench
          method={@method}
          compared={Method.all.filter(it => it != @method)}
          lineup={edit @lineup}
          start={setups.finale()}
        />
      </tabs.Panel>
    </div>
  </section>
}

fn spread(lineup: Lineup) -> Text {
  winners: Set<Name> = Set.of(Method.all.map(method => method.winner(lineup.election())))
  if winners.size == 1 { "All five methods agree." } else { "{winners.size} different winners" }
}
