// The last map, where all five methods count at once.
import widgets/tabs
import ../bench/bench { Bench }
import ../link/address
import ../link/copying { CopyLinkButton }
import ../map/editing { Editing }
import ../rules/election { Name }
import ../rules/lineup { Lineup }
import ../rules/method { Method }
import ./club_controls { ClubControls }
import ./outcome { Outcome }
import ./setups

pub view Finale() {
  var lineup = address.starting_map()
  var method = Method.plurality
  var editing = Editing.off

  <address.DropStaleLink shown={@lineup}/>
  <section class="chapter" id="all">
    <div class="essay">
      <p class="kicker">"6 · All five at once"</p>
      <h2>"The annual general meeting"</h2>
      <p>
        "Nobody will give way, so the secretary has five candidates stand and counts the votes all five ways, hoping that it won’t matter. Her first try gives five presidents. Pick a method to hear its case against the others, and then see whether you can make all five agree."
      </p>
      <p>
        "The voters matter as much as the candidates, and on this map you can change them too. Split the club into two camps, or gather it into one crowd, and see how often the methods agree as you drag the candidates about. The committee’s nine ballots are few enough to count yourself. Or turn on “Edit the club”, and move members or send them home. All five methods count just those who vote, so with an even turnout, a head-to-head match can be drawn."
      </p>
    </div>
    <div class="exhibit">
      <p class="spread" aria-live="polite">{spread(@lineup)}</p>
      <tabs.Tabs
        id="methods"
        class="outcomes"
        aria-label="Methods"
        items={Method.all}
        selected={@method}
        on.select={@method = value}
      >
        view label(tab) { <Outcome method={tab} election={@lineup.election()}/> }
      </tabs.Tabs>
      <tabs.Panel id="methods">
        <Bench
          method={@method}
          compared={Method.all.filter(it => it != @method)}
          lineup={edit @lineup}
          start={setups.finale()}
          editing={edit @editing}
        >
          view above_tools() {
            <ClubControls club={edit @lineup.club} editing={edit @editing}/>
          }
          view below_map() { <CopyLinkButton lineup={@lineup}/> }
        </Bench>
      </tabs.Panel>
    </div>
  </section>
}

fn spread(lineup: Lineup) -> Text {
  winners: Set<Name> = Set.of(Method.all.map(method => method.winner(lineup.election())))
  if winners.size == 1 { "All five methods agree." } else { "{winners.size} different winners" }
}
