// The first screen, and the words that explain the map.
import ../bench/check_by_hand { CheckAnyMethod }
import ../bench/commentary
import ../bench/worksheet { TableData }
import ../map/opinion_map { OpinionMap }
import ../rules/club
import ../rules/count { first_choices }
import ../rules/method { Method }
import ../words/prose { Prose }
import ./outcome { Outcome }
import ./setups

must not panic

pub view Opening(draw_table: view(TableData)) {
  var lineup = setups.opening()
  live election = @lineup.election()

  <header class="opening" id="top">
    <hgroup>
      <p class="kicker">"An essay you can rig"</p>
      <h1>"Same voters, " <em>"different winners"</em></h1>
      <p class="standfirst">
        <Prose text="A walking club of {club.size} members needs a president. Nobody changes their mind and nobody miscounts, yet the winner depends on how the votes are added up. Drag Ada, Ben or Cleo, and watch five ways of counting disagree."/>
      </p>
    </hgroup>
    <OpinionMap lineup={edit @lineup} count={first_choices(@election)}/>
    <div class="findings">
      <nav class="outcomes" aria-label="Chapters">
        for method in Method.all {
          <a href="#{method.name}"><Outcome method={method} election={@election}/></a>
        }
      </nav>
      <commentary.Ties methods={Method.all} election={@election}/>
      <commentary.TiedBallots lineup={@lineup}/>
      <commentary.EveryDisagreement election={@election}/>
      <CheckAnyMethod lineup={@lineup} draw_table={draw_table}/>
    </div>
  </header>
  <div class="essay">
    <p>
      "The club argues about two things: how hard to walk, and where to sleep afterward. So each member is a dot on a map of opinion, with gentle strolls to the west and hard climbs to the east, warm inns to the north and wild camping to the south. Each square is ten paces across."
    </p>
    <p>
      "The candidates stand on that map too, and "
      <strong>"members prefer whoever is nearest."</strong>
      " They vote honestly, and they keep their places until the last map, where you can move them or send them home. If two distances or two candidates’ totals are ever tied, the club’s rule favors the name that comes earlier in the alphabet. All that’s left to settle is how to count, and five members have views."
    </p>
  </div>
}
