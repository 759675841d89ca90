// A map to experiment on, and beside it the count and the words that follow it.
import ../map/layers
import ../map/opinion_map { OpinionMap }
import ../rules/lineup { Lineup }
import ../rules/method { Method }
import ../words/prose { Prose }
import ./commentary
import ./tallies

pub view Bench(method: Method, edit lineup: Lineup, children: view()) {
  var chosen = 0
  live election = @lineup.election()
  live winner = method.winner(@election)
  live counts = method.counts(@election)

  // A drag can end a runoff before the round that was chosen.
  live showing = max(0, min(@chosen, @counts.size - 1))

  <div class="bench">
    <div class="map-column">
      <div class="pinned">
        <OpinionMap lineup={edit @lineup} count={@counts.get(@showing)} crowned={@winner}>
          if method == :head_to_head { <layers.Arrows election={@election}/> }
        </OpinionMap>
      </div>
    </div>
    <div class="findings">
      <header>
        children()
        <h3 aria-live="polite"><Prose text="{@winner.label} is president"/></h3>
      </header>
      if method != :runoff { <tallies.Bars method={method} election={@election}/> }
      if method is :runoff | :head_to_head {
        <tallies.Splits
          method={method}
          counts={@counts}
          showing={@showing}
          on.choose={@chosen = value}
        />
      }
      if method == :approval {
        <label class="reach">
          <span>"Reach: {@lineup.reach} paces"</span>
          <input type="range" min="10" max="60" value={edit @lineup.reach}/>
        </label>
      }
      <commentary.Verdict method={method} election={@election}/>
    </div>
  </div>
}
