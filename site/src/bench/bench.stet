// A map to experiment on, and beside it the count and the words that follow it.
import ../map/editing { Editing }
import ../map/layers
import ../map/opinion_map { OpinionMap }
import ../map/winning_ground { WinningGround }
import ../rules/count { Count }
import ../rules/election { Name }
import ../rules/lineup { Lineup }
import ../rules/method { Method }
import ../rules/spoilers
import ../words/prose { Prose }
import ./check_by_hand { CheckByHand }
import ./commentary
import ./controls { Controls, Scouting }
import ./pick { Pick }
import ./tallies
import ./worksheet_table { WorksheetTable }

// `...header` goes to the heading that names the winner.
pub view Bench(
  method: Method,
  compared: [Method],
  edit lineup: Lineup,
  start: Lineup,
  edit editing: Editing = :off,
  above_result: view(),
  above_tools: view(),
  below_map: view(),
  ...header,
) {
  var picked = Pick.first
  var scouted: Name? = none
  live election = @lineup.election()
  live counts = method.counts(@election)
  live showing = @picked.position(method, @counts)

  <Steady class="bench">
    <div class="map-column">
      <Steady class="pinned">
        <CountedMap
          method={method}
          lineup={edit @lineup}
          count={@counts.get(@showing)}
          scouted={@scouted}
          editing={edit @editing}
        />
        above_tools()
        <div class="tools">
          <Controls lineup={edit @lineup} start={start}/>
          <Scouting election={@election} scouted={edit @scouted}/>
          below_map()
        </div>
      </Steady>
    </div>
    <div class="findings">
      <header ...>
        above_result()
        <h3 aria-live="polite"><Prose text="{method.winner(@election).label} is president"/></h3>
        <CheckByHand
          method={method}
          lineup={@lineup}
          picked={edit @picked}
          draw_table={WorksheetTable}
        />
      </header>
      if method != :runoff { <tallies.Bars method={method} election={@election}/> }
      <tallies.Splits method={method} counts={@counts} picked={edit @picked} is_beside_map={true}/>
      if method == :approval {
        <label class="reach">
          <span>"Reach: {@lineup.reach} paces"</span>
          <input type="range" min="10" max="60" value={edit @lineup.reach}/>
        </label>
      }
      <commentary.Verdict method={method} lineup={@lineup}/>
      <commentary.Spoilers method={method} lineup={edit @lineup}/>
      <commentary.Comparison method={method} others={compared} election={@election}/>
    </div>
  </Steady>
}

view CountedMap(
  method: Method,
  edit lineup: Lineup,
  count: Count?,
  scouted: Name?,
  edit editing: Editing,
) {
  live election = @lineup.election()

  <OpinionMap
    lineup={edit @lineup}
    count={count}
    method={method}
    crowned={method.winner(@election)}
    spoilers={spoilers.find(method, @election)}
    editing={edit @editing}
  >
    view under_members() {
      if scouted is some(name) and @election.is_standing(name) {
        <WinningGround method={method} lineup={@lineup} name={name}/>
      }
    }
    view over_members() {
      if method == :head_to_head { <layers.Arrows election={@election}/> }
    }
  </OpinionMap>
}

// The map is pinned while the prose scrolls. So the bench and its pinned part each hold their
// height during a drag, or the map would slide under the pointer as their words grew and shrank.
view Steady(children: view(), ...div) {
  var held_height: F64? = none

  <div
    ...
    style.--held-height={if @held_height is some(height) { "{height}px" }}
    on.pointerdown={if event.button == 0 { @held_height = event.height }}
    on.pointerup={@held_height = none}
    on.pointercancel={@held_height = none}
    on.pointerleave={@held_height = none}
  >
    children()
  </div>
}
