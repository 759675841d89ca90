// A map to experiment on, and beside it the count and the words that follow it.
import icons { Icon }
import widgets/dialog
import ../map/layers
import ../map/opinion_map { OpinionMap }
import ../map/winning_ground { WinningGround }
import ../rules/election { Name }
import ../rules/lineup { Lineup }
import ../rules/method { Method }
import ../rules/spoilers
import ../words/phrases
import ../words/prose { Prose }
import ./commentary
import ./controls { Controls, Scouting }
import ./tallies
import ./worksheet { Worksheet }

pub view Bench(
  method: Method,
  compared: [Method],
  edit lineup: Lineup,
  start: Lineup,
  above_result: view(),
  below_map: view(),
) {
  var chosen = 0
  var scouted: Name? = none
  var is_checking = false
  live election = @lineup.election()
  live winner = method.winner(@election)
  live counts = method.counts(@election)

  // A drag can end a runoff before the round that was chosen.
  live showing = max(0, min(@chosen, @counts.size - 1))

  <div class="bench">
    <Pinned>
      <OpinionMap
        lineup={edit @lineup}
        count={@counts.get(@showing)}
        crowned={@winner}
        spoilers={spoilers.find(method, @election)}
      >
        view under_members() {
          if @scouted is some(name) and @election.is_standing(name) {
            <WinningGround method={method} lineup={@lineup} name={name}/>
          }
        }
        view over_members() {
          if method == :head_to_head { <layers.Arrows election={@election}/> }
        }
      </OpinionMap>
      <div class="tools">
        <Controls lineup={edit @lineup} start={start}/>
        <Scouting election={@election} scouted={edit @scouted}/>
        below_map()
      </div>
    </Pinned>
    <div class="findings">
      <header>
        above_result()
        <h3 aria-live="polite"><Prose text="{@winner.label} is president"/></h3>
        <button class="small check" disabled={@counts.is_empty()} on.click={@is_checking = true}>
          <Icon name={icons.tally_5}/> "Check by hand"
        </button>
      </header>
      if method != :runoff { <tallies.Bars method={method} election={@election}/> }
      <tallies.Splits
        method={method}
        counts={@counts}
        showing={@showing}
        on.choose={@chosen = value}
      />
      if method == :approval {
        <label class="reach">
          <span>"Reach: {@lineup.reach} paces"</span>
          <input type="range" min="10" max="60" value={edit @lineup.reach}/>
        </label>
      }
      <commentary.Verdict method={method} election={@election}/>
      <commentary.Spoilers method={method} lineup={edit @lineup}/>
      <commentary.Comparison method={method} others={compared} election={@election}/>
    </div>
  </div>
  if @is_checking and @counts.get(@showing) is some(count) {
    <dialog.Dialog class="worksheet" aria-label="Check by hand" on.close={@is_checking = false}>
      <header>
        <h3>"{phrases.title(method)}, counted by hand"</h3>
        <button on.click={@is_checking = false}>"Close"</button>
      </header>
      <tallies.Splits
        method={method}
        counts={@counts}
        showing={@showing}
        on.choose={@chosen = value}
      />
      <Worksheet election={@election} count={count}/>
    </dialog.Dialog>
  }
}

// Keeps the map in view while the prose beside it scrolls. The column holds its height during a
// drag, since otherwise the map would slide under the pointer as the prose grew and shrank.
view Pinned(children: view()) {
  var held_height: F64? = none

  <div
    style.height={if @held_height is some(height) { "{height}px" }}
    on.pointerdown={if event.button == 0 { @held_height = event.height }}
    on.pointerup={@held_height = none}
    on.pointerleave={@held_height = none}
  >
    <div class="pinned">children()</div>
  </div>
}
