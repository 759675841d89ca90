// The controls under a map.
import icons { Icon }
import ../rules/election { Election, Name }
import ../rules/lineup { Lineup }
import ../rules/prospects { Shade }
import ../words/tie_notices

must not panic

pub view Controls(edit lineup: Lineup, start: Lineup) {
  // Reset leaves the club alone.
  live reset = start.with_club(@lineup.club)

  <div class="controls">
    <div class="chips standing" role="group" aria-label="Who is standing">
      <span>"Standing"</span>
      for candidate in @lineup.candidates {
        name = candidate.name
        <label class="{name.name}">
          <input
            type="checkbox"
            checked={@lineup.is_standing(name)}
            disabled={not @lineup.can_withdraw(name)}
            on.change={if checked { @lineup.bring_back(name) } else { @lineup.withdraw(name) }}
          />
          {name.label}
        </label>
      }
    </div>
    <button class="ghost small reset" disabled={@lineup == @reset} on.click={@lineup = @reset}>
      <Icon name={icons.rotate_ccw}/> "Reset"
    </button>
  </div>
}

// Picks whose winning ground is shaded. Pressing the same name again clears it.
pub view Scouting(election: Election, edit scouted: Name?) {
  <div class="chips scouting" role="group" aria-label="Shade where a candidate would win">
    <span>"Shade the winning spots for"</span>
    for candidate in election.candidates {
      name = candidate.name
      <button
        class="small {name.name}"
        aria-pressed={@scouted == name}
        on.click={@scouted = if @scouted == name { none } else { name }}
      >
        {name.label}
      </button>
    }
  </div>
  if @scouted is some(name) and election.is_standing(name) { <ShadingKey name={name}/> }
}

view ShadingKey(name: Name) {
  <div class="shading-key {name.name}">
    <ul aria-label="Key to the shading">
      for shade in Shade.all {
        <li>
          <svg viewBox="0 0 1 1" aria-hidden="true">
            <rect class="shade {shade.name}" width="1" height="1"/>
          </svg>
          "{name.label} {meaning(shade)}"
        </li>
      }
    </ul>
    <small>{tie_notices.in_shading}</small>
  </div>
}

table meaning(shade: Shade) -> Str {
  :full => "wins with no tie in the count"
  :pale => "wins, but the count settles a tie"
}
