// The controls that change the last map's club.
import ../rules/club { Club }
import ./clubs { Preset }

must not panic

pub view ClubControls(edit club: Club) {
  <div class="club-controls">
    <div class="chips">
      <p class="turnout" aria-live="polite">{turnout(@club.voters().size)}</p>
    </div>
    <div class="chips presets" role="group" aria-label="Replace the whole club">
      for preset in Preset.all {
        <button class="small" on.click={@club = clubs.of(preset)}>{preset.label}</button>
      }
    </div>
  </div>
}

fn turnout(voters: Int) -> Text {
  "{voters} of the {club.size} members {if voters == 1 { "votes" } else { "vote" }}"
}
