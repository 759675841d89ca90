// The controls that change the last map's club.
import ../map/editing { Editing }
import ../map/pieces
import ../rules/club { Club, MemberNumber }
import ./clubs { Preset }

must not panic

pub view ClubControls(edit club: Club, edit editing: Editing) {
  <div class="club-controls">
    <div class="chips">
      <label>
        <input
          type="checkbox"
          role="switch"
          checked={@editing != :off}
          on.change={@editing = Editing.switched(checked)}
        />
        "Edit the club"
      </label>
      <p class="turnout" aria-live="polite">{turnout(@club.voters().size)}</p>
    </div>
    if @editing is :on(selected) {
      <MemberControls club={edit @club} number={selected} on.select={@editing = :on(value)}/>
    }
    <div class="chips presets" role="group" aria-label="Replace the whole club">
      for preset in Preset.all {
        <button class="small" on.click={@club = clubs.of(preset)}>{preset.label}</button>
      }
    </div>
  </div>
}

view MemberControls(edit club: Club, number: MemberNumber, on.select: MemberNumber) {
  live member = @club.members[number]
  live is_last_voter = not @club.can_send_home(number)

  <div class="chips member-controls">
    <select aria-label="Member to edit" value={number} on.change={on.select(value)}>
      for i, it in @club.members {
        <option value="{i}">"{it.name}{if it.is_home { " (at home)" } else { "" }}"</option>
      }
    </select>
    <button
      class="small home"
      disabled={@is_last_voter}
      on.click={if @member.is_home { @club.bring_back(number) } else { @club.send_home(number) }}
    >
      if @member.is_home { "Bring {@member.name} back" } else { "Send {@member.name} home" }
    </button>
    <button class="small by-keys" on.click={Window.focus(pieces.selected_handle)}>
      "Move by arrow keys"
    </button>
    if @is_last_voter { <span>"The last voter can’t be sent home."</span> }
  </div>
}

fn turnout(voters: Int) -> Text {
  "{voters} of the {club.size} members {if voters == 1 { "votes" } else { "vote" }}"
}
