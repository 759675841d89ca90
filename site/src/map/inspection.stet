// Whose ballot a map is showing, and the lines and the caption that show it.
import ../rules/club { Club, MemberNumber }
import ../rules/count { Marking }
import ../rules/election { Election }
import ../rules/lineup { Lineup }
import ../rules/method { Method }
import ../words/caption { Hint }
import ../words/prose { Prose }
import ./editing { Editing }
import ./layers
import ./placing { percent_across, percent_down }

data Pointed { number: MemberNumber, is_by_keys: Bool = false }

// A member who's pointed at comes before the one who's selected.
pub helper inspection(editing: Editing) {
  var pointed: Pointed? = none

  // These two aren't live values, since one that reads a helper's argument, in a view that's passed
  // the helper, slows every drag. test/moves_stay_optimized.mjs catches that.
  pub fn member() -> MemberNumber? { @pointed?.number else editing.selected() }

  pub fn hint() -> Hint? {
    match editing {
      :on(_) => :drag_members
      :off if @pointed?.is_by_keys == true => :pick_by_keys
      :off => none
    }
  }

  // After a touch, a member stays in the caption until something else takes it.
  task follow_selection {
    restart on editing

    @pointed = none
  }

  pub fn point_at(number: MemberNumber) { @pointed = Pointed { number } }

  pub fn reach_by_keys(number: MemberNumber) { @pointed = Pointed { number, is_by_keys: true } }

  pub fn clear() { @pointed = none }
}

// This is a view of its own so that pointing at a member doesn't redraw the rest of the map.
pub view BallotLines(inspected: inspection, club: Club, election: Election) {
  if inspected.member() is some(number) and not club.members[number].is_home {
    <layers.Sightlines election={election} voter={club.members[number].at}/>
  }
}

pub view Caption(inspected: inspection, lineup: Lineup, marking: Marking?, method: Method?) {
  <figcaption class.with-answer={method is not none}>
    if inspected.member() is some(number) {
      <Prose text={caption.of_member(lineup, number, marking, method, inspected.hint())}/>
    } else {
      {caption.invitation(marking)}
    }
  </figcaption>
}

const last_member = club.size - 1

// The keyboard's way to point at a member. It's an unseen slider, with a ring where it has got to.
pub view MemberCursor(inspected: inspection, club: Club) {
  var number: MemberNumber = 0
  live member = club.members[@number]

  <span
    class="member-cursor"
    style.left="{percent_across(@member.at)}%"
    style.top="{percent_down(@member.at)}%"
  >
    <input
      type="range"
      min="0"
      max={last_member}
      aria-label="Member whose ballot is shown"
      aria-valuetext={@member.name}
      value={edit @number}
      on.focus={inspected.reach_by_keys(@number)}
      on.input={inspected.reach_by_keys(@number)}
      on.blur={inspected.clear()}
    />
  </span>
}
