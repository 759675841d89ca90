// The buttons that a reader moves: a token for each candidate, and a handle for each member.
import icons { Icon }
import ../rules/club { Club }
import ../rules/election { Candidate }
import ../rules/point
import ./editing { Editing }
import ./inspection { inspection }
import ./moving { Movable, mover }

pub view Token(
  moves: mover,
  candidate: Candidate,
  is_crowned: Bool,
  is_spoiler: Bool,
  is_sitting_out: Bool,
) {
  <Movable
    moves={moves}
    piece={:candidate(candidate.name)}
    at={candidate.at}
    class="plain token {candidate.name.name}"
    class.sitting-out={is_sitting_out}
    class.held={moves.held == :candidate(candidate.name)}
    aria-label="Move {candidate.name.label}"
  >
    if is_crowned { <span class="crown"><Icon name={icons.crown}/></span> }
    {candidate.name.label}
    if is_spoiler {
      <span
        class="tag"
        class.at-left={candidate.at.x < 3}
        class.at-right={candidate.at.x > point.width - 3}
      >
        "Spoiler"
      </span>
    }
  </Movable>
}

// The id of the selected member's handle.
pub const selected_handle = "selected-member"

// An unseen button over each member's dot. Only the selected member's is in the tab order, and it
// lies over everything else, so that a member who's covered can be picked by name and then moved.
pub view Handles(moves: mover, inspected: inspection, club: Club, edit editing: Editing) {
  for number, member in club.members {
    is_selected = @editing == :on(number)
    <Movable
      moves={moves}
      piece={:member(number)}
      at={member.at}
      id={if is_selected { selected_handle }}
      class="plain handle"
      class.selected={is_selected}
      class.voting={not member.is_home}
      tabindex={if is_selected { 0 } else { -1 }}
      aria-label="Move {member.name}"
      on.pointerenter={inspected.point_at(number)}
      on.pointerleave={inspected.clear()}
      on.focus={@editing = :on(number)}
    />
  }
}
