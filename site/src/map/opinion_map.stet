// The opinion map, and the candidates and members that are dragged across it.
import icons { Icon }
import ../rules/club { Club, Member, MemberNumber }
import ../rules/count { Count }
import ../rules/election { Candidate, Name }
import ../rules/lineup { Lineup }
import ../rules/method { Method }
import ../rules/point { Point }
import ../rules/spoilers { Spoiler }
import ../words/caption
import ./editing { Editing }
import ./inspection { Caption, MemberCursor, inspection }
import ./layers
import ./moving { DragArea, Movable, Move, Piece, mover }
import ./placing { percent_across, percent_down }

must not panic

// With a `method`, a caption also says who would win by it if that member stayed home.
pub view OpinionMap(
  edit lineup: Lineup,
  count: Count?,
  method: Method? = none,
  crowned: Name? = none,
  spoilers: [Spoiler] = [],
  edit editing: Editing = :off,
  under_members: view(),
  over_members: view(),
) {
  live election = @lineup.election()
  live is_editing = @editing != :off
  live inspected = inspection(@editing)
  live captioned = @inspected.member.map(number => @lineup.club.members[number])
  live moves = mover(on.pick_up: pick_up(value), on.move: place(value))

  // A piece that's taken off the map while it's held never hears that it was let go.
  task release_removed {
    restart on @lineup.withdrawn, @is_editing

    @moves.let_go()
  }

  fn pick_up(piece: Piece) {
    @inspected.clear()
    if piece is :member(number) { @editing = :on(number) }
  }

  fn place(move: Move) {
    match move.piece {
      :candidate(name) => @lineup.move(name, move.to)
      :member(number) => @lineup.club.move(number, move.to)
    }
  }

  <figure class="opinion-map">
    <DragArea moves={@moves} class="sheet" class.editing={@is_editing}>
      <Ground>
        <g class="terrain">
          if count is some(shown) { <layers.Catchments count={shown}/> }
          under_members()
        </g>
        <layers.Grid/>
        if @captioned is some(member) and not member.is_home {
          <layers.Sightlines election={@election} voter={member.at}/>
        }
        for number in from_the_bottom(@lineup.club) {
          <layers.Dot
            member={@lineup.club.members[number]}
            count={count}
            on.pointerenter={@inspected.point_at(number)}
            on.pointerleave={if not event.touch { @inspected.clear() }}
          />
        }
        over_members()
      </Ground>
      for candidate in @election.candidates {
        <Token
          moves={@moves}
          candidate={candidate}
          is_crowned={crowned == candidate.name}
          is_spoiler={spoilers.any(it => it.name == candidate.name)}
          is_sitting_out={count is some(shown) and not shown.election.is_standing(candidate.name)}
        />
      }
      <Headcounts voters={@election.voters}/>
      if @editing is :on(selected) {
        for number, member in @lineup.club.members {
          <Handle
            moves={@moves}
            number={number}
            member={member}
            is_selected={selected == number}
            on.pointerenter={@inspected.point_at(number)}
            on.pointerleave={@inspected.clear()}
            on.focus={@editing = :on(number)}
          />
        }
      } else {
        <MemberCursor inspected={@inspected} club={@lineup.club}/>
      }
    </DragArea>
    <Caption inspected={@inspected} lineup={@lineup} marking={count?.marking} method={method}/>
  </figure>
}

// The map before a guess. It gives nothing away, and its candidates are picked and not dragged.
pub view StillMap(lineup: Lineup, on.pick: Name) {
  <figure class="opinion-map still">
    <div class="sheet">
      <Ground>
        <layers.Grid/>
        for member in lineup.club.members { <layers.Dot member={member} count={none}/> }
      </Ground>
      for candidate in lineup.candidates {
        <button
          class="plain token {candidate.name.name}"
          aria-label="Guess {candidate.name.label}"
          style.left="{percent_across(candidate.at)}%"
          style.top="{percent_down(candidate.at)}%"
          on.click={on.pick(candidate.name)}
        >
          {candidate.name.label}
        </button>
      }
    </div>
    <figcaption>{caption.before_guess}</figcaption>
  </figure>
}

view Ground(children: view()) {
  <svg
    viewBox="0 0 {point.width} {point.height}"
    role="img"
    aria-label="A map of the opinions of {club.size} members"
  >
    children()
  </svg>
}

// Nobody at home covers a voter.
fn from_the_bottom(club: Club) -> List<MemberNumber> {
  numbers: List<MemberNumber> = List.filled_by(club.members.size, number => number)
  numbers.sorted_by(number => not club.members[number].is_home)
}

// Says how many voters share a spot. These lie over the tokens, so that a candidate can't hide one.
view Headcounts(voters: [Point]) {
  for spot, sharing in voters.group_by(it => it) key "{spot.x} {spot.y}" {
    if sharing.size == 1 { continue }
    <span
      class="headcount"
      class.below={spot.y < 5}
      role="img"
      aria-label="{sharing.size} voters share ({spot.x}, {spot.y})"
      style.left="{percent_across(spot)}%"
      style.top="{percent_down(spot)}%"
    >
      "{sharing.size}"
    </span>
  }
}

view Token(
  moves: mover,
  candidate: Candidate,
  is_crowned: Bool,
  is_spoiler: Bool,
  is_sitting_out: Bool,
) {
  <Movable
    moves={moves}
    piece={:candidate(candidate.name)}
    at={candidate.at}
    class="plain token {candidate.name.name}"
    class.sitting-out={is_sitting_out}
    class.held={moves.held == :candidate(candidate.name)}
    aria-label="Move {candidate.name.label}"
  >
    if is_crowned { <span class="crown"><Icon name={icons.crown}/></span> }
    {candidate.name.label}
    if is_spoiler {
      <span
        class="tag"
        class.at-left={candidate.at.x < 3}
        class.at-right={candidate.at.x > point.width - 3}
      >
        "Spoiler"
      </span>
    }
  </Movable>
}

// An unseen button over a member's dot. Only the selected member's is in the tab order, and it lies
// over everything else, so that a member who's covered can be picked by name and then moved.
view Handle(moves: mover, number: MemberNumber, member: Member, is_selected: Bool, ...Movable) {
  <Movable
    ...
    moves={moves}
    piece={:member(number)}
    at={member.at}
    id={if is_selected { editing.selected_handle }}
    class="plain handle"
    class.selected={is_selected}
    class.voting={not member.is_home}
    tabindex={if is_selected { 0 } else { -1 }}
    aria-label="Move {member.name}"
  />
}
