// The opinion map, and the candidates and members that are dragged across it.
import icons { Icon }
import ../rules/club { Club, Member, MemberNumber }
import ../rules/count { Count, Marking }
import ../rules/election { Candidate, Name }
import ../rules/lineup { Lineup }
import ../rules/method { Method }
import ../rules/point { Point }
import ../rules/spoilers { Spoiler }
import ../words/caption { Hint }
import ../words/prose { Prose }
import ./editing { Editing }
import ./layers

must not panic

type Piece = candidate(Name) | member(MemberNumber)

// A press on a piece. It's a tap until it first slips too far, and a drag from then on.
data Grip {
  piece: Piece,
  start: Point,
  pointer: Int,
  // Where the press began, in pixels from the window's corner.
  pressed_x: F64,
  pressed_y: F64,
  // From the piece's middle to the pointer, in pixels.
  offset_x: F64,
  offset_y: F64,
  is_drag: Bool = false,
}

fn Grip.is_still_a_tap(self, event: PointerEvent) -> Bool {
  most_pixels = if event.touch or event.pen { 8.0 } else { 4.0 }
  not @is_drag and (event.client_x - @pressed_x).hypot(event.client_y - @pressed_y) <= most_pixels
}

// The member whose ballot is in the caption.
data Inspection { number: MemberNumber, is_by_keys: Bool = false }

// With a `method`, a caption also says who would win by it if that member stayed home.
pub view OpinionMap(
  edit lineup: Lineup,
  count: Count?,
  method: Method? = none,
  crowned: Name? = none,
  spoilers: [Spoiler] = [],
  edit editing: Editing = :off,
  under_members: view(),
  over_members: view(),
) {
  var grip: Grip? = none
  var inspected: Inspection? = none
  live election = @lineup.election()
  live is_editing = @editing != :off
  live captioned_number = @inspected?.number else @editing.selected()
  live captioned = @captioned_number.map(number => @lineup.club.members[number])
  live hint: Hint? = if @is_editing {
    :drag_members
  } else if @inspected?.is_by_keys == true {
    :pick_by_keys
  } else {
    none
  }

  // A piece that's taken off the map while it's held never hears that it was let go.
  task release_removed {
    restart on @lineup.withdrawn, @is_editing

    @grip = none
  }

  // After a touch, a member stays in the caption until something else takes it.
  task follow_selection {
    restart on @editing

    @inspected = none
  }

  fn place(piece: Piece, to: Point) {
    match piece {
      :candidate(name) => @lineup.move(name, to)
      :member(number) => @lineup.club.move(number, to)
    }
  }

  fn pick_up(piece: Piece, start: Point, event: PointerEvent) {
    if event.button != 0 or @grip is not none { return }
    @inspected = none
    if piece is :member(number) { @editing = :on(number) }
    @grip = Grip {
      piece,
      start,
      pointer: event.id,
      pressed_x: event.client_x,
      pressed_y: event.client_y,
      offset_x: event.x - event.width / 2.0,
      offset_y: event.y - event.height / 2.0,
    }
  }

  fn drag(event: PointerEvent) {
    held = @grip else return
    if held.pointer != event.id or held.is_still_a_tap(event) { return }
    @grip = Grip { ..held, is_drag: true }
    scale = F64(point.width) / event.width
    to = point.nearest((event.x - held.offset_x) * scale, (event.y - held.offset_y) * scale)
    place(held.piece, to)
  }

  fn put_back() {
    held = @grip.take() else return
    place(held.piece, held.start)
  }

  fn nudge(piece: Piece, from: Point, event: KeyEvent) {
    if event.alt or event.ctrl or event.meta { return }
    (across, down) = direction_of(event.key) else return
    event.prevent_default()
    paces = if event.shift { 5 } else { 1 }
    place(piece, point.nearest(F64(from.x + across * paces), F64(from.y + down * paces)))
  }

  <figure class="opinion-map">
    <div
      class="sheet"
      class.editing={@is_editing}
      on.pointermove={drag(event)}
      on.pointerup={if @grip?.pointer == event.id { @grip = none }}
      on.pointercancel={if @grip?.pointer == event.id { put_back() }}
      on.keydown.escape={put_back()}
    >
      <Ground>
        <g class="terrain">
          if count is some(shown) { <layers.Catchments count={shown}/> }
          under_members()
        </g>
        <layers.Grid/>
        if @captioned is some(member) and not member.is_home {
          <layers.Sightlines election={@election} voter={member.at}/>
        }
        for number in from_the_bottom(@lineup.club) {
          <layers.Dot
            member={@lineup.club.members[number]}
            count={count}
            on.pointerenter={@inspected = Inspection { number }}
            on.pointerleave={if not event.touch { @inspected = none }}
          />
        }
        over_members()
      </Ground>
      for candidate in @election.candidates {
        <Token
          candidate={candidate}
          is_crowned={crowned == candidate.name}
          is_spoiler={spoilers.any(it => it.name == candidate.name)}
          class.sitting-out={
            count is some(shown) and not shown.election.is_standing(candidate.name)
          }
          class.held={@grip?.piece == :candidate(candidate.name)}
          aria-label="Move {candidate.name.label}"
          on.pointerdown={pick_up(:candidate(candidate.name), candidate.at, event)}
          on.pointermove={}
          on.keydown={nudge(:candidate(candidate.name), candidate.at, event)}
        />
      }
      <Headcounts voters={@election.voters}/>
      if @editing is :on(selected) {
        for number, member in @lineup.club.members {
          <Handle
            member={member}
            is_selected={selected == number}
            on.pointerenter={@inspected = Inspection { number }}
            on.pointerleave={@inspected = none}
            on.focus={@editing = :on(number)}
            on.pointerdown={pick_up(:member(number), member.at, event)}
            on.pointermove={}
            on.keydown={nudge(:member(number), member.at, event)}
          />
        }
      } else {
        <MemberCursor
          club={@lineup.club}
          on.reach={@inspected = Inspection { number: value, is_by_keys: true }}
          on.leave={@inspected = none}
        />
      }
    </div>
    <Caption
      lineup={@lineup}
      number={@captioned_number}
      marking={count?.marking}
      method={method}
      hint={@hint}
    />
  </figure>
}

view Caption(
  lineup: Lineup,
  number: MemberNumber?,
  marking: Marking?,
  method: Method?,
  hint: Hint?,
) {
  <figcaption class.with-answer={method is not none}>
    if number is some(shown) {
      <Prose text={caption.of_member(lineup, shown, marking, method, hint)}/>
    } else {
      {caption.invitation(marking)}
    }
  </figcaption>
}

// The map before a guess. It gives nothing away, and its candidates are picked and not dragged.
pub view StillMap(lineup: Lineup, on.pick: Name) {
  <figure class="opinion-map still">
    <div class="sheet">
      <Ground>
        <layers.Grid/>
        for member in lineup.club.members { <layers.Dot member={member} count={none}/> }
      </Ground>
      for candidate in lineup.candidates {
        <Token
          candidate={candidate}
          aria-label="Guess {candidate.name.label}"
          on.click={on.pick(candidate.name)}
        />
      }
    </div>
    <figcaption>{caption.before_guess}</figcaption>
  </figure>
}

view Ground(children: view()) {
  <svg
    viewBox="0 0 {point.width} {point.height}"
    role="img"
    aria-label="A map of the opinions of {club.size} members"
  >
    children()
  </svg>
}

// Nobody at home covers a voter.
fn from_the_bottom(club: Club) -> List<MemberNumber> {
  numbers: List<MemberNumber> = List.filled_by(club.members.size, number => number)
  numbers.sorted_by(number => not club.members[number].is_home)
}

// Says how many voters share a spot. These lie over the tokens, so that a candidate can't hide one.
view Headcounts(voters: [Point]) {
  for spot, sharing in voters.group_by(it => it) key "{spot.x} {spot.y}" {
    if sharing.size == 1 { continue }
    <span
      class="headcount"
      class.below={spot.y < 5}
      role="img"
      aria-label="{sharing.size} voters share ({spot.x}, {spot.y})"
      style.left="{percent_across(spot)}%"
      style.top="{percent_down(spot)}%"
    >
      "{sharing.size}"
    </span>
  }
}

table direction_of(key: Str) -> (Int, Int)? {
  "ArrowLeft"  => (-1, 0)
  "ArrowRight" => (1, 0)
  "ArrowUp"    => (0, -1)
  "ArrowDown"  => (0, 1)
  else         => none
}

view Token(candidate: Candidate, is_crowned: Bool = false, is_spoiler: Bool = false, ...button) {
  <button
    ...
    class="plain token {candidate.name.name}"
    style.left="{percent_across(candidate.at)}%"
    style.top="{percent_down(candidate.at)}%"
  >
    if is_crowned { <span class="crown"><Icon name={icons.crown}/></span> }
    {candidate.name.label}
    if is_spoiler {
      <span
        class="tag"
        class.at-left={candidate.at.x < 3}
        class.at-right={candidate.at.x > point.width - 3}
      >
        "Spoiler"
      </span>
    }
  </button>
}

// An unseen button over a member's dot. Only the selected member's is in the tab order, and it lies
// over everything else, so that a member who's covered can be picked by name and then moved.
view Handle(member: Member, is_selected: Bool, ...button) {
  <button
    ...
    id={if is_selected { editing.selected_handle }}
    class="plain handle"
    class.selected={is_selected}
    class.voting={not member.is_home}
    tabindex={if is_selected { 0 } else { -1 }}
    aria-label="Move {member.name}"
    style.left="{percent_across(member.at)}%"
    style.top="{percent_down(member.at)}%"
  ></button>
}

const last_member = club.size - 1

// The keyboard's way to point at a member. It's an unseen slider, with a ring where it has got to.
view MemberCursor(club: Club, on.reach: MemberNumber, on.leave) {
  var number: MemberNumber = 0
  live member = club.members[@number]

  <span
    class="member-cursor"
    style.left="{percent_across(@member.at)}%"
    style.top="{percent_down(@member.at)}%"
  >
    <input
      type="range"
      min="0"
      max={last_member}
      aria-label="Member whose ballot is shown"
      aria-valuetext={@member.name}
      value={edit @number}
      on.focus={on.reach(@number)}
      on.input={on.reach(@number)}
      on.blur={on.leave()}
    />
  </span>
}

fn percent_across(place: Point) -> F64 { F64(place.x) * 100.0 / F64(point.width) }

fn percent_down(place: Point) -> F64 { F64(place.y) * 100.0 / F64(point.height) }
