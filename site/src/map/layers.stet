// The drawings that make up a map, from the bottom to the top.
import ../rules/club { Club, MemberNumber }
import ../rules/count { Count }
import ../rules/election { Election, Name }
import ../rules/matches
import ../rules/point { Point }
import ./placing { percent_across, percent_down }
import ./territory

pub view Ground(children: view()) {
  <svg
    viewBox="0 0 {point.width} {point.height}"
    role="img"
    aria-label="A map of the opinions of {club.size} members"
  >
    children()
  </svg>
}

pub view Grid() {
  <g class="grid">
    for x in 10..point.width by 10 { <line x1={x} x2={x} y2={point.height}/> }
    for y in 10..point.height by 10 { <line y1={y} y2={y} x2={point.width}/> }
    <text transform="translate(50 3)">"Warm inns"</text>
    <text transform="translate(50 77)">"Wild camping"</text>
    <text transform="translate(3 40) rotate(-90)">"Gentle strolls"</text>
    <text transform="translate(97 40) rotate(90)">"Hard climbs"</text>
  </g>
}

// Shades the ground that each candidate's votes come from.
pub view Catchments(count: Count) {
  for candidate in count.election.candidates {
    match count.marking {
      :first_choice => {
        corners = territory.corners(count.election, candidate)
        <polygon
          class="territory {candidate.name.name}"
          points={corners.map(((x, y)) => "{x.to_fixed(1)},{y.to_fixed(1)}").join(" ")}
        />
      }
      :approval => <circle
        class="ring {candidate.name.name}"
        cx={candidate.at.x}
        cy={candidate.at.y}
        r={count.election.reach}
      />
      :points => {}
    }
  }
}

// Joins one voter to each candidate.
pub view Sightlines(election: Election, voter: Point) {
  for candidate in election.candidates {
    <line
      class="sightline {candidate.name.name}"
      x1={voter.x}
      y1={voter.y}
      x2={candidate.at.x}
      y2={candidate.at.y}
    />
  }
}

// All that's drawn of one member. A dot is given only this, and not the whole count, so that a move
// redraws just the dots that it changes.
pub data DotData { key number: MemberNumber, at: Point, is_home: Bool, shares: List<Share> }

// A candidate's part of a dot. It begins after `start` of the `whole` marks that the voter gave.
pub data Share { key name: Name, marks: Int, start: Size, whole: Int }

// Nobody at home covers a voter.
pub fn dots_from_the_bottom(club: Club, count: Count?) -> List<DotData> {
  dots = List.filled_by(club.members.size, number => {
    member = club.members[number]
    shares = if not member.is_home and count is some(it) { shares_of(member.at, it) } else { [] }
    DotData { number, at: member.at, is_home: member.is_home, shares }
  })

  dots.sorted_by(dot => not dot.is_home)
}

fn shares_of(voter: Point, count: Count) -> List<Share> {
  whole = count.election.candidates.sum(it => count.marks(voter, it))
  var shares = List<Share>(), start = 0
  for candidate in count.election.candidates {
    marks = count.marks(voter, candidate)
    if marks > 0 {
      shares.push(Share { name: candidate.name, marks, start, whole })
    }

    start += marks
  }

  shares
}

// A voter's dot is a pie, shared among the candidates as that voter's marks are. A member at home
// is an empty ring.
pub view Dot(dot: DotData, ...g) {
  <g ... class="member" transform="translate({dot.at.x} {dot.at.y}) scale(0.1)">
    <circle class="touch-area" r="26"/>
    if dot.is_home {
      <circle class="at-home" r="16"/>
    } else {
      <circle class="blank" r="18"/>
      <Slices shares={dot.shares}/>
    }
  </g>
}

view Slices(shares: [Share]) {
  for share in shares {
    if share.marks == share.whole {
      <circle class="whole {share.name.name}" r="18"/>
      <text class="{share.name.name}">{share.name.label.first_bytes(1)}</text>
    } else {
      <circle
        class="slice {share.name.name}"
        r="9"
        pathLength={share.whole}
        stroke-dasharray="{share.marks} {share.whole}"
        stroke-dashoffset={-share.start}
      />
    }
  }
}

// An arrow from the winner of each match to its loser.
pub view Arrows(election: Election) {
  for winner in election.candidates {
    for loser in election.candidates if matches.beats(election, winner, loser) {
      // An arrow stops short of the loser's token, and is left out if the two tokens touch.
      tip = F64(winner.at.squared_distance(loser.at)).sqrt() - 4.8
      if tip < 5.0 { continue }
      radians = F64(loser.at.y - winner.at.y).atan2(F64(loser.at.x - winner.at.x))
      <path
        class="arrow {winner.name.name} to-{loser.name.name}"
        transform="translate({winner.at.x} {winner.at.y}) rotate({radians.to_degrees().to_fixed(1)})"
        d="M 0 -0.3 H {tip - 2.6} v -1 L {tip} 0 l -2.6 1.3 v -1 H 0 Z"
      />
    }
  }
}

// Says how many voters share a spot. These lie over the tokens, so that a candidate can't hide one.
pub view Headcounts(voters: [Point]) {
  for spot, sharing in voters.group_by(it => it) key "{spot.x} {spot.y}" {
    if sharing.size == 1 { continue }
    <span
      class="headcount"
      class.below={spot.y < 5}
      role="img"
      aria-label="{sharing.size} voters share ({spot.x}, {spot.y})"
      style.left="{percent_across(spot)}%"
      style.top="{percent_down(spot)}%"
    >
      "{sharing.size}"
    </span>
  }
}
