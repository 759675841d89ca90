// Puts the opinion map together from its layers, its pieces and its caption.
import ../rules/count { Count }
import ../rules/election { Name }
import ../rules/lineup { Lineup }
import ../rules/method { Method }
import ../rules/spoilers { Spoiler }
import ./editing { Editing }
import ./inspection { BallotLines, Caption, MemberCursor, inspection }
import ./layers
import ./moving { DragArea, Move, Piece, mover }
import ./pieces { Handles, Token }

must not panic

// With a `method`, a caption also says who would win by it if that member stayed home.
pub view OpinionMap(
  edit lineup: Lineup,
  count: Count?,
  method: Method? = none,
  crowned: Name? = none,
  spoilers: [Spoiler] = [],
  edit editing: Editing = :off,
  under_members: view(),
  over_members: view(),
) {
  live election = @lineup.election()
  live is_editing = @editing != :off
  live inspected = inspection(@editing)
  live moves = mover(on.pick_up: pick_up(value), on.move: place(value))

  // A piece that's taken off the map while it's held never hears that it was let go.
  task release_removed {
    restart on @lineup.withdrawn, @is_editing

    @moves.let_go()
  }

  fn pick_up(piece: Piece) {
    @inspected.clear()
    if piece is :member(number) { @editing = :on(number) }
  }

  fn place(move: Move) {
    match move.piece {
      :candidate(name) => @lineup.move(name, move.to)
      :member(number) => @lineup.club.move(number, move.to)
    }
  }

  <figure class="opinion-map">
    <DragArea moves={@moves} class="sheet" class.editing={@is_editing}>
      <layers.Ground>
        <g class="terrain">
          if count is some(shown) { <layers.Catchments count={shown}/> }
          under_members()
        </g>
        <layers.Grid/>
        <BallotLines inspected={@inspected} club={@lineup.club} election={@election}/>
        for dot in layers.dots_from_the_bottom(@lineup.club, count) {
          <layers.Dot
            dot={dot}
            on.pointerenter={@inspected.point_at(dot.number)}
            on.pointerleave={if not event.touch { @inspected.clear() }}
          />
        }
        over_members()
      </layers.Ground>
      for candidate in @election.candidates {
        <Token
          moves={@moves}
          candidate={candidate}
          is_crowned={crowned == candidate.name}
          is_spoiler={spoilers.any(it => it.name == candidate.name)}
          is_sitting_out={count is some(shown) and not shown.election.is_standing(candidate.name)}
        />
      }
      <layers.Headcounts voters={@election.voters}/>
      if @is_editing {
        <Handles moves={@moves} inspected={@inspected} club={@lineup.club} editing={edit @editing}/>
      } else {
        <MemberCursor inspected={@inspected} club={@lineup.club}/>
      }
    </DragArea>
    <Caption inspected={@inspected} lineup={@lineup} marking={count?.marking} method={method}/>
  </figure>
}
