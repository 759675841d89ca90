// The totals, drawn as bars.
import ../rules/count { Count }
import ../rules/election { Election }
import ../rules/matches
import ../rules/method { Method }
import ../words/phrases
import ./pick { Pick }

must not panic

pub view Bars(method: Method, election: Election) {
  live full = max(1, highest_possible(method, election))

  <ul class="bars" aria-label="Totals">
    for score in method.tally(election).scores {
      <li class="{score.name.name}">
        <b class="name">{score.name.label}</b>
        <span class="track">
          <span class="fill" style.width="{F64(score.total * 100) / F64(@full)}%"></span>
        </span>
        <span class="total">{phrases.amount(method, election, score.total)}</span>
      </li>
    }
  </ul>
}

fn highest_possible(method: Method, election: Election) -> Int {
  rivals = election.candidates.size - 1
  match method {
    :points => election.voters.size * rivals
    :head_to_head => rivals * matches.worth_of_a_win(election)
    else => election.voters.size
  }
}

// How the voters divide in each round or match. Pressing one puts it on the map.
pub view Splits(method: Method, counts: [Count], edit picked: Pick, is_beside_map: Bool = false) {
  live showing = @picked.position(method, counts)

  if counts.is_empty() or method is not :runoff | :head_to_head { return }
  <div class="splits" class.matches={method == :head_to_head}>
    for i, count in counts key i {
      totals = count.tally()
      is_drawn = method == :head_to_head and matches.has_draw(count.election)
      <button
        class="plain"
        class.drawn={is_drawn}
        aria-pressed={i == @showing}
        on.click={@picked = Pick.of(method, i, count)}
      >
        <span class="figures">
          if method == :runoff { <span class="round">"Round {i + 1} "</span> }
          for score in totals.scores {
            <span class="name {score.name.name}" class.behind={score.total < totals.leader().total}>
              "{score.name.label} {score.total} "
            </span>
          }
        </span>
        <span class="shares">
          for score in totals.scores {
            <span class="{score.name.name}" style.flex-grow={score.total}></span>
          }
        </span>
        if is_drawn { <span class="tag">"Draw"</span> }
      </button>
    }
    <small>
      if method == :runoff {
        "Pick a round to see its votes. The notch marks half of those who vote."
      } else {
        "Pick a match to see its votes."
        if is_beside_map {
          " The map’s arrows point at the losers."
          if counts.any(it => matches.has_draw(it.election)) { " A draw has no arrow." }
        }
      }
    </small>
  </div>
}
