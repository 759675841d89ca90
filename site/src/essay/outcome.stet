import ../rules/election { Election }
import ../rules/method { Method }
import ../rules/ties
import ../words/phrases

must not panic

// One method's result, as a tile in a row of five.
pub view Outcome(method: Method, election: Election) {
  live winner = method.tally(election).leader()

  <span class="outcome {@winner.name.name}">
    <span>{phrases.title(method)}</span>
    <b>{@winner.name.label}</b>
    <span class="amount">{phrases.amount(method, election, @winner.total)}</span>
    if ties.for_first(method, election) is not none { <span class="tag">"Tied"</span> }
  </span>
}
