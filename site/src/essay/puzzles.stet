// Something to try on each map, with a way to tell that it's done and one way to do it.
import ../rules/election { Election, Name }
import ../rules/lineup { Lineup }
import ../rules/matches
import ../rules/method { Method }
import ../rules/point { Point }
import ../rules/runoff
import ../rules/ties
import ./setups

pub table prompt(method: Method) -> Str {
  :plurality    => "Make Ben president by moving only Cleo."
  :runoff       => "Cleo starts out able to beat any one rival, yet is the first to be dropped. Get her elected without moving her."
  :points       => "Make one candidate the first choice of more than half the club, and still have them lose."
  :approval     => "Make Ada president without moving anybody."
  :head_to_head => "Arrange things so that every candidate loses to somebody."
}

// A reader can find a solution that the usual moral isn't true of.
pub fn moral(method: Method, election: Election) -> Text {
  match method {
    :runoff if runoff.has_majority(election) => "Cleo stands for just what she did before. With her rivals out of the way, she wins at the first count."
    :points if favorite_ties_on_points(election) =>
      "A majority can be held to a tie, if the minority ranks its favorite low enough."
    else => usual_moral(method)
  }
}

table usual_moral(method: Method) -> Str {
  :plurality    => "Nobody changed their mind about Ada or Ben. The choice between them was made by where a loser stood."
  :runoff       => "Cleo stands for just what she did before. All she needed was to survive the early rounds."
  :points       => "A majority can be outvoted, if the minority ranks its favorite low enough."
  :approval     => "No opinion moved. Under approval, the winner also depends on how easily the voters are pleased."
  :head_to_head => "Each member’s ranking makes sense, but the club’s doesn’t. Whoever wins, a majority would swap them for one of the losers."
}

fn favorite_ties_on_points(election: Election) -> Bool {
  ties.for_first(:points, election) is some(tie)
    and tie.names.has(Method.plurality.winner(election))
}

// Withdrawing a candidate doesn't solve any of them.
pub fn is_solved(method: Method, lineup: Lineup) -> Bool {
  election = lineup.election()
  winner = method.winner(election)
  moved = moved_since(setups.introducing(method), lineup)
  lineup.withdrawn.is_empty() and match method {
    :plurality => winner == :ben and moved == [:cleo]
    :runoff => winner == :cleo and not moved.has(:cleo)
    :points => runoff.has_majority(election) and winner != Method.plurality.winner(election)
    :approval => winner == :ada and moved.is_empty()
    :head_to_head => matches.standings(election).leader().total < election.candidates.size - 1
  }
}

fn moved_since(start: Lineup, lineup: Lineup) -> List<Name> {
  lineup.candidates.filter(it => not start.candidates.has(it)).map(it => it.name)
}

pub fn solution(method: Method) -> Lineup {
  var lineup = setups.introducing(method)
  match method {
    :plurality => lineup.move(:cleo, Point(10, 30))
    :runoff => lineup.move(:ben, Point(76, 50))
    :points => lineup = Lineup([Point(45, 24), Point(73, 63), Point(50, 65), Point(51, 49)])
    :approval => lineup.reach = 35
    :head_to_head => lineup.move(:dev, Point(71, 41))
  }

  lineup
}

test "each puzzle starts unsolved, and its solution solves it" (method: Method) {
  expect not is_solved(method, setups.introducing(method))
  expect is_solved(method, solution(method))
}
