// The round or match that the reader has picked, to see on the map and in the worksheet.
import ../rules/count { Count }
import ../rules/election { Name }
import ../rules/method { Method }

// A match goes by its names, since its position changes when somebody else withdraws.
pub type Pick = first | round(Int) | between(List<Name>)

pub fn Pick.of(method: Method, position: Int, count: Count) -> Pick {
  if method == :head_to_head { :between(names_in(count)) } else { :round(position) }
}

// Which of a method's counts to show.
pub fn Pick.position(self, method: Method, counts: [Count]) -> Int {
  match self {
    // A drag can end a runoff before the round that was picked.
    :round(position) if method == :runoff => min(position, counts.size - 1)
    :between(names) if method == :head_to_head =>
      counts.find_where(it => names_in(it) == names) else 0
    else => 0
  }
}

fn names_in(count: Count) -> List<Name> { count.election.candidates.map(it => it.name) }
