// The fixed words of each chapter. They name no winner, since the reader can change that.
import ../rules/method { Method }

must not panic

pub table headline(method: Method) -> Str {
  :plurality    => "Just count the hands"
  :runoff       => "Drop the last, and count again"
  :points       => "Every place is worth something"
  :approval     => "Tick everyone you could live with"
  :head_to_head => "Take them two at a time"
}

pub table clue(method: Method) -> Str {
  :plurality    => "Each gray dot votes for the nearest candidate."
  :runoff       => "Think about who will be dropped, and where their voters will turn."
  :points       => "First place earns 3 points, second 2, third 1 and last nothing."
  :approval     => "Picture a circle round each candidate, reaching out two and a half squares."
  :head_to_head => "Look for someone who could beat each rival if the two stood alone."
}

pub view Introduction(method: Method) {
  match method {
    :plurality => {
      <Remark speaker="Walt, the treasurer">
        "One member, one vote, and the most votes wins. We’d be done before the soup."
      </Remark>
      <p>
        "This is how the club has always done it. Everyone names their favorite, and the ballot asks nothing else. The trouble starts when two candidates appeal to the same people and split their votes. A loser whose withdrawal would change the winner is called a "
        <dfn>"spoiler"</dfn> "."
      </p>
    }
    :runoff => {
      <Remark speaker="Priya, who lost last year">
        "Nobody should be president while most of us are voting against them."
      </Remark>
      <p>
        "So members rank all the candidates, nearest first. If nobody has more than half of the votes, whoever has the fewest is dropped, and each of those ballots passes to its next choice. That goes on until someone has a majority. A vote for a long shot is no longer wasted, but now a great deal hangs on who goes out first."
      </p>
    }
    :points => {
      <Remark speaker="Otto, who runs the quiz night">
        "You made me rank them all, and then you only read my top line."
      </Remark>
      <p>
        "Otto would read the whole ballot at once. A candidate earns a point for each rival who is ranked below them, and the highest total wins. This is the Borda count. It rewards being liked by nearly everyone over being adored by a few, and it means that even a hopeless candidate changes the gaps between the others."
      </p>
    }
    :approval => {
      <Remark speaker="Gwen, who books the minibus">
        "I don’t need my favorite. I need someone who won’t make me camp in February."
      </Remark>
      <p>
        "Gwen would do away with ranking. Members tick as many names as they like, and the most ticks wins. Ours tick every candidate within their reach, which starts at 25 paces, and leave the ballot blank if nobody is that close. Like-minded candidates can now share their supporters, and don’t have to split them."
      </p>
    }
    :head_to_head => {
      <Remark speaker="Ines, a retired umpire">
        "How can you be the winner if most of us would swap you for somebody else?"
      </Remark>
      <p>
        "Ines wants a tournament. Every pair of candidates meets as if nobody else were standing, and each member sides with the nearer of the two. Whoever wins the most matches is president, so anyone who beats every rival is sure to be elected. The Marquis de Condorcet argued for this in 1785. He also found the catch: there may be no such person."
      </p>
    }
  }
}

view Remark(speaker: Str, children: view()) {
  <blockquote><p>"“" children() "”"</p><footer>{speaker}</footer></blockquote>
}
