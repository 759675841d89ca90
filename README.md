# Same Voters, Different Winners

An essay that you can rig. A walking club of 45 members stands on a map of opinion, and five voting methods count their ballots: plurality, runoff, points, approval and head-to-head.

In each chapter, guess the winner, and then drag the candidates about. The prose rewrites itself to name spoilers, announce ties and explain why the methods so far disagree. The last map has all five at once, and can be shared as a link.

- The arrow keys move a focused candidate one pace, or five with Shift. Escape cancels a drag.
- Point at a member to read their ballot. **Check by hand** lays all the ballots out in piles.
- Under a chapter's map you can withdraw a candidate, shade every spot where one would win, and try a puzzle.

It's written in Stet, whose pages are experimental. It has no server, saves nothing, and has been tried only in Chromium. The commands need Node 22.15 or later, and the tests need Chromium.

    stet run --watch    # serves the page, and prints its address
    stet test
    stet prove
    stet release        # writes the site to site/dist

## Open questions

The brief leaves these open, and this is what the page does.

- **Which runoff?** The last candidate is dropped, round by round, until someone has more than half. It isn't a single runoff between the top two.
- **Who gets a member's approval?** Everyone within a reach that the reader sets, from 10 to 60 paces, including its edge. A member with nobody that near leaves the ballot blank. So approval has no spoilers here, and the essay says why.
- **What if nobody wins every head-to-head match?** The most wins takes it, and then the tie rule.
- **What's the tie rule?** The name that's earlier in the alphabet is favored. It wins a tie for first, survives a tie for last, and is ranked higher by a member who's equally near to both. Equal totals that decide nothing, such as those for second place, aren't announced.

## The rules that it keeps

The rules are in site/src/rules, which has no vars or views. The proofs cover the counts that return, and don't rule out a panic.

| Rule | Proved | Only tested |
|-|-|-|
| Members prefer whoever is nearest | Nobody is nearer than a member's first choice. A ranking has each candidate once, nearest first. | The formula for distance |
| Every method counts the same voters | Any lineup's election has the club's voters, and so does each of its rounds, matches and recounts. | That the views show that election |
| Tallies are whole numbers that can be checked by hand | A total of votes, points or approvals is the sum of what each ballot gives. First choices add up to the number of voters, as do the two sides of a match. | What a ballot gives in points or approvals, that every pair meets, and that the worksheet's piles add up |
| A spoiler is found by a recount | Someone is listed as a spoiler exactly when they stood, they lost, and a recount without them has another winner. | The sentence, and the tag on the map |
| Ties are announced with their rule | A tie for first, or for last in a round, is found exactly when that total is shared. It's settled by the alphabet. | Finding ties on one member's ballot, and all the announcements |
| Each disagreement is explained | Of the methods that are compared, each one with another winner is listed under that winner, and no other is. | The explanations and their figures |

It's also proved that:

- the winner is always someone who's standing, and somebody always is;
- each round of a runoff drops the last candidate, and it ends as soon as there's a majority or at most two are left;
- the first choice of more than half the voters wins both plurality and the runoff;
- a candidate who beats every rival wins head-to-head;
- no loser's withdrawal changes who wins on approval.

Each method's winners and spoilers are also tested against a separate count of paper ballots, on generated elections. Dragging, guessing, the drawings, the puzzles, the shading and the links are only tested.

## The code

| In site/src | |
|-|-|
| rules/ | The voters, the five methods, spoilers and ties |
| words/ | The sentences that follow the count |
| map/ | The map, and dragging on it |
| bench/ | A map with its tallies, commentary, controls and worksheet |
| essay/ | The chapters, their lineups, the guesses and the puzzles |

It uses Stet's look, data table, dialog, tabs, toasts and icons. It leaves out tooltips, since one would cover the lines from a member to the candidates, so a ballot shows in the map's caption. Rounds and matches are buttons and not tabs, since they're also the tallies, and one choice drives both the map and the worksheet.
