# Same Voters, Different Winners

An essay that you can rig. A walking club of 45 members stands on a map of opinion, and five voting methods count their ballots: plurality, runoff, points, approval and head-to-head.

In each chapter, guess the winner, and then drag the candidates about. The prose rewrites itself to name spoilers, announce ties and explain why the methods so far disagree. The last map has all five at once, and can be shared as a link.

- The arrow keys move a focused candidate one pace, or five with Shift. Escape cancels a drag.
- Point at a member to read their ballot, or Tab past the candidates and pick one with the arrow keys. Past the first screen, the caption also says who would win if they stayed home. **Check by hand**, beside every map's count, lays all the ballots out in piles.
- Under a chapter's map you can withdraw a candidate, shade every spot where one would win, and try a puzzle.
- On the last map, **Edit the club** lets you move members, send them home and bring them back. Press a member to select them, or pick one by name, which lifts them above whatever covers them. **Move by arrow keys** gives them the focus, and then the keys are as for a candidate. Four buttons each set up a whole club.

It's written in Stet, whose pages are experimental. It has no server, saves nothing, and has been tried only in Chromium. The commands need Node 22.15 or later, and the tests need Chromium.

    stet run --watch    # serves the page, and prints its address
    stet test --scripts
    stet prove
    stet release        # writes the site to site/dist

## Rules beyond the brief

- **The runoff** drops the last candidate, round by round, until someone has more than half. It isn't a single runoff between the top two.
- **A member approves** of everyone within a reach that the reader sets, from 10 to 60 paces, including its edge. A member with nobody that near leaves the ballot blank. So approval has no spoilers here, and the essay says why.
- **A majority** is more than half of those who vote.
- **Head-to-head** goes to whoever has the most wins, even if nobody wins every match. The verdict then says who beat the winner or drew with them.
- **A circle of majorities** that a verdict names has three candidates and begins with the winner, and each of its steps is a match that was really won. Of several, it's the one whose second name, and then third, is earliest in the alphabet. No circle is named if the winner is in no circle of three, or if somebody is unbeaten.
- **A drawn match** is half a win for each, and the alphabet doesn't settle it. A count or recount with a draw is scored in match points, 2 for a win and 1 for a draw, and any other in wins. One notice names a count's draws, wherever its ties are announced. Recounts don't repeat it. A draw has no arrow on the map, and the worksheet adds up the match points.
- **The tie rule** favors the name that's earlier in the alphabet. It wins a tie for first, survives a tie for last, and is ranked higher by a member who's equally near to both.
- **A tie is announced** if it's for first, over who's dropped, or on a ballot. That includes the recount without each loser, whether or not it finds a spoiler. Equal totals that decide nothing, such as Ben's and Cleo's 63 in the points chapter, aren't announced. A spoiler's report names everyone who shares second place in its recount.
- **A recount tie is said once.** Notices that differ only in who withdraws are one notice, "If Ada, Cleo or Dev withdraws, …", in the place of the first. Those that differ in anything else stay apart, as do the count's own notice and the spoilers' reports.
- **The shading** covers just the spots where the candidate would win. A spot is pale if the shown method's own count would then announce a tie, for first or over who's dropped, even between two others. A tie on a ballot or in a recount doesn't make it pale, and nor does a drawn match. A key gives both shades and the tie rule. A candidate "can't win from anywhere" only if there's neither shade.
- **An explanation** gives gains in points, and then the two totals, the winner's first. In an approval tie, it says that the alphabet decides straight after the totals.
- **A caption says whether that vote matters,** on a chapter's map once the guess is made or skipped, and on the last map. The ballot is followed by "If Milo stayed home, Cleo would win instead of Esme." or "If Farid stayed home, Esme would still win." That's the shown method's whole count, whichever round or match is picked, with just that member at home and all else as it is on the map, even during a drag. The last voter's ballot is followed by "Farid is the only voter, and can't stay home." Nothing is added for a member at home, or on the first screen. Reading a caption changes nothing.
- **A tie in a caption's count is announced too,** since the brief has every tie announced. If that count has a tie for first or over who's dropped, the answer is followed by "That count has a tie, which the alphabet settles." As with the shading, a drawn match or a tied ballot doesn't bring that on.
- **A caption keeps room** for the longest that it can be, so it shows in full, and nothing moves as captions come and go. Picking up a candidate clears a ballot that was pointed at, while the last map's selected member stays in the caption.
- **No candidate or tag covers a caption,** on any map, from 320 pixels wide. A candidate can stand on any edge, with their name and tag readable.
- **A tap or a click on a map moves nobody,** and changes no tally, shade or link. That's any press that stays within 8 pixels of where it began, in a straight line, or 4 with a mouse. It still selects a member. Once it goes farther it's a drag, which can come back to end one pace from its start.
- **A member under a candidate can't be tapped,** but is still in the worksheet's count.
- **On a phone,** each cell of a worksheet reads as one sum, with the products lined up down the column, and its Close button stays at the top right. The first screen's five tabs show whole, and so do the methods' names on the tiles, down to 320 pixels.
- **Only the last map's club can change.** Its changes stay when the switch goes off, and Reset leaves them alone. **Usual club**, **Two camps**, **One crowd** and **Committee** each replace the whole club and nothing else, with the switch on or off.
- **A member at home** keeps their spot, casts no ballot, and is drawn as a faint ring. The last voter can't be sent home. Where voters share a spot, the map shows how many, leaving out anyone who's at home.
- **A link** has `club` only if the club has changed, as in `&club=12.19_14.37.home_…`, with the members in alphabetical order. Those past the end of a shorter list are at home in their usual spots. Without `club` it has the usual club, and without `map` the usual candidates. If either is unreadable, or the club has over 45 entries, a spot off the map or no voter, a warning comes with the usual candidates and club.
- **If the browser won't copy a link,** a notice has all of it to read and select, with its × in reach, from 320 pixels wide. It stays until it's closed, and its text scrolls if the window is too short.
- **A link that's cut short may open a smaller club,** with no warning, since a short list is accepted.
- **Opening a link shows the map that it was copied from, in any tab,** whatever that tab showed before. Following a first-screen tile, and Back and Forward from it, keep the reader's changes. An address with only a `#` part, such as `#all`, is like a tile, and just scrolls a page that's open.
- **The address** keeps a link until the last map is first changed, and then loses all but its `#` part. A link that couldn't be read goes at once.
- **A reload** shows the link's map if it's still in the address, and otherwise the usual one. It forgets the guesses and every change to a map, and **Reset** and **Show me** can't be undone. Only the last map can be kept, as a link.

## The rules that it keeps

The rules are in site/src/rules, which has no vars or views. No proof says what a view draws, so the last step to the screen is always only tested.

| Rule | Proved | Only tested |
|-|-|-|
| Members prefer whoever is nearest | Nobody is nearer, in a straight line, than a member's first choice. A ranking has each candidate once, nearest first, and then by the alphabet. | The distances in a caption, which get a third decimal if they would wrongly look tied |
| Every method counts the same voters | Any lineup's election has just the members who aren't at home, and so does each of its rounds, matches, recounts and shaded spots. Moving a member who's at home changes neither the election nor the list of voters. | That the views show that election, and name only those voters |
| Tallies are whole numbers that can be checked by hand | A ballot gives a vote to its highest name that's in the count, a point for each name ranked lower, or a tick to each name within reach. Each member is in the one pile for their ballot. A pile gives its size times what that ballot gives, and the piles add up to the totals. First choices add up to the number of voters. Every pair meets exactly once, and a win is a match with the higher figure. | Laying the piles, match points and totals out as tables, bars and dots |
| Each method elects by its own count | A method's tally has the right total for everyone who's left. Its winner has the highest, and is the earliest name with it. Each round of a runoff drops whoever has the fewest votes, and it ends as soon as there's a majority or at most two are left. | The verdicts and their figures |
| A draw is half a win for each | A match is drawn exactly when its two figures are equal, and then neither side beats the other. In a count with a draw, each total is 2 for a win and 1 for a draw, and otherwise it's the wins. Every drawn match is found, and no other. The map's own head-to-head count gets a notice with the rule exactly when it has a draw. | The names and figures in that notice, where it shows, the words "wins" and "match points", and how a draw is pictured |
| A verdict's circle includes the winner | The circle that's found begins with the head-to-head winner, and each of its three steps is a match with the higher figure. One is found whenever the winner is in a circle of three, and it's the earliest by its second name and then its third. | Putting it into the verdict, with its figures, and leaving it out when somebody is unbeaten |
| A spoiler is found by a recount | Someone gets a spoiler's report exactly when they stood, they lost, and a recount without them has another winner. | The report's names and figures, and the tag on the map |
| Ties are announced with their rule | A tie for first, or over who's dropped, is found exactly when that total is shared. Each gets a notice that gives the rule and says who wins or is dropped, in the count and in every loser's recount. No such notice is made up. Losers who aren't spoilers, and whose recounts have the same tie, share one notice, which names each of them. With no notice, the winner is strictly ahead and everyone who was dropped was strictly last. There's a notice about ballots exactly when some member who votes is equally near to two candidates. | The other names and the figures in a notice, and the order of the names and notices |
| The shading shows each win, and its ties | In any row of the map, a spot gets a shade exactly when the candidate would win there, and never both shades. It's pale exactly when that method's count then has a tie for first or over who's dropped. With the full shade, the candidate ends strictly ahead, though a tied ballot may have helped. | Sweeping every row, drawing the spots, the key, and "can't win from anywhere". The colors were checked only by eye |
| A caption names the winner with that member at home | The answer names whoever wins once that member is sent home, and says rightly whether that's a change, and from whom. That count keeps every other voter, even one on the same spot, and the same candidates and reach. A tie is mentioned exactly when that count has one for first or over who's dropped. Every voter gets an answer, and only the last voter is told that they can't stay home. | That the map passes it the shown method and the right member, that it follows a drag, and the room that's kept for it. That reading it changes nothing, by mouse, touch or keyboard |
| A link reopens the same map | The club that the page writes for a link reads back as that same club. Once a link's spots have been read, they're refused exactly when there are over 45 or nobody votes, and members past the last one are at home in their usual spots. | The candidates, who has withdrawn and the reach. Reading a club that's typed by hand, and refusing unreadable text or a spot off the map. Putting it all into an address, taking it out, and opening it in a tab that's in use |
| Each disagreement is explained | Of the methods that are compared, each one with another winner is listed under that winner. No other method is. | Which methods each map compares, and the explanations and their figures |

It's also proved that:

- the winner is always someone who's standing, and somebody always is;
- moving, withdrawing or bringing back one candidate changes nobody else, and nor does moving a member, sending them home or bringing them back;
- a club always has the same 45 members, and at least one of them votes;
- withdrawing a candidate leaves the same candidates as the recount without them, and the last one can't withdraw;
- the first choice of more than half the voters wins both plurality and the runoff;
- a candidate who beats every rival wins head-to-head;
- no loser's withdrawal changes who wins on approval;
- every count ends, and nothing in the rules, the words, the map or the first screen's own code can panic, short of running out of memory.

Stet's data table and toasts aren't proved never to panic, so neither is a file that leads to them. For the first screen, that leaves out the two lines of `PileTable`, in bench/pile_table.stet, which hand a finished worksheet to the data table, and `Page`, in app.stet, which passes that view in. Farther down the page, it leaves out chapter.stet, finale.stet and bench.stet. Those five files' own indexes and sums are proved safe. They have no `panic`, though the prover wouldn't refuse one there. A script in test/ plants a panic in the first screen, and checks that it's refused.

The tests compare the page with a teller who counts paper ballots and uses none of its counting code (rules/teller.tests).

- Every verdict, spoiler report, explanation and notice of a tied total or a draw has to match her minutes word for word. That's on generated elections, on 200 maps of the usual club, and on 200 with members moved or at home, down to one voter.
- On those too, wherever the opposite tie rule would change a count's or a recount's winner, a tie has to be announced.
- On the club's maps, an explanation has to mention the alphabet if its loser would have won with the tie rule on their side.
- On 240 of the club's maps, every voter's caption has to give the answer that she gets without their paper, under each method.
- On 600 maps with the candidates huddled together, where circles are common, the head-to-head verdict has to be hers.
- On a few maps with ties, draws and spoilers, the first screen, the last map and their worksheets are read back in Chromium.

Dragging, telling a tap from a drag, the keyboard, guessing, the layout, the drawings, the puzzles, Reset and the four ready-made clubs are only tested. So is the notice of a refused copy, with a stand-in for the clipboard. Selecting its link was checked only by hand.

## The code

| In site/src | |
|-|-|
| rules/ | The club, the five methods, spoilers, ties, a recount without one member, and a link's codes. promises.stet and by_hand.stet have the proofs that span them |
| words/ | The sentences that follow the count |
| map/ | The map, and dragging on it |
| bench/ | A map with its tallies, commentary, controls and worksheet |
| essay/ | The chapters, their lineups, the guesses, the puzzles, and the last map's clubs and their controls |

It uses Stet's look, data table, dialog, tabs, toasts and icons. It leaves out tooltips, since one would cover the lines from a member to the candidates, so a ballot shows in the map's caption. It leaves out the combobox too: the 45 names fit a plain select, which always has one chosen and brings up no keyboard over a phone's map. Rounds and matches are buttons and not tabs, since they're also the tallies, and one choice drives both the map and the worksheet.
