# Same Voters, Different Winners

This is an essay that you can rig. It shows that who wins an election can depend on how the votes are counted. A walking club of 45 members stands on a map of opinion, and five methods count the same ballots: plurality, runoff, points, approval and head-to-head.

In each chapter you guess the winner, and then drag the candidates about. The prose rewrites itself to name spoilers, announce ties and explain why the methods so far disagree. The last map has all five methods at once, and can be shared as a link.

## Running it

You need Stet, whose pages are experimental, and Node 22.15 or later. The page has no server, saves nothing, and has been tried only in Chromium.

    stet run --watch

Then open this link, which puts three candidates on the last map:

    http://127.0.0.1:8080/?map=25_35.35_70.36_68.69_0.0.out_0.0.out#all

Under plurality, Ada has 20 votes, Ben 18 and Cleo 7, so Ada is president. Cleo is tagged as a spoiler. Press **Withdraw Cleo**, and Ben wins by 24 votes to 21.

- Drag a candidate, or move them with the arrow keys: one pace, or five with Shift. Escape cancels a drag.
- Point at a member to read their ballot, or Tab past the candidates and use the arrow keys. **Check by hand** lays all the ballots out in piles.
- Under a chapter's map you can withdraw a candidate, shade every spot where one would win, and try a puzzle.
- On the last map, **Edit the club** lets you move members, send them home and bring them back. Press a member, or pick one by name, which lifts them above whatever covers them. After **Move by arrow keys**, the keys work as for a candidate.

## Its rules

These add to the brief in SPEC.md.

### Counting

- A majority is more than half of those who vote.
- The runoff drops the last candidate, round by round, until someone has a majority.
- A member approves of everyone within a reach of 10 to 60 paces, which the reader sets, including its edge. With nobody that near, the ballot is blank. So approval has no spoilers here, and the essay says why.
- Head-to-head goes to whoever has the most wins. If they didn't win every match, the verdict says who beat them or drew with them.
- That verdict also names a circle of majorities: three won matches, beginning with the winner. It doesn't if there's none or somebody is unbeaten. Of several, it names the one whose second name, and then third, is earliest in the alphabet.
- A spoiler's report names everyone who shares second place in its recount. An explanation gives gains in points, and then the two totals, the winner's first.

### Ties and draws

- The name that's earlier in the alphabet wins a tie for first, survives a tie for last, and is ranked higher by a member who's equally near to both.
- Those three kinds of tie are announced. So are the ties in the recount without each loser, whether or not it finds a spoiler. Equal totals that decide nothing aren't. An explanation of an approval tie says that the alphabet decides straight after the totals.
- Recount notices that differ only in who withdraws become one, "If Ada, Cleo or Dev withdraws, …", in the place of the first. All other notices and reports stay apart.
- A drawn match is half a win for each, and the alphabet doesn't settle it. A count or recount with a draw is in match points, 2 for a win and 1 for a draw, and any other is in wins.
- One notice names a count's draws, wherever its ties are announced, and recounts don't repeat it. A draw has no arrow on the map, and the worksheet adds up the match points.
- The shading and the captions report only a count's own ties, for first or over who's dropped, even between two other candidates. They leave out tied ballots, recounts and draws.

### The map

- A press moves nobody, and changes no tally, shade or link, while it stays within 8 pixels of its start in a straight line, or 4 with a mouse. It still selects a member. Once it goes farther it's a drag, which can come back to end one pace from its start.
- The shading covers just the spots where the candidate would win, and is pale where the shown method's count would have a tie. A key gives both shades and the tie rule. A candidate "can't win from anywhere" only if there's neither shade.
- A member under a candidate can't be tapped, but is still counted in the worksheet.
- **Reset** and **Show me** can't be undone.
- On every map, a move in a drag takes no longer than at commit d53647c, and pointing at a member no longer than at 6a0f6a7.

### Captions

- On the last map, and on a chapter's once the guess is made or skipped, a voter's ballot is followed by "If Milo stayed home, Cleo would win instead of Esme." or "If Farid stayed home, Esme would still win." The last voter's is followed by "Farid is the only voter, and can't stay home." The first screen adds nothing, and nor does a member at home.
- The answer is for the shown method's whole count, whichever round or match is picked, with just that member at home and all else as it stands, even during a drag. A tie adds "That count has a tie, which the alphabet settles."
- Reading a caption changes nothing. Picking up a candidate clears a ballot that was pointed at, while the last map's selected member stays in the caption.
- A caption keeps room for its longest form, so it shows in full and nothing moves as it changes.

### The club

- Only the last map's club can change. Its changes outlast the switch and Reset.
- **Usual club**, **Two camps**, **One crowd** and **Committee** each replace the whole club and nothing else, with the switch on or off.
- A member at home keeps their spot, casts no ballot, and is drawn as a faint ring. The last voter can't be sent home. Where voters share a spot, the map shows how many, without those at home.

### Links

- Only the last map can be kept, as a link. A reload forgets the guesses and every change, and shows the link's map if it's still in the address, or else the usual one.
- `map` has the reach and the candidates. `club` is written only if the club has changed, as in `&club=12.19_14.37.home_…`, with the members in alphabetical order. A part that's left out is the usual one.
- Members past the end of a short list are at home in their usual spots. So a link that's cut short may open a smaller club, with no warning.
- If either part is unreadable, or the club has over 45 entries, a spot off the map or no voter, a warning comes with the usual candidates and club.
- A link shows the map that it was copied from, whatever the tab showed before. The address loses all but its `#` part once the last map changes, or at once if the link was unreadable.
- A first-screen tile, or an address with only a `#` part, just scrolls a page that's open. That keeps the reader's changes, and so do Back and Forward from there.
- If the browser won't copy a link, a notice has all of it to read and select. The notice stays until it's closed, its × stays in reach, and its text scrolls in a short window.

### Small windows

The layout's rules hold from 320 pixels wide.

- A candidate can stand on any edge with their name and tag readable, and never covers a caption.
- The first screen's five tabs show whole, and so do the methods' names on the tiles.
- On a phone, each cell of a worksheet reads as one sum, with the products lined up, and Close stays at the top right.
- In some windows, such as 900 by 700, the last map and its controls don't all fit at once.

## What is proved, and what is only tested

No proof says what a view draws, so the last step to the screen is always only tested.

- **Ballots.** It's proved that a ranking has each candidate once, nearest first and then by the alphabet, and that nobody is nearer than a first choice. A caption's distances, which get a third decimal if they would wrongly look tied, are only tested.
- **Voters.** It's proved that every election, round, match, recount and shaded spot counts just the members who aren't at home, and that moving a member at home changes no election. A club always has the same 45 members, and at least one votes. That the views show those voters is only tested.
- **Changes.** It's proved that moving, withdrawing, sending home or bringing back one person changes nobody else. A withdrawal leaves the same candidates as the recount without them, and the last candidate can't withdraw.
- **Tallies.** It's proved that a ballot gives a vote to its highest name in the count, a point for each name ranked lower, or a tick to each name within reach. Each member is in the one pile for their ballot, a pile gives its size times what that ballot gives, and the piles add up to the totals. First choices add up to the number of voters. The tables, bars and dots are only tested.
- **Winners.** It's proved that each tally has the right totals, and that its winner is standing, has the highest, and is the earliest name with it. Each runoff round drops whoever has the fewest votes, until there's a majority or at most two are left. A majority's first choice wins plurality and the runoff, and whoever beats every rival wins head-to-head. The verdicts' words and figures are only tested.
- **Matches.** It's proved that every pair meets once, that the higher figure wins, and that equal figures draw. The totals are wins, or match points if there's a draw, and the map's own count gets a notice exactly when it has one. That notice's names and figures, and how a draw is shown, are only tested.
- **Circles.** It's proved that a circle of three won matches that begins with the winner is found whenever there is one, and that it's the earliest. Wording it, and leaving it out when somebody is unbeaten, are only tested.
- **Spoilers.** It's proved that someone gets a report exactly when they stood, they lost, and a recount without them has another winner, and that approval has no spoilers. The report's names and figures, and the tag on the map, are only tested.
- **Ties.** It's proved that a tie for first or over who's dropped gets a notice exactly when that total is shared, in the count and in every loser's recount. The notice gives the rule, and says who wins or is dropped. Losers who aren't spoilers, and whose recounts have the same tie, share a notice that names each of them. Ballots get a notice exactly when a voter is equally near to two candidates. The notices' other names and figures, and their order, are only tested.
- **Shading.** It's proved that in any row a spot gets one shade exactly when the candidate would win there, and that it's pale exactly when that count has a tie. Sweeping the rows, drawing them, the key and "can't win from anywhere" are only tested. The colors were checked only by eye.
- **Captions.** It's proved that every voter's answer names the winner with just that member at home, says rightly whether that's a change and from whom, and mentions a tie exactly when there is one. Only the last voter is told that they can't stay home. Putting the answer in the caption, for the right member and method, is only tested. So is the rule that reading it changes nothing.
- **Links.** It's proved that the club which the page writes for a link reads back as the same club. Once its spots have been read, they're refused exactly when there are over 45 or nobody votes, and members past the last are at home in their usual spots. The candidates, the reach, hand-typed text and the address are only tested.
- **Disagreements.** It's proved that each compared method with another winner is listed under that winner, and that no other is. Which methods are compared, and the explanations, are only tested.
- **Panics.** It's proved that every count ends, and that the rules, the words, the map and the first screen's own code can't panic, short of running out of memory. A script in test/ checks that a panic planted in the first screen is refused.

Stet's data table and toasts aren't proved never to panic, so neither are the files that lead to them. On the first screen, those are app.stet and the few lines of bench/worksheet_table.stet. Farther down, they're chapter.stet, finale.stet, bench.stet and both .stet files in link/. Their own indexes and sums are proved safe. They have no `panic`, though the prover wouldn't refuse one.

Dragging, taps, the keyboard, guessing, the layout, the puzzles, Reset and the ready-made clubs are only tested. So is the notice of a refused copy, with a stand-in for the clipboard. Selecting its link was checked only by hand.

Speed is only measured, with a mouse in Chromium. The script in slow/ times drags and pointing on every map against those two commits. It depends on a clock, so `stet test` leaves it out. A script in test/ needs no clock, and checks for one cause of slow moves: Chromium optimizing the same code over and over.

The tests also compare the page with a teller, who counts paper ballots and uses none of its counting code. Verdicts, spoilers' reports, explanations and notices of tied totals or draws have to match her minutes word for word, on generated elections and on 400 maps of the club. Wherever the opposite tie rule would change a winner, a tie has to be announced. She also checks every caption's answer on 240 maps, the head-to-head verdict on 600 where circles are common, and the whole screen on a few.

## Working on it

    stet prove
    stet test --scripts            # needs Chromium
    slow/moves_are_no_slower.mjs   # after a change to the map, on an idle machine: 15 minutes
    stet release                   # writes the site to site/dist

| In site/src | What it has |
|-|-|
| rules/ | The club, the methods, spoilers, ties and a link's codes are here, with no vars or views. promises.stet and by_hand.stet have the proofs that span them. |
| words/ | These files write the sentences that follow the count. |
| map/ | opinion_map.stet puts the map together. moving.stet has drags and keys, and inspection.stet follows whose ballot is shown. |
| bench/ | A bench is a map with its tallies, commentary, controls and worksheet. |
| essay/ | These are the page's sections, with their lineups, guesses, puzzles and clubs. |
| link/ | These files open a link, keep the address true and copy a link. |

Tests are filed by subject, beside the code, and reader.tests has the page tests' helpers. The teller (rules/teller.tests), her minutes (words/minutes.tests), the spec functions and some claims repeat the rules on purpose, so don't merge them with the code that they check. The styles are in site/styles, and the heights that size a map are at the top of map.css.

The page uses Stet's look, data table, dialog, tabs, toasts and icons. It leaves out tooltips, since one would cover the lines from a member to the candidates. It leaves out the combobox, since a plain select always has a name chosen and brings up no keyboard over a phone's map. Rounds and matches are buttons and not tabs, since they're also the tallies, and one choice drives both the map and the worksheet.
