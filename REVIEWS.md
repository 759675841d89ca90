# Reviews

## 2027-01-08, at 1b92eb1

I drove the built page in Chromium, by mouse, keyboard and simulated touch, and compared it with a count written apart from the project's. I found one bug.

### Bug: with "Edit the club" on, tapping a member to read their caption can move them, and change the president

- **Input.** Open the usual last map on a touch screen 390 pixels wide. Show the runoff, which Ben wins, and turn on "Edit the club". Tap Leila, at (39, 19), with a finger that slips 2 pixels to the right before it lifts. Chromium still takes that for a tap, and sends a click.
- **Right answer.** Her caption has "If Leila stayed home, Ben would still win.", and nothing else changes. The ticket says that reading a caption "changes no tally, shade or link", by touch too, and with the switch on or off. README.md says "Reading a caption changes nothing" and "Press a member to select them". A tap is how a finger reads a caption, and a real finger is seldom quite still. The same tap with the switch off gives the right answer, and so does a perfectly still one with it on.
- **What it did.** Leila moved to (40, 19). Round 1 went from 13, 10, 4, 11, 7 to 14, 10, 4, 10, 7, and Ada became president. The caption had "If Leila stayed home, Ben would win instead of Ada.", and a copied link gained `&club=…`. The move is too small to notice, the turnout line doesn't change, and Reset doesn't undo it. **Usual club** does, but drops any other edits too.
- **Also seen.** Under head-to-head, a tap on Otto that slips 2 pixels up, or on Yusuf that slips 2 to the left, elects Cleo in place of Esme. A slip of 1 pixel on Milo moved nothing, and slips of 2, 3 and 5 each moved him.

### For the owner to decide

These look deliberate, and README.md gives each of them.

- **In a chapter, a caption can't be watched during a drag.** Skip the plurality guess, tap Farid, and drag Ben. Farid's caption goes at once, and doesn't come back. The ticket has it follow each change, "even during a drag", which shows only on the last map with the switch on.
- **A caption doesn't mention a draw in its count.** On the usual last map, under head-to-head, Luis's says only that "Esme would still win", though without him she draws two matches that she now wins. It does mention a tie, in a sentence that the ticket's two forms don't have.
- **A link that's cut short can open another election, with no warning.** `?club=12.19_14.37_16.2` opens with three voters, and Gita at (16, 2). Only the turnout line and the rings show it.

### What I tried that held

- 135 generated links, most of them full of ties, with 1 to 45 voters and 14 steps on each: changing the method, round or match, withdrawing, nudging, dragging members, and sending them home and back. Winners, totals, spoilers, whether a tie is announced, captions (during a drag too), worksheet sums and copied links all matched.
- All 45 captions in each chapter and on the last map, by mouse, keyboard and a still finger.
- Every shaded spot for Cleo, under each method, with 45, 44 and 4 voters.
- The prose with one voter, one candidate, five on one spot, no approvals and every match drawn.
- Empty, malformed, repeated and huge links, a reload, and a double click on a guess.
- The room for a longest caption, and the tiles, at 30 widths from 320 to 1920, and the worksheet's Close button at 320 and 390.

I had no real phone, and no other browser.
