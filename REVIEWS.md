# Reviews

## 2027-01-08, at 1b92eb1

I drove the built page in Chromium, by mouse, keyboard and simulated touch, and compared it with a count written apart from the project's. I found one bug.

### Bug: with "Edit the club" on, tapping a member to read their caption can move them, and change the president

- **Input.** Open the usual last map on a touch screen 390 pixels wide. Show the runoff, which Ben wins, and turn on "Edit the club". Tap Leila, at (39, 19), with a finger that slips 2 pixels to the right before it lifts. Chromium still takes that for a tap, and sends a click.
- **Right answer.** Her caption has "If Leila stayed home, Ben would still win.", and nothing else changes. The ticket says that reading a caption "changes no tally, shade or link", by touch too, and with the switch on or off. README.md says "Reading a caption changes nothing" and "Press a member to select them". A tap is how a finger reads a caption, and a real finger is seldom quite still. The same tap with the switch off gives the right answer, and so does a perfectly still one with it on.
- **What it did.** Leila moved to (40, 19). Round 1 went from 13, 10, 4, 11, 7 to 14, 10, 4, 10, 7, and Ada became president. The caption had "If Leila stayed home, Ben would win instead of Ada.", and a copied link gained `&club=…`. The move is too small to notice, the turnout line doesn't change, and Reset doesn't undo it. **Usual club** does, but drops any other edits too.
- **Also seen.** Under head-to-head, a tap on Otto that slips 2 pixels up, or on Yusuf that slips 2 to the left, elects Cleo in place of Esme. A slip of 1 pixel on Milo moved nothing, and slips of 2, 3 and 5 each moved him.

### For the owner to decide

These look deliberate, and README.md gives each of them.

- **In a chapter, a caption can't be watched during a drag.** Skip the plurality guess, tap Farid, and drag Ben. Farid's caption goes at once, and doesn't come back. The ticket has it follow each change, "even during a drag", which shows only on the last map with the switch on.
- **A caption doesn't mention a draw in its count.** On the usual last map, under head-to-head, Luis's says only that "Esme would still win", though without him she draws two matches that she now wins. It does mention a tie, in a sentence that the ticket's two forms don't have.
- **A link that's cut short can open another election, with no warning.** `?club=12.19_14.37_16.2` opens with three voters, and Gita at (16, 2). Only the turnout line and the rings show it.

### What I tried that held

- 135 generated links, most of them full of ties, with 1 to 45 voters and 14 steps on each: changing the method, round or match, withdrawing, nudging, dragging members, and sending them home and back. Winners, totals, spoilers, whether a tie is announced, captions (during a drag too), worksheet sums and copied links all matched.
- All 45 captions in each chapter and on the last map, by mouse, keyboard and a still finger.
- Every shaded spot for Cleo, under each method, with 45, 44 and 4 voters.
- The prose with one voter, one candidate, five on one spot, no approvals and every match drawn.
- Empty, malformed, repeated and huge links, a reload, and a double click on a guess.
- The room for a longest caption, and the tiles, at 30 widths from 320 to 1920, and the worksheet's Close button at 320 and 390.

I had no real phone, and no other browser.

## 2027-01-08, at 8cd2a62

I drove the release build in Chromium, and looked where the review above didn't: getting saved work back, a refused clipboard, the map's edges, small phones, the first screen, the puzzles and the explanations. I found three bugs, and no wrong count. The code is the same as it was for that review, so its bug stands too.

### Bug 1: opening a link again in its own tab doesn't bring its map back

- **Input.** Open `?map=25_20.40_50.40_80.40_0.0.out_0.0.out#all`, which ends in `#all` as every copied link does. Plurality is 14, 18, 13, and Ben is president. Press **Reset**. To get the saved map back, open the same link in that tab, as from a bookmark or by pasting it.
- **Right answer.** Three candidates, 14, 18, 13, and Ben. README.md says "A link reopens the same map". A link is the only way to keep a map, and Reset can't be undone.
- **What it did.** The address is the link's, but the map still has five candidates, 13, 10, 4, 11, 7, and Ada as president. There's no warning, so it passes for the saved map. The same happens if a first-screen tile has been followed in between. A reload does bring the map back.
- **How I opened it.** By Chromium's DevTools navigation, marked in turn as from the address bar, typed, a bookmark and a link. All four did the same. I had no real address bar.

### Bug 2: a spoiler at the map's bottom edge hides part of the caption

- **Input.** On a touch screen 390 pixels wide, skip the plurality guess, drag Cleo straight down to the edge, at (68, 80), and tap Farid.
- **Right answer.** All of "Farid's ranking, in paces: Ada 28.02, Ben 60.44, Cleo 82.81." can be read. The ticket says that the caption "must be readable in full on a phone", and README.md that it "shows in full".
- **What it did.** Cleo's black "Spoiler" tag lies over the first line, and hides "Ben 60.44" but for the B and a sliver of the last 4. At 360 pixels, candidates on that edge who have no tag cover the top half of the words under them.

### Bug 3: if the browser refuses to copy a link, the notice runs off the screen, and can't be closed

- **Input.** Deny the page the clipboard permission. On the last map, press **Two camps**, and then **Copy a link to this map**.
- **Right answer.** The notice "This browser wouldn't copy it. The link is …" shows the whole link, since that's now the only way to keep the map, and its × can be pressed.
- **What it did.** In a window 1280 pixels wide, the link leaves the screen at `&club=8.43`, and the × is some 3,170 pixels from the left. At 390 the × is at some 2,620. Neither the wheel nor a swipe scrolls to it, and Escape doesn't close it. The notice never times out, so it stays over the essay. A triple click does select the whole text, unseen part and all.
- **Also seen.** At 390 pixels, the × is just off the screen even with the usual club.

### For the owner to decide

- **On a small phone, the candidates cover members before anything is dragged.** In the head-to-head chapter at 320 pixels, Margot, Rafa and Uma are all but hidden, and a tap on their spots gives no caption. If the tap on Margot's slips 2 pixels up, it moves Ada, who becomes president in place of Ben. Eleven members are covered like that across the five chapters at 320, and Farid on the last map. At 360 and 375 it's only Uma, and at 390 nobody. The ticket has captions "the same by mouse, touch and keyboard", but in a chapter a finger can't reach them without changing the map.
- **Reset and Show me can't be undone,** as README.md says. One press loses a lineup, and in a chapter there's no link to keep it in.

### What I tried that held

- 2,400 random steps on the first screen and the last map, moving candidates, changing clubs, sending members home and picking rounds and matches. The tiles, every dot and slice, the arrows and some 7,900 sets of figures in the explanations matched a count written apart from the project's.
- In each chapter, a guess by keyboard, **Show me** and **Reset**, with the feedback and the puzzle's moral, and then the closing score.
- Leaving the page and coming back, with and without the browser's page cache. No checkbox came back at odds with the count.
- A link to the page in a subfolder, Back after following a tile, and the copy button over plain HTTP.
- A drag that's cancelled by Escape, let go outside the map, or interrupted by the right button.
- The last map's five worksheets at seven widths from 320 to 900, none of which runs off the side. By eye: dark mode, a phone on its side and a short laptop window.

I had no real phone, and no other browser.
