# Reviews

The ticket "Lost words, a trapped phone and stray marks" settled everything in the two reviews of 8 January 2027. Quenched drips and reloading stay as they were, and the rest is fixed.

## 8 January 2027, at c7d630a

I played the built page in headless Chromium. I tried single holds of the flame all over the tray, slow strokes, lingering along every line and between lines, and changes of ink over stains, wax and a seeping dab. I played the whole story for two other couples and seeds, and sent odd names through the form and the address. I also tried two tabs printing at once, taking a proof down, reloading, full storage, setting the type while peeling, letting go outside the tray, and a phone's width. I didn't manage to run so much lead off a line that it couldn't finish, and didn't try touch or another browser.

The cases below use Nora, Elias, 12 June 2027 and seed 7, in a browser that has kept nothing. Places, lingering and printing are as in TICKET.md.

### One bug

**Melted words never come back if the flame rests just below them, and print as blots.**

- Input: draw the flame along row 269, and at once hold it at (500, 332) for five seconds. Wait twenty seconds, and print.
- Right answer: the third line is "on Widow Bank, in sight of home.", as it is after a hold at (300, 332). The whole line was melted and no water touched it, and SPEC.md says "let it cool slowly and it creeps into words it once held".
- What it did: the third line is "on in sight of home.", with a row of blots where "Widow Bank," belongs. That stretch stays a slumped slab, with its drip still below it. The page says "Something has surfaced.", and names no line as falling short. Melting the line again brings the words up.
- It happened both times with a real mouse and clock, and also with a three-second hold at (500, 330). Five seconds at (400, 334) loses "Bank,", and at (200, 330) loses "home."

### For the owner to decide

- **Lead past the gap prints, after quite ordinary lingering.** README.md asks about this, and puts it down to long lingering. Linger once along row 343, and print: there are stray dashes and strokes above and against "12th of". One five-second hold at (500, 332) leaves a dash there too.
- **A ruled edge is left where a stretch ends.** Hold the flame at (400, 169) for five seconds, and let it cool. The puddle under "the" hangs into the gap as far as row 228, and is cut off straight down x = 463. The ticket wants no ruled edges, though it speaks of a puddle in the line below.
- **Reloading throws away a worked tray without asking,** as README.md says, though "Set the type" asks first. Hung proofs and the words that were read are kept.

## 8 January 2027, a second look, at aa4d8fe

I played the built page in headless Chromium, looking where the review above didn't. The code hasn't changed since, so its findings stand, and I didn't repeat them.

- **Controls:** emulated touch, upright and sideways; swiping, pinching and keys in an open proof; melting and printing by the keyboard; and the browser's Back.
- **Materials:** water, wax, lace, rice and the brush, with the flame and the roller; melting lines a piece at a time; and minutes of scribbling and dragging lead downhill. Even that left no line too poor to finish.
- **The story:** all of it in a heavier font; its named lines with Arabic, Hebrew and Vietnamese names; reading in two tabs, after a reload and with no room to store the words; and changing the names just as a proof comes away.
- **Long use:** 150 castings and 100 printings in one tab, over which its memory leveled off.

I didn't try a real phone or another browser. The cases below start as those above do.

### One bug

**On a small phone held sideways, the tray traps the page, and trying to scroll melts the type.**

- Input: open the page on a touch screen of 667 × 375. Flick up gently from the heading, so that the tray comes to rest filling the screen. Then swipe up the screen, 400 pixels from its left, to reach the tools and the press.
- Right answer: there's somewhere that a finger can scroll from, as there is at 844 × 390, where the rack stays beside the tray. Every tool, "Roll ink" and "Press paper" are below the tray, so no proof can be pulled without getting past it.
- What it did: the page didn't move, and the swipe drew the flame across the invitation, all six times. The next proof had "of the Elias" for the names, and "at hands were on Saturday" for the fourth line. The margins are 13 pixels wide, and only a swipe within about 3 pixels of the screen's edge scrolled. One at 6 pixels didn't.
- With the tray filling the screen, 640 × 360 does the same. A harder flick carries past the tray, and an upright phone has room to scroll.

### For the owner to decide

- **Quenching brings back the floating stubs that the ticket wanted gone.** Linger along row 71, and at once draw water along it. Wait three seconds, and melt line 1. The page says "An old line has surfaced.", and flat-topped stubs are left in the gap above the names, around x = 490, 520 and 630. README.md says that quenched drips stay, but the ticket makes no such exception.
- **A ruled bar can print beside a word that has crept.** Draw the flame from (370, 140) down to (370, 225), taking eight seconds. Let it cool, and print. There's a straight upright stroke, taller than the capitals, between "the" and "Elias". The proof does mirror the tray, but it looks like a fault in the drawing.
