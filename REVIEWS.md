# Reviews

## 8 January 2027, at c7d630a

I played the built page in headless Chromium. I tried single holds of the flame all over the tray, slow strokes, lingering along every line and between lines, and changes of ink over stains, wax and a seeping dab. I played the whole story for two other couples and seeds, and sent odd names through the form and the address. I also tried two tabs printing at once, taking a proof down, reloading, full storage, setting the type while peeling, letting go outside the tray, and a phone's width. I didn't manage to run so much lead off a line that it couldn't finish, and didn't try touch or another browser.

The cases below use Nora, Elias, 12 June 2027 and seed 7, in a browser that has kept nothing. Places, lingering and printing are as in TICKET.md.

### One bug

**Melted words never come back if the flame rests just below them, and print as blots.**

- Input: draw the flame along row 269, and at once hold it at (500, 332) for five seconds. Wait twenty seconds, and print.
- Right answer: the third line is "on Widow Bank, in sight of home.", as it is after a hold at (300, 332). The whole line was melted and no water touched it, and SPEC.md says "let it cool slowly and it creeps into words it once held".
- What it did: the third line is "on in sight of home.", with a row of blots where "Widow Bank," belongs. That stretch stays a slumped slab, with its drip still below it. The page says "Something has surfaced.", and names no line as falling short. Melting the line again brings the words up.
- It happened both times with a real mouse and clock, and also with a three-second hold at (500, 330). Five seconds at (400, 334) loses "Bank,", and at (200, 330) loses "home."

### For the owner to decide

- **Lead past the gap prints, after quite ordinary lingering.** README.md asks about this, and puts it down to long lingering. Linger once along row 343, and print: there are stray dashes and strokes above and against "12th of". One five-second hold at (500, 332) leaves a dash there too.
- **A ruled edge is left where a stretch ends.** Hold the flame at (400, 169) for five seconds, and let it cool. The puddle under "the" hangs into the gap as far as row 228, and is cut off straight down x = 463. The ticket wants no ruled edges, though it speaks of a puddle in the line below.
- **Reloading throws away a worked tray without asking,** as README.md says, though "Set the type" asks first. Hung proofs and the words that were read are kept.
