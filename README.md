# What the Lead Remembers

A sandbox of molten type, on a 2D canvas. Your wedding invitation drops into a tray as backwards lead letters, in metal that has printed five other things. Melt a line and let it cool slowly, and it creeps into words that it once held. They add up to one story.

It's written in Stet, whose pages are experimental, and has only been tried in Chromium.

    stet run --watch    # serves it on port 8080, and needs Node 22.15 or later
    stet prove
    stet test           # takes about ten minutes, and needs Chromium

## A question for the owner

Should lead that has run just past the gap be cleared too, where it's high enough to print? It's left where it is, as asked. But after long lingering it can pile up on the very edge of the next line, and print as a small dash until that line is melted.

## Using it

1. Type two names and a date, and **Set the type**. The seed chooses the past.
2. Pick something from the rack, and drag it over the tray. With the keyboard, focus the tray, move with the arrows and hold Space.
3. **Roll ink**, **Press paper**, and drag the paper away. The proof hangs on the drying line, and **Save** gives it to you as a picture.

| | |
|-|-|
| Flame | One pass melts letters, and lingering makes them run. It burns off ink, wax and rice. |
| Water | Freezes hot lead as it lies, until it's melted again. It also rinses ink and puts out lace. |
| Ink | Seeps through the low places. Its three colors mix. |
| Wax | Seals what's under it against ink, water, lace, rice, paper and the past. |
| Lace | Carries a flame from line to line. It prints if it's inked. |
| Rice | Slides down the tray and piles up. It prints if it's inked. |
| Brush | Takes off ink, wax, lace and rice. |

Each line remembers by itself. Once all of an old line is standing, the next melting brings up another. Words that can be read on a proof are written down below the tray, and a line that you missed comes round again. Marks that could be either of two jobs' words are read as the one that fits them better. After the last, the metal remembers your invitation.

Once nothing is molten or creeping any more, the remark names every line that fell short in that cooling, counting from the top. A line is judged by its latest creep. One that water cuts off isn't judged, so the creep before it stands.

The names, date and seed are in the address, so a link shares them. Whatever is wrong there, such as a year outside 1 to 9999, is replaced from the sample invitation. The browser keeps the words that you've read, for each pair of names and seed. It doesn't keep the tray: reloading, or setting the type again, casts a new one, with its own weight of lead. Once a tool, the roller or the paper has been used on a tray, setting the type asks first, and Escape or a second Enter keeps it. Reloading doesn't ask.

### Drips

While a stretch of a line creeps, it draws back the drips that have cooled in the gap below it, and they're gone when it stops. The gap ends where the next line's blocks begin, or once did, and lead that has run past that stays. A puddle below keeps its outline, but for a rounded lip on whatever ran past the gap, and a wavy top where it had a straight one.

Drips stay if they're molten, wet, quenched or sealed, or below a stretch that doesn't creep, so one that lies across the end of a stretch is parted there. They also stay below a stretch that's so full of lead that any more could print. If the line below is creeping too, it gathers the drips that have reached its half of the gap. Ink that was on a drip is left behind.

### The roller

It carries Blend, Indigo, Rose or Gold. With another choice than was last rolled on this casting, it wipes the ink off everything unsealed as it goes, raised or low. Otherwise it wipes nothing, and keeps poured colors. A choice counts from the next rolling, and lasts until the page is reloaded.

"Roll ink" is the bright button until ink has been rolled or poured on this casting, and then "Press paper" is.

### The drying line

- **Hanging.** A proof hangs as soon as it's peeled away, newest first, with its wash fully spread. A blank sheet doesn't, and nor does one with exactly the marks and colors of one that's hanging.
- **Keeping.** The browser keeps a line for each pair of names and seed, whatever the date, and its tabs share it. A proof that it can't store hangs until the page is left, marked "Not kept", and the page says so for as long as there is one, even on another couple's line. A proof takes about 750 KB, and clearing the browser's data loses them all.
- **Looking.** Choose a hung proof, or the one beside the tray if its copy is hanging. The left arrow is Newer, the right is Older, and Escape closes. A swipe turns too, and a pinch or a double click zooms. Looking isn't using the tray, and writes down no words.
- **Taking down** asks first, and Escape or a second Enter keeps the proof. Then the next older one shows, or else the next newer, or else the view closes. The same happens if another tab takes it down. Words that were read stay read. If the browser won't erase a proof, it stays, and the view says so.
- **The story.** A line on a slip opens the oldest hung proof on which all of that line can be read, going by its caption. The oldest that has all five lines of a job takes its slip's place. Once the story is whole, and a whole line of your invitation has come back on this casting, in either order, the page says that the lead has come round to yours.

## Its rules

**Lead is never created or lost.** It's proved that whatever is poured, and for however long, the lead in the tray's cells adds up to what was cast (`rules/lead.stet`, `rules/shop.stet`). So an old word can only be made of metal that was already there. It's also proved that the scales' three weights add up to the tray's (`rules/scales.stet`). Which weight a cell counts toward, and how they're shown, is only tested.

**A proof is the true mirror of whatever is raised and inked.** Tall lead, lace and rice count as raised.

- Proved: the print has a pigment at exactly those places where the tray, mirrored left to right, is raised, has that pigment and has no wax over it. Whatever stands near its full height prints with all of its ink. Pulling a proof leaves the tray as it was (`rules/press.stet`, `rules/shop.stet`).
- Proved: that's the print that is painted. However far the wash has spread, a pixel is dark wherever a pigment printed at full strength, and never where nothing printed. Dark means that its red, green or blue is under 125 (`paint/watercolor.stet`, `engine.stet`).
- Only tested: how weaker marks look, which include much of what the roller leaves; the colors; and the back of the sheet. The wash is tried with rolled ink, and with ink poured on type, lace and rice.
- Only tested: getting those pixels onto the canvas and into the saved file. One page test decodes that file, and compares some hundreds of its pixels with the proof on show, and with what the roller was seen to ink in the tray.

**The same seed hides the same past** (`rules/past.stet`).

- Proved: the same seed and names give the same words, whatever the date. Another couple gets the same words too, but for the two lines that have one of their names.
- Proved: the old invitation is for one of the couple, and a sailor whose name isn't a word of either of theirs, in capitals or not. So if the seed's sailor has such a name, he's renamed, and two more lines may differ. He's only Walter if all eight names on the list are taken. That Walter is then free is checked on every call, and a test shows that two names are too short to hold all nine.
- Only tested: where a name's words end, which is at spaces and hyphens (typographic and full-width ones too, but not dashes or apostrophes); that he takes the next free name on the list; and that the page sets and writes down those words. One digest pins every word of all 9,999 seeds, so that a new version can't change a shared link's story unnoticed.

**Setting the type never discards a tray that you've worked on, unless you agree** (`consent.stet`).

- Proved: consent is only given if the bench said that the tray was untouched, or the question was answered with a yes. The compiler lets no code call `order.set_type` without it.
- Only tested: that the bench notices each tool, the roller and the paper, which buttons and keys mean yes, and that keeping changes nothing.

**A hung proof stays exactly the proof that you pulled, until you agree to take it down** (`rules/drying_line.stet`, `consent.stet`).

- Proved: a line is always newest first, and never has the same marks twice. Hanging a proof, storing it, or taking one down changes no other proof's picture or caption. Catching up with the browser's storage changes none either, brings in all the marks that are stored, and only drops a proof that had been stored and no longer is.
- Proved: leave to take a proof down is only given after a yes, and for the proof that the question was called for. The compiler lets no code call `drying.take_down` or `keeping.erase` without it.
- Only tested: that the picture and caption which are hung are those of the sheet, storing and reading them, that erasing removes just that proof's files, what two tabs do at once, and which buttons and keys mean yes. Marks are compared by their SHA-256. A browser that refuses to erase was only tried by hand.
- Measured by hand: the tray's frame rate during a melting was no lower with forty proofs than with none.

**The story only shows or opens a proof on which those words can be read.** It's proved that the proof chosen for a line or a slip is hanging, has all of those lines in its label, and is the oldest that does, and that one is chosen whenever there is one. It's also proved that the place worked out for the view is that very proof's (`rules/drying_line.stet`). Drawing it is only tested, and so is which lines go in the label. They're those whose every word was read on that sheet, in its place, leaving out any word that makes no mark.

**The roller never moves lead, or changes anything under a seal.** It's proved that with any of its inks, wiping or not, it leaves all the lead, wax, heat, water, rice and embers as they were, and the ink, lace, grains and temper under any wax (`rules/shop.stet`).

**Once the roller has changed its ink, nothing unsealed has any of the ink that was there before.** Ink under a seal stays, and shows again if the wax is burned off.

- Proved: at each step down the tray with a changed ink, the roller takes all the ink off every unsealed cell in those rows before it lays any. It leaves the low ones clean, and the raised ones with no pigment that it doesn't carry (`rules/ink.stet`, `rules/shop.stet`).
- Only tested: that its steps cover the tray, and that no old ink seeps back behind it, for which each step goes over the last four rows again. So is how much it lays, and that a first rolling, or the same choice again, wipes nothing.

**Clearing drips never changes a letter of the line below, or leaves a blot on a proof** (`rules/drips.stet`).

- Proved: drawing drips back changes no lead past the gap, or in a line above. In the lower half of the gap it only takes lead that's loose and not molten, and leaves as much as is noted as the lower line's own. It fills no cell, anywhere, high enough to print.
- Proved: the note starts as all that was cast. The calls that update it give it all the lead of a creeping stretch, and at least the full depth of the letters of one that has set, leaving out cells that are wet, quenched or sealed.
- Only tested: that those calls are made at the right times, with an accent that reaches up into the gap; that the lead which came back makes no blot as it settles; that the drips do go, and only below the stretch; and that what's left is rounded. The upper half of the gap is cleared by the creep itself, which is only tested too.

**Quenched lead freezes as it lies, and sealed lead stays put.** `rules/stillness.stet` says just what that means.

- Proved: through a whole tick, with every material and every creeping word, quenched lead that's below its melting point stays quenched, wax that isn't boiling, or is wet, stays a seal, and neither cell gains or loses any lead. So that holds for any number of ticks. Lead that's still warm from melting counts as quenched from the moment that water is poured on it, unless it's sealed (`rules/water.stet`, `rules/shop.stet`, `engine.stet`).
- Proved: warm, melted, unsealed lead that water has seeped onto is quenched at that cell's next turn. Until then, through any such tick, it gains and loses no lead, and can't dry or go cold. Wax may run over it first, and then it's sealed instead. Water quenches nothing under a seal (`rules/water.stet`, `rules/physics.stet`).
- Proved: no tool moves lead by itself, and water, ink, wax, rice and the roller free none. The flame and the brush may, and so may lace, which can catch fire. So the proof of a tick leaves out cells that have lace within six cells of them.
- Proved: such a tick also leaves the temper, ink, lace and grains under a seal as they were, and so does every tool but the brush (`rules/tools.stet`). The tip of a grain that lies beside a seal may reach under it.
- Proved: even near lace or a flame, a single move of lead leaves alone every cell that's wet, quenched or sealed. The compiler lets no material edit the tray's lead in any other way (`rules/tray.stet`).
- Only tested: whole ticks near lace or under a flame, which cells a tool reaches, how far water seeps, that a wet cell has its turn within a tick, and how long a seal lasts in the flame.

**Every old line can be read, whatever the names and the seed.** It's proved that a line's blocks meet, and span at least 600 cells (`rules/forme.stet`). Each line is checked as it's set, and is set smaller until its letters need no more than 95% of the metal in that many blanks. A word that leaves no mark is written down with the rest of its line. That this is enough is only tested, with the test machine's fonts. Page tests play the whole story for seed 7, and for the seed with the longest text, with one-letter names and with 24-letter ones. Others try names of emoji and solid blocks. It's no promise about a line whose lead has been run off down the tray, which may need the type to be set again.

**A line is only called whole while all of its words stand,** which means that nine tenths of each word's face is high enough to print. That's checked each time a line stops creeping, and it's proved that the check isn't skipped (`rules/memory.stet`). That the line then moves on to its next job is only tested, and so is the naming of lines that fell short.

The proofs are about calls that return, and don't rule out a panic. Indexes and ranges that the compiler can't prove are checked at run time, as are two ranges that the watercolor's proof relies on, the paper's roughness and the nearness of a wash's rim.

Everything else is only tested, including how each material behaves, which words count as legible, and the controls. One test pours things at random over a cooling word, runs until the tray is at rest, and then has it remember a whole line. Others draw lines of look-alike words to be read, and pourings after which nothing may be left that could still move.

## The code

It's all in site/src.

- `rules/` has the sandbox and the story, with no vars, views or browser. Start at `shop.stet`.
- `paint/` turns the tray and the proof into pictures, and makes stencils from the device's own fonts.
- `engine.stet` is the part that runs as Wasm, `scene.stet` draws it, and `bench.stet` has the frame loop.
- `drying.stet` has the hung proofs, `keeping.stet` stores them, and `looking.stet` has the one that's open.
- `order.stet`, `holding.stet` and `notebook.stet` have the rest of the state, `consent.stet` asks before a tray or a proof goes, and `views/` has the markup.

The page uses Stet's look, icons and dialog, and extra/zoomable for an open proof. It leaves out toasts and tooltips, since its remarks, hints and warning have to stay in sight, on a touch screen too. It leaves out shortcuts, since the tray needs held keys and an open proof has just two. The tray isn't zoomable, since a drag there has to pour and not pan. Proofs are files and not `storage.records`, which would read every couple's pictures as the page opens.
