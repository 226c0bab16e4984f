# What the Lead Remembers

A sandbox of molten type, on a 2D canvas. Your wedding invitation drops into a tray as backwards lead letters, in metal that has printed five other things. Melt a line and let it cool slowly, and it creeps into words that it once held. They add up to one story.

It's written in Stet, whose pages are experimental, and has only been tried in Chromium.

    stet run --watch    # serves it on port 8080, and needs Node 22.15 or later
    stet prove
    stet test           # takes about twelve minutes, and needs Chromium

## Using it

1. Type two names and a date, and **Set the type**. The seed chooses the past.
2. Pick something from the rack, and drag it over the tray. With the keyboard, focus the tray, move with the arrows and hold Space. A finger on the tray pours, so scroll from beside it, above it or below it.
3. **Roll ink**, **Press paper**, and drag the paper away. The proof hangs on the drying line, and **Save** gives it to you as a picture.

| | |
|-|-|
| Flame | One pass melts letters, and lingering makes them run. It burns off ink, wax and rice. |
| Water | Freezes hot lead as it lies, until it's melted again. It also rinses ink and puts out lace. |
| Ink | Seeps through the low places. Its three colors mix. |
| Wax | Seals what's under it against ink, water, lace, rice, paper and the past. |
| Lace | Carries a flame from line to line. It prints if it's inked. |
| Rice | Slides down the tray and piles up. It prints if it's inked. |
| Brush | Takes off ink, wax, lace and rice. |

Each line remembers by itself. A word that's been melted creeps once it has cooled, wherever the flame goes next, unless water or wax stops it. A flame that rests on its edge keeps it waiting, and one that only grazes it doesn't stir it. Once all of an old line is standing, the next melting brings up another. Words that can be read on a proof are written down below the tray, and a line that you missed comes round again. Marks that could be either of two jobs' words are read as the one that fits them better. After the last, the metal remembers your invitation.

Once nothing is molten or creeping any more, the remark names every line that fell short in that cooling, counting from the top. A line is judged by its latest creep. One that water cuts off isn't judged, so the creep before it stands.

The names, date and seed are in the address, so a link shares them. Whatever is wrong there, such as a year outside 1 to 9999, is replaced from the sample invitation. The browser keeps the words that you've read, for each pair of names and seed. It doesn't keep the tray: reloading, or setting the type again, casts a new one, with its own weight of lead. Once a tool, the roller or the paper has been used on a tray, setting the type asks first, and Escape or a second Enter keeps it. Reloading doesn't ask.

### Drips and strays

While a stretch of a line creeps, it draws back the drips that have cooled in the gap below it, and they're gone when it stops. The gap ends where the next line's blocks begin, or once did. A puddle below keeps its outline, but for a rounded lip on whatever ran past the gap, and a wavy top where it had a straight one.

In its last second, it also takes back strays, which are heaps of cooled lead that would print and are no part of a letter. It takes just enough that they don't. It looks up to 44 cells beyond its own ends, on its own line and the one below, and leaves whatever is within two cells of a letter that has slumped.

A puddle draws back from each end of its stretch along a curve. If a creep would leave melted lead beyond its end with a cut edge, it gives that a rounded lip of its own lead. Blocks that haven't melted keep their straight sides, and so does lead that's molten, wet, quenched or sealed.

Drips and strays stay if they're molten, wet, quenched or sealed, or if no stretch creeps there, so a drip that lies across the end of a stretch is parted. If the line below is creeping too, it gathers whatever has reached its half of the gap, or gone further. Ink that was on a drip is left behind.

**A full stretch leaves the rest.** It stops taking lead back when its puddle, once settled, would stand about two thirds as high as a letter at its deepest. Paper touches whatever is over seven tenths. One that would be fuller than that if it drew back from its ends leaves them straight.

### The roller

It carries Blend, Indigo, Rose or Gold. With another choice than was last rolled on this casting, it wipes the ink off everything unsealed as it goes, raised or low. Otherwise it wipes nothing, and keeps poured colors. A choice counts from the next rolling, and lasts until the page is reloaded.

"Roll ink" is the bright button until ink has been rolled or poured on this casting, and then "Press paper" is.

### The drying line

- **Hanging.** A proof hangs as soon as it's peeled away, newest first, with its wash fully spread. A blank sheet doesn't, and nor does one with exactly the marks and colors of one that's hanging.
- **Keeping.** The browser keeps a line for each pair of names and seed, whatever the date, and its tabs share it. A proof that it can't store hangs until the page is left, marked "Not kept", and the page says so for as long as there is one, even on another couple's line. A proof takes about 750 KB, and clearing the browser's data loses them all.
- **Looking.** Choose a hung proof, or the one beside the tray if its copy is hanging. The left arrow is Newer, the right is Older, and Escape closes. A swipe turns too, and a pinch or a double click zooms. Looking isn't using the tray, and writes down no words.
- **Taking down** asks first, and Escape or a second Enter keeps the proof. Then the next older one shows, or else the next newer, or else the view closes. The same happens if another tab takes it down. Words that were read stay read. If the browser won't erase a proof, it stays, and the view says so.
- **The story.** A line on a slip opens the oldest hung proof on which all of that line can be read, going by its caption. The oldest that has all five lines of a job takes its slip's place. Once the story is whole, and a whole line of your invitation has come back on this casting, in either order, the page says that the lead has come round to yours.

## Its rules

Each rule says which part of it is proved. Three limits apply to them all:

- Whatever isn't called proved is only tested. That includes how each material behaves, which words count as legible, the controls, and getting pictures onto the screen.
- The proofs don't rule out a crash. Indexes and ranges that the compiler can't prove are checked as the page runs.
- Where a rule needs your yes, it's only tested that the right question is shown, and which buttons and keys mean yes.

**Lead is never created or lost,** so an old word can only be made of metal that was already there (`rules/lead.stet`, `rules/shop.stet`, `rules/scales.stet`).

- Proved: whatever is poured, and for however long, the lead in the tray adds up to what was cast. So do the three weights on the scales.
- Only tested: which of the three a piece of lead counts toward.

**A proof is the true mirror of whatever is raised and inked.** Tall lead, lace and rice count as raised (`rules/press.stet`, `rules/shop.stet`, `paint/watercolor.stet`, `engine.stet`).

- Proved: the paper takes a color at exactly those places where the tray, mirrored left to right, is raised, has that color and has no wax over it. Whatever stands near its full height prints with all of its ink. Pulling a proof leaves the tray as it was.
- Proved: in the painted picture, a mark of full strength is dark, and bare paper never is, however far the wash has spread. Dark means that its red, green or blue is under 125.
- Only tested: how weaker marks look, which include much of what the roller leaves; the shades that the colors are painted in; the back of the sheet; and the saved file.

**The same seed hides the same past** (`rules/past.stet`).

- Proved: the same seed and names give the same words, whatever the date. Another couple gets them too, but for the two lines that have one of their names.
- Proved: the old invitation is for one of the couple and a sailor, whose name isn't a word of either of theirs, in capitals or not. If the seed's sailor has such a name, he's renamed, and two more lines may differ. He's only Walter if all eight names on the list are taken, and that Walter is then free is checked on every call.
- Only tested: that a name's words end at spaces and hyphens, but not at dashes or apostrophes; that he takes the next free name on the list; and that the page sets and writes down those words. A test pins the story of all 9,999 seeds, so that a new version can't change a shared link's story unnoticed.

**Setting the type never discards a tray that you've worked on, unless you agree** (`consent.stet`).

- Proved: the type can only be set again if the page takes the tray to be untouched, or you answered yes.
- Only tested: that the page notices each tool, the roller and the paper, and that keeping the tray changes nothing.

**A hung proof stays exactly the proof that you pulled, until you agree to take it down** (`rules/drying_line.stet`, `consent.stet`).

- Proved: a drying line is always newest first, and never has the same proof twice. Hanging a proof or taking one down changes no other proof's picture or caption.
- Proved: when the page reads what the browser has stored, every stored proof is hung, and none is changed. One only goes if it had been stored and no longer is.
- Proved: the code that takes a proof down and erases it can only be called after a yes, and each yes names one proof.
- Only tested: that the picture and caption are those of the sheet that you pulled, that the browser stores them and gives them back, that the proof which goes is the one that you were looking at and no other, and what two tabs do at once. Proofs are told apart by the SHA-256 of their marks.
- Only tried by hand: a browser that refuses to erase, and that forty hung proofs don't slow a melting.

**The story only shows or opens a proof on which those words can be read** (`rules/drying_line.stet`). Each proof is labeled with the old lines whose every word was read on it, leaving out any word that makes no mark.

- Proved: the story picks the oldest hung proof whose label has those lines, whenever there is one, and the view turns to that very proof.
- Only tested: that the label is right.

**The roller never moves lead, or changes anything under a seal** (`rules/shop.stet`). All of that is proved, for each ink, wiping or not. So is that it leaves wax, heat, water, rice and embers as they were.

**Once the roller has changed its ink, nothing unsealed has any of the ink that was there before.** Ink under a seal stays, and can show again once the wax has gone (`rules/ink.stet`, `rules/shop.stet`).

- Proved: a changed roller takes all the ink off whatever is unsealed in the strip that it's passing over, before it lays any. It leaves the low places there clean, and the raised ones with no color that it doesn't carry.
- Only tested: that it remembers which ink was last rolled, that it passes over the whole tray, and that no old ink seeps back behind it. So is that it lays enough ink to print, and that a first rolling, or the same choice again, wipes nothing.

**Clearing drips and strays never changes a letter, or leaves a blot on a proof** (`rules/drips.stet`, `rules/strays.stet`). The creep itself clears the upper half of the gap, which is only tested. The proofs are about the rest.

- Proved: it raises nothing high enough to print, and changes no line but its own and the next. Outside the stretch it only takes lead away, and only what has melted or moved, and is no longer molten. Except in the gap, that's just what would print.
- Proved: outside the stretch, it leaves whatever is on record as a line's own, which is its letters, with any accent that reaches up into the gap. That record starts as all the lead that was cast. Each update covers the letters of the stretch that has crept, except where they're wet, quenched or sealed.
- Only tested: that the record is updated at the right times, so that an old word is safe too; that a slumped letter keeps the lead round it; that the lead which came back makes no blot as it settles; that drips and strays do go, and only near the stretch; and that what's left is rounded, as a puddle's ends are (`rules/ends.stet`).

**Quenched lead freezes as it lies, and sealed lead stays put** (`rules/stillness.stet`, `rules/water.stet`, `rules/tools.stet`, `rules/tray.stet`).

- Proved: lead never moves into or out of a place that's wet, quenched or sealed, and no tool moves lead by itself.
- Proved: warm, melted lead is quenched as soon as water is poured on it, unless it's sealed. If the water seeps there instead, the lead is held still until it's quenched, or until wax seals it.
- Proved: quenched lead stays quenched for as long as it's below its melting point. Wax stays a seal unless it's boiling and dry, and the lead, ink, lace and rice under it don't change. The tip of a grain beside a seal may reach under it.
- The flame, the brush and burning lace can free lead. So the proofs that it stays quenched or sealed only hold while none of those three tools is in use, and more than six cells from any lace.
- Only tested: how far a tool reaches and water seeps, how soon seeping water quenches, and how long a seal lasts in the flame.

**Every old line can be read, whatever the names and the seed.** This rule is only tested, with the test machine's fonts, and with names that are very short, very long, or made of emoji or solid blocks.

- Each line is set smaller until its letters need no more than 95% of the metal in a line of blanks. All that's proved is that a line's blocks meet, and are at least as wide as those blanks, 600 cells (`rules/forme.stet`).
- A word that leaves no mark is written down with the rest of its line.
- It's no promise about a line whose lead has been run off down the tray, which may need the type to be set again.

**A word that you melt, and that no water or wax touches, always creeps once it has cooled** (`rules/memory.stet`).

- Proved: once its line has noticed the melting, such a word is never given up before a creep has ended, and the line isn't called whole meanwhile. It's creeping as soon as the line looks and finds nothing molten there.
- Only tested: that the line notices, which takes 200 molten cells; that it looks ten times a second; that the lead cools; and that the creep raises the word.

**A line is only called whole while all of its words stand,** which means that nine tenths of each word's face is high enough to print (`rules/memory.stet`).

- That's checked each time a line stops creeping. It's proved that the check isn't skipped, but the measuring itself is only tested.
- That a whole line moves on to its next job, and the naming of lines that fell short, are only tested.

**On a touch screen you can always reach the tools and the press without touching the type** (`views/stage.css`). However the page is scrolled, a screen of at least 320 pixels each way has a place that's 44 each way and isn't the tray. This rule is only tested, with emulated touch at 120 sizes. It's no promise about a page that you've pinched to zoom in on the tray.

## The code

It's all in site/src.

- `rules/` has the sandbox and the story, with no vars, views or browser. Start at `shop.stet`.
- `paint/` turns the tray and the proof into pictures, and makes stencils from the device's own fonts.
- `engine.stet` is the part that runs as Wasm, `scene.stet` draws it, and `bench.stet` has the frame loop.
- `drying.stet` has the hung proofs, `keeping.stet` stores them, and `looking.stet` has the one that's open.
- `order.stet`, `holding.stet` and `notebook.stet` have the rest of the state, `consent.stet` asks before a tray or a proof goes, and `views/` has the markup.

The page uses Stet's look, icons and dialog, and extra/zoomable for an open proof. It leaves out toasts and tooltips, since its remarks, hints and warning have to stay in sight, on a touch screen too. It leaves out shortcuts, since the tray needs held keys and an open proof has just two. The tray isn't zoomable, since a drag there has to pour and not pan. Proofs are files and not `storage.records`, which would read every couple's pictures as the page opens.
