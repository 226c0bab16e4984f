# What the Lead Remembers

This is a web page for playing with molten type. Your wedding invitation drops into a tray as backwards lead letters, in metal that has printed five other things. If you melt a line and let it cool slowly, it creeps into words that it once held. Ink the tray and press paper on it, and you get a *proof*, on which they read the right way round. The old words add up to one story.

## Running it

The page draws on a 2D canvas. It's written in Stet, whose pages are experimental, and has only been tried in Chromium. With Node 22.15 or later, run this and open http://127.0.0.1:8080.

    stet run --watch

1. Type **Ada** and **Tom** as the names, **20 May 2028** as the day and **12** as the seed, which chooses the past. Press **Set the type**.
2. The flame is already chosen. Drag it once along the line that has the names, from one wall of the tray to the other.
3. Wait a few seconds, until the page says "An old line has surfaced."
4. Press **Roll ink**, then **Press paper**, and then **Peel it away**, or drag the paper off by hand.

The proof reads:

    TOGETHER WITH THEIR FAMILIES
    Loss of the Plover
    ask the pleasure of your company
    at their wedding, on Saturday
    the 20th of May, 2028

It hangs on the drying line below the tray, and **Save** gives it to you as a picture. "Loss of the Plover" is written down further below, as the first of 25 old lines. Melt that line again, or any other, to find the rest.

## What is proved, and what is only tested

`stet prove` proves these for every input. [The finer rules](#the-finer-rules) give the exact terms of each, and a few smaller things that are proved too.

- Lead is never created or lost.
- The paper takes ink exactly where the mirrored tray is raised, inked and free of wax.
- The same seed and names hide the same past.
- Lead never moves into or out of a place that's wet, frozen by water or sealed by wax.
- The roller moves no lead, and changes nothing under wax.
- Hanging a proof or taking one down changes no other proof, and none can be taken down without a yes.

Whatever this file doesn't call proved is only tested, by `stet test`, which takes about a quarter of an hour and needs Chromium. That includes how each material behaves, that melted lead does rise into old words, which words count as legible, the controls, and getting pictures onto the screen. Where a rule needs your yes, it's only tested that the right question is shown, and which buttons and keys mean yes.

Nothing that's proved rules out a crash. Indexes and ranges that the compiler can't prove are checked as the page runs.

## The finer rules

Paths are under site/src. The code uses these words in the same way.

| Word | Meaning |
|-|-|
| Cell | The tray is a grid of cells, 768 across and 512 down. |
| Job | A job is five lines that the metal prints. Your invitation is one, and the past has five more. |
| Casting | A casting is one tray of new type. It lasts until you set the type again or reload. |
| Block | Each new letter stands on a block of lead, and blank blocks fill out a short line. |
| Gap | The gap lies between one line's blocks and the next's. It ends where the next line's blocks begin, or once did. |
| Plot | Each old word has a plot, which is the part of its line that it needs to itself. |
| Creep | Melted lead creeps when it moves by itself into an old word. |
| Stretch | A stretch is all the plots of one line that are creeping together. They share their lead. |
| Puddle | The lead that a stretch's letters don't need lies round them in a puddle, too low to print. |
| Quenched, sealed | Lead is quenched when water has frozen it, and anything under wax is sealed. |

### Setting the type

The names, date and seed are in the address, so a link shares them. Whatever is wrong there, such as a year outside 1 to 9999, is replaced from the sample invitation. The browser doesn't keep the tray, and each casting has its own weight of lead.

**Setting the type never discards a tray that you've worked on, unless you agree** (`consent.stet`). Once a tool, the roller or the paper has been used on a casting, the page asks first, and Escape or a second Enter keeps the tray. Reloading doesn't ask.

- Proved: the type can only be set again if the page takes the tray to be untouched, or you answered yes.
- Only tested: that the page notices each tool, the roller and the paper, and that keeping the tray changes nothing.

**The same seed hides the same past** (`rules/past.stet`).

- Proved: the same seed and names give the same words, whatever the date. Another couple gets them too, but for the two lines that have one of their names.
- Proved: the old invitation is for one of the couple and a sailor, whose name isn't a word of either of theirs, in capitals or not. If the seed's sailor has such a name, he's renamed, and two more lines may differ. He's only Walter if all eight names on the list are taken, and that Walter is then free is checked on every call.
- Only tested: that a name's words end at spaces and hyphens, but not at dashes or apostrophes; that he takes the next free name on the list; and that the page sets and writes down those words. A test pins the story of all 9,999 seeds, so that a new version can't change a shared link's story unnoticed.

### The tools

Pick a tool from the rack, and drag it over the tray. With the keyboard, focus the tray, move with the arrows and hold Space.

| Tool | What it does |
|-|-|
| Flame | One pass melts letters, and lingering makes them run. It burns off ink, wax and rice. |
| Water | It quenches hot lead. It also rinses ink and puts out lace. |
| Ink | It seeps through the low places, and its three colors mix. |
| Wax | It seals what's under it against ink, water, lace, rice, paper and the past. |
| Lace | It carries a flame from line to line, and prints if it's inked. |
| Rice | It slides down the tray and piles up, and prints if it's inked. |
| Brush | It takes off ink, wax, lace and rice. |

**On a touch screen you can always reach the tools and the press without touching the type** (`views/stage.css`). A finger on the tray pours, so scroll from beside it, above it or below it. However the page is scrolled, a screen of at least 320 pixels each way has a place that's 44 each way and isn't the tray. This rule is only tested, with emulated touch at 120 sizes. It's no promise about a page that you've pinched to zoom in on the tray.

**Lead is never created or lost,** so an old word can only be made of metal that was already there (`rules/lead.stet`, `rules/shop.stet`, `rules/scales.stet`).

- Proved: whatever is poured, and for however long, the lead in the tray adds up to what was cast. So do the three weights on the scales.
- Only tested: which of the three a piece of lead counts toward.

**Quenched lead freezes as it lies until it's melted again, and sealed lead stays put** (`rules/stillness.stet`, `rules/water.stet`, `rules/tools.stet`, `rules/tray.stet`).

- Proved: lead never moves into or out of a place that's wet, quenched or sealed, and no tool moves lead by itself.
- Proved: warm, melted lead is quenched as soon as water is poured on it, unless it's sealed. If the water seeps there instead, the lead is held still until it's quenched, or until wax seals it.
- Proved: quenched lead stays quenched for as long as it's below its melting point. Wax stays a seal unless it's boiling and dry, and the lead, ink, lace and rice under it don't change. The tip of a grain beside a seal may reach under it.
- The flame, the brush and burning lace can free lead. So it's only proved to stay quenched or sealed while none of those three tools is in use, and more than six cells from any lace.
- Only tested: how far a tool reaches and water seeps, how soon seeping water quenches, and how long a seal lasts in the flame.

### Remembering

Each line remembers by itself. It's *whole* once all of an old line is standing, and the next melting then brings up another job's. A line that you didn't read on a proof comes round again. After the last old job, the metal remembers your invitation.

**A word that you melt, and that no water or wax touches, always creeps once it has cooled,** wherever the flame goes next (`rules/memory.stet`). Melting its plot *stirs* it, but a flame that only grazes it doesn't. One that rests on its edge keeps it waiting, and water or wax can stop it.

- Proved: once such a word is stirred, it's never given up before a creep has ended, and the line isn't called whole meanwhile. It's creeping as soon as the line looks and finds nothing molten there.
- Only tested: that it's stirred, which takes 200 molten cells; that the line looks ten times a second; that the lead cools; and that the creep raises the word.

**A line is only called whole while all of its words stand,** which means that nine tenths of each word's face is high enough to print (`rules/memory.stet`). A creep *falls short* if it ends before its words stand. Once nothing is molten or creeping any more, the remark under the tray names every line that fell short in that cooling, counting from the top. A line is judged by its latest creep. One that water cuts off isn't judged, so the creep before it stands.

- The words are checked each time a line stops creeping. It's proved that the check isn't skipped, but the measuring itself is only tested.
- That a whole line moves on to its next job, and the naming of lines that fell short, are only tested.

**Every old line can be read, whatever the names and the seed.** This rule is only tested, with the test machine's fonts, and with names that are very short, very long, or made of emoji or solid blocks.

- Each line is set smaller until its letters need no more than 95% of the metal in a line of blank blocks. All that's proved is that a line's blocks meet, and are at least as wide as those blanks, 600 cells (`rules/forme.stet`).
- It's no promise about a line whose lead has been run off down the tray, which may need the type to be set again.

### Drips, strays and lips

A creep also clears up the lead that ran while it was molten, and rounds any edge that it would leave cut off along a ruled line. A low, rounded edge of that kind is a *lip*. Lead that's molten, wet, quenched or sealed is neither cleared nor given a lip.

- **Drips** are lead that has cooled in the gap below a line (`rules/drips.stet`). A stretch draws back those below it as it creeps, and they're gone when it stops. Any ink that was on them is left behind. A puddle below keeps its outline, but for a lip on whatever ran past the gap, and a wavy top where it had a straight one. If the line below is creeping too, it gathers whatever has reached its half of the gap, or gone further.
- **Strays** are heaps of cooled lead that would print and are no part of a letter (`rules/strays.stet`). In its last second, a stretch takes just enough of them that they don't. It looks up to 44 cells beyond its own ends, on its own line and the one below, and leaves whatever is within two cells of a letter that has slumped.
- **Ends** are where a stretch meets the rest of its line (`rules/ends.stet`). Its puddle draws back from each along a curve. If melted lead beyond an end would be left with a cut edge, the stretch gives that a lip from its own metal. Blocks that haven't melted keep their straight sides.

Drips and strays stay where no stretch creeps, so a drip that lies across an end is parted. A full stretch also leaves the rest. It stops taking lead back when its puddle, once settled, would stand about two thirds as high as a letter at its deepest, and paper touches whatever is over seven tenths. One that would be fuller than that if it drew back from its ends leaves them straight.

**Clearing drips and strays never changes a letter, or leaves a blot on a proof** (`rules/clearing.stet`). It goes by a record of each line's *own lead*, which is its letters, with any accent or puddle that reaches up into the gap (`rules/own_lead.stet`). The creep itself clears the upper half of the gap, which is only tested. What's proved is about the rest.

- Proved: clearing raises nothing high enough to print, and changes no line but its own and the next. Outside the stretch it only takes lead away, and only what has melted or moved, and is no longer molten. Except in the gap, that's just what would print.
- Proved: outside the stretch, it leaves whatever is on record as a line's own lead. That record starts as all the lead that was cast. Each update covers the letters of the stretch that has crept, except where they're wet, quenched or sealed.
- Only tested: that the record is updated at the right times, so that an old word is safe too; that a slumped letter keeps the lead round it; that the lead which came back makes no blot as it settles; that drips and strays do go, and only near the stretch; and that what's left is rounded, as a puddle's ends are.

### The roller

The roller carries Blend, Indigo, Rose or Gold. A choice counts from the next rolling, and lasts until the page is reloaded. "Roll ink" is the bright button until ink has been rolled or poured on this casting, and then "Press paper" is.

**The roller never moves lead, or changes anything under a seal** (`rules/shop.stet`). All of that is proved, for each ink, wiping or not. So is that it leaves wax, heat, water, rice and embers as they were.

**Once the roller has changed its ink, nothing unsealed has any of the ink that was there before** (`rules/ink.stet`, `rules/shop.stet`). With another choice than was last rolled on this casting, it wipes everything unsealed as it goes, raised or low. Ink under a seal stays, and can show again once the wax has gone. A first rolling, or the same choice again, wipes nothing, and keeps poured colors.

- Proved: a changed roller takes all the ink off whatever is unsealed in the strip that it's passing over, before it lays any. It leaves the low places there clean, and the raised ones with no color that it doesn't carry.
- Only tested: that it remembers which ink was last rolled, that it passes over the whole tray, that no old ink seeps back behind it, that it lays enough ink to print, and that it otherwise wipes nothing.

### Proofs

**A proof is the true mirror of whatever is raised and inked.** Tall lead, lace and rice count as raised (`rules/press.stet`, `rules/shop.stet`, `paint/watercolor.stet`, `engine.stet`).

- Proved: the paper takes a color at exactly those places where the tray, mirrored left to right, is raised, has that color and has no wax over it. Whatever stands near its full height prints with all of its ink. Pulling a proof leaves the tray as it was.
- Proved: in the painted picture, a mark of full strength is dark, and bare paper never is, however far the pale wash round the marks has spread. Dark means that its red, green or blue is under 125.
- Only tested: how weaker marks look, which include much of what the roller leaves; the shades that the colors are painted in; the back of the sheet; and the saved file.

A proof's *caption* has the words that can be read on it (`rules/reading.stet`). Marks that could be either of two jobs' words are read as the one that fits them better.

### The drying line

- **Hanging.** A proof hangs as soon as it's peeled away, newest first, with its wash fully spread. A blank sheet doesn't, and nor does one with exactly the marks and colors of one that's hanging.
- **Keeping.** The browser keeps a drying line for each pair of names and seed, whatever the date, and its tabs share it. A proof that it can't store hangs until the page is left, marked "Not kept", and the page says so for as long as there is one, even on another couple's line. A proof takes about 750 KB, and clearing the browser's data loses them all.
- **Looking.** Choose a hung proof, or the one beside the tray if its copy is hanging. The left arrow is Newer, the right is Older, and Escape closes. A swipe turns too, and a pinch or a double click zooms. Looking isn't using the tray, and writes down no words.
- **Taking down** asks first, and Escape or a second Enter keeps the proof. Once it's down, the next older one shows, or else the next newer, or else the view closes. The same happens if another tab takes it down. Words that were read stay read. If the browser won't erase a proof, it stays, and the view says so.

**A hung proof stays exactly the proof that you pulled, until you agree to take it down** (`rules/drying_line.stet`, `consent.stet`).

- Proved: a drying line is always newest first, and never has the same proof twice. Hanging a proof or taking one down changes no other proof's picture or caption.
- Proved: when the page reads what the browser has stored, every stored proof is hung, and none is changed. One only goes if it had been stored and no longer is.
- Proved: the code that takes a proof down and erases it can only be called after a yes, and each yes names one proof.
- Only tested: that the picture and caption are those of the sheet that you pulled, that the browser stores them and gives them back, that the proof which goes is the one that you were looking at and no other, and what two tabs do at once. Proofs are told apart by the SHA-256 of their marks.
- Only tried by hand: a browser that refuses to erase, and that forty hung proofs don't slow a melting.

### The story

Old words that can be read on a proof are written down below the tray, on a *slip* for each job. A word that leaves no mark is written down with the rest of its line. The browser keeps those words, for each pair of names and seed. Once the story is all read, and a whole line of your invitation has come back on this casting, in either order, the page says that the lead has come round to yours.

**The story only shows or opens a proof on which those words can be read** (`rules/drying_line.stet`). Each proof has a *label*, with the old lines whose every word is in its caption, leaving out any word that makes no mark. A line on a slip opens the oldest hung proof that has it. The oldest that has all five lines of a job takes its slip's place.

- Proved: the story picks the oldest hung proof whose label has those lines, whenever there is one, and the view turns to that very proof.
- Only tested: that the label is right.

## The code

It's all in site/src.

- `rules/` has the sandbox and the story, with no vars, views or browser. Start at `shop.stet`, and go on to `memory.stet` for the steps of a creep.
- `paint/` turns the tray and the proof into pictures, and makes stencils from the device's own fonts.
- `engine.stet` is the part that runs as Wasm, `scene.stet` draws it, and `bench.stet` has the frame loop.
- `drying.stet` has the hung proofs, `keeping.stet` stores them, and `looking.stet` has the one that's open.
- `order.stet`, `holding.stet` and `notebook.stet` have the rest of the state, `consent.stet` asks before a tray or a proof goes, and `views/` has the markup.

Tests lie beside the file that they test, but for `creeping.tests`, `roller.tests` and `names.tests`, which each follow one subject through the whole page. The rules' tests share `rules/samples.tests`, and the page tests share `steps.tests`. Some things look like copies, and are kept apart on purpose from the code that they check. Those are `rules/stillness.stet`, the other spec functions and claims that have their own numbers, and the tests that spell out what the browser stores.

The page uses Stet's look, icons and dialog, and extra/zoomable for an open proof. It leaves out toasts and tooltips, since its remarks, hints and warning have to stay in sight, on a touch screen too. It leaves out shortcuts, since the tray needs held keys and an open proof has just two. The tray isn't zoomable, since a drag there has to pour and not pan. Proofs are files and not `storage.records`, which would read every couple's pictures as the page opens.
