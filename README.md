# What the Lead Remembers

A sandbox of molten type, on a 2D canvas. Your wedding invitation drops into a tray as backwards lead letters, in metal that has printed five other things. Melt a line and let it cool slowly, and it creeps into words that it once held. They add up to one story.

It's written in Stet, whose pages are experimental, and has only been tried in Chromium.

    stet run --watch    # serves it on port 8080, and needs Node 22.15 or later
    stet prove
    stet test           # takes a few minutes, and needs Chromium

## Using it

1. Type two names and a date, and **Set the type**. The seed chooses the past.
2. Pick something from the rack, and drag it over the tray. With the keyboard, focus the tray, move with the arrows and hold Space.
3. **Roll ink**, **Press paper**, and drag the paper away. **Save** keeps the proof as a picture.

| | |
|-|-|
| Flame | One pass melts letters, and lingering makes them run. It burns off ink, wax and rice. |
| Water | Freezes hot lead as it lies, until it's melted again. It also rinses ink and puts out lace. |
| Ink | Seeps through the low places. Its three colors mix. |
| Wax | Seals what's under it against ink, water, paper and the past. |
| Lace | Carries a flame from line to line. It prints if it's inked. |
| Rice | Slides down the tray and piles up. It prints if it's inked. |
| Brush | Takes off ink, wax, lace and rice. |

Each line remembers by itself. Once all of an old line has surfaced, the next melting brings up another. Words that can be read on a proof are written down below the tray, and a line that you missed comes round again. After the last, the metal remembers your invitation.

The names, date and seed are in the address, so a link shares them. The browser keeps the words that you've read, for each pair of names and seed. It doesn't keep the tray: reloading, or setting the type again, casts a new one, with its own weight of lead.

## Its rules

**Lead is never created or lost.** It's proved that whatever is poured, and for however long, the lead in the tray's cells adds up to what was cast (`rules/lead.stet`, `rules/shop.stet`). So an old word can only be made of metal that was already there. It's also proved that the scales' three weights add up to the tray's (`rules/scales.stet`). Which weight a cell counts toward, and how they're shown, is only tested.

**A proof is the true mirror of whatever is raised and inked.** It's proved that the print has a pigment at exactly those places where the tray, mirrored left to right, is raised, has that pigment and has no wax over it, and that pulling a proof leaves the tray as it was (`rules/press.stet`, `rules/shop.stet`). Tall lead, lace and rice count as raised. Painting that print is only tested. The watercolor wash spreads beyond it on purpose, and is tested to be paler.

**The same seed hides the same past.** This is tested, and not proved. The past takes one name from the couple, and nothing from the date. If the seed's sailor has the name of either of the couple, he takes the next name on the list, so that the old invitation shares just one.

**Quenched lead freezes as it lies, and sealed lead stays put.** It's proved that a single move of lead leaves alone every cell that's wet, quenched or sealed (`rules/tray.stet`). That water and wax mark the right cells, and that this holds from one tick to the next, is only tested.

Everything else is only tested, including how each material behaves, which words count as legible, and the controls. One page test plays the whole story.

## The code

It's all in site/src.

- `rules/` has the sandbox and the story, with no vars, views or browser. Start at `shop.stet`.
- `paint/` turns the tray and the proof into pictures, and makes stencils from the device's own fonts.
- `engine.stet` is the part that runs as Wasm, `scene.stet` draws it, and `bench.stet` has the frame loop.
- `order.stet`, `holding.stet` and `notebook.stet` have the rest of the state, and `views/` has the markup.

The page uses Stet's look and icons. It leaves out toasts and tooltips, since its remarks and hints have to stay in sight under the tray, on a touch screen too. It leaves out shortcuts, which hears presses where the tray needs held keys, and extra/zoomable, since a drag on the tray has to pour and not pan.
