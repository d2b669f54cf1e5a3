# Firing the Hill Kiln

This web page is a game for pottery lovers. You stack pots in a climbing kiln, which is a row of
chambers up a slope, each heated by the one below. You set its openings and write the night's
stoking orders, and at dawn you read the flame's path in the colors that the pots come out.

## Fire your first kiln

The page is written in Stet, and needs Node 22.15 or later. Run this in the project's folder, and
open http://127.0.0.1:8080.

    stet run --watch

The kiln opens loaded with the first plan. If you've been here before, press **Start over**.

1. Press **Light the kiln**, and watch the night or press **Skip to dawn**. You get 48 glossy
   pieces, 5 raw and 2 cracked.
2. Click the blue jar in the middle of the low chamber's bottom shelf. The close-up says why this
   lapis jar cracked: "It was hurried from 9:00 pm to 9:30 pm, while still damp."
3. Press **Plan the next firing**, and then **Write the orders**. Hana has 9 logs at 9 pm, which is
   the fourth column of her chart. Click a little below the top of that stack, so that she has 8.
4. Light the kiln again. The jar comes out glossy, and you get 49 glossy, 5 raw and 1 cracked.

Now make a plan of your own. Five commissions give you something to aim for.

- **Stack the shelves.** Pick a shape and a glaze, and click or drag on the shelves. Big pots shade
  what's behind them, and firebricks steer the flame. The wisps show where the air will go.
- **Set the openings.** Pick an hour, and make any flue or roof vent open, half shut or shut. Fast
  cooling cracks pots, so narrow or shut the flues as the fire dies.
- **Write the orders.** Give four stokers up to 12 logs an hour each, from a pile of 180. Kenji, Mio
  and Goro can also **Rake the embers**, which throws more ash over their own chambers' pots.

The night takes about 23 seconds, and you can pause it or scrub through it. At dawn, each piece
shows its surface and its temperature history, and the kiln can show peak heat, ash or the flame's
path. The same plan always fires the same way.

## The rules

Each chamber is a grid of *spaces*, and those on its shelves are the *places* where pots stand. Each
stoker burns logs at a *hearth*. The rules go by a *reading* of every space, which is taken every
five minutes in whole degrees and grams, rounded down. So 45 minutes is nine readings.

A rule is proved only where this says so, and then it holds for every plan. All that the page shows
is only tested, and [Where the proofs stop](#where-the-proofs-stop) has the other gaps.

### Finishes

**Each pot's finish is decided by the heat and ash at its own position over the whole night.**
Nothing after dawn counts, so the last half hour begins at 5:30 am. A pot cracks in three ways.

- It's *hurried* if it gains more than its shape allows in a half hour that begins while it's damp.
  It's damp until it first reaches 600 °C, and never again.
- It's *too hot* if it ever passes its glaze's limit.
- It's *chilled* if it loses more than its shape allows in a half hour that begins at 600 °C or
  more. Its greatest such loss, or else 0, is its *fastest cooling*.

A whole pot is glossy if it had 45 minutes in all at its glaze's melting point, and bare clay also
needs 20 g of ash. Otherwise it's raw, because it was *too cool* or *short of ash*.

| Glaze | Amber | Oribe | Lapis | Shino | Celadon | Bare clay |
|-|-|-|-|-|-|-|
| Melts at (°C) | 1,020 | 1,080 | 1,120 | 1,150 | 1,200 | 1,170 |
| Cracks above (°C) | 1,210 | 1,260 | 1,290 | 1,320 | 1,340 | 1,400 |

| Shape | Cup | Bowl | Bottle | Jar |
|-|-|-|-|-|
| Most that it can gain in half an hour (°C) | 300 | 260 | 220 | 170 |
| Most that it can lose in half an hour (°C) | 400 | 350 | 300 | 250 |

The tables' figures are only tested, on each side of every limit. These are proved:

- Every stacked pot comes out once, judged by just those rules, with the first of the five reasons
  that's true of it. Its fastest cooling is just as described.
- No pot is glossy without passing 1,000 °C, and one that stays below 100 °C comes out whole.
- A hurried pot is given the half hour of its fastest warming while damp, and a chilled pot that of
  its fastest cooling. If several tie, it's the earliest. No other pot is given one.

### Air and heat

**Blocked passages carry no flame.** A passage is blocked by a firebrick at either end, or by an
opening in any hour in which it's shut. Firebrick passes no heat, so a bricked-in pot stays cold.

One shut wall stops the whole kiln's draught, unless a roof vent below it is open. Air can go up one
flue and back down the other on its way to a vent. It then feeds the hearth that it passes, and
counts once in a chamber's draught. Once a flame is at about 1,550 °C, more wood makes only ash.

These are proved:

- A draught lasts a whole hour, and comes from just the stacking and that hour's openings. Heat and
  ash carry over to the next.
- No air takes a blocked passage, whatever is open beside it. Air moves only between neighbors in a
  chamber, or through an opening.
- Apart from raking, a space's flame and new ash depend only on its own warmth, pot and hearth, and
  on the air that arrives there.
- The only other heat that passes between spaces is their glow. That never changes the total in a
  chamber, or in a part of one that's bricked off.
- A part of the kiln has no flame, heat or ash until a way into it is open, or a log is burned
  there.
- Nothing is ever below 15 °C or above 1,565 °C, and no ash is negative.
- A chamber's thermometer reads between its coolest and hottest places, leaving out the firebricks.

These are only tested:

- Air does get through the open passages, and as much leaves a space as enters it.
- A part that's walled off from the firebox stays cold even if it's stoked, and the glow doesn't
  jump a lone firebrick.
- A chamber's thermometer reads the average of its places that aren't firebricks.

### Openings

**A setting holds from its hour until that opening's next change, or else dawn.** A change stays
even while the hour before happens to match it. It's then *matched*, and the chart marks it with a
white pin and tells a screen reader. That mark is only tested, and these are proved:

- A setting holds for just those hours, and alters no other opening.
- It never alters any heat or ash before its hour, or in the reading that begins that hour.
- Setting it back at the same hour restores every hour of the night, whatever was tried there in
  between.
- A setting makes its own hour a change just if it differs from the hour before. So choosing what a
  matched change already has removes it, even after trying another setting there. No other edit
  adds or removes a change, apart from Start over.

### Wood

**Logs burned and logs left always equal the woodpile, and orders beyond it go unfilled.** The
stokers take their logs as each hour begins, from the firebox up. Logs at a hearth with no draught
are *wasted*, since they're spent and heat nothing. The order charts mark those hours, and the page
warns of wasted logs but lets you light the kiln. These are proved:

- At any time of night, burned and left add up to 180, and neither is below zero.
- Each order gets all that it asks for, or else all that the earlier ones have left. Once a stoker
  comes back short, nobody further up the hill or later in the night gets a log.
- Each hour takes from the pile just what the stokers get, and each hearth is fed just what its own
  stoker got. At any time of night, the pile and each stoker's logs are those of that hour.
- If the orders ask for too much, the pile runs out in the hour that takes its last log.
- A log counts as wasted just if a stoker gets it while that hearth has no draught, and the hour
  that's worked out for the warning is the first with such a log.

It's only tested that wasted logs heat nothing, and that the warning has the right total and names.

### Raking

**Raking adds 1 g of ash to each pot in the stoker's chamber for each log that the stoker burns.**
Nobody rakes in the first plan. These are proved:

- A pot gains just that much in the hour that the logs burn, if the hearth has a draught and an open
  way leads from it to the pot without leaving the chamber. So a pot in a dead end gets it all.
  Unfilled orders raise none, and nothing but a pot gains any.
- Places with only firebricks and walls round them get none, however the flues are set.
- Raking changes no temperature, uses no wood, and changes no ash in any other chamber. It never
  takes ash away, or gives a pot more grams in an hour than the number of logs that left the pile.
- Finishes and commissions count raked ash like any other.

It's only tested that a chamber with no firebricks has an open way to every pot.

### Commissions

**A commission is met just if one firing has the pieces that were asked for,** and for the
woodcutter, burned 60 logs or fewer. That's proved, and so is the number of logs that the
woodcutter objects to, just when there were more. It's only tested that each card says how near you
came, that a commission stays met, and that each one can be met.

### The picture

Tests read back the page's figures and its canvases' pixels. They cover the hearths, the stokers,
the flames, each pot's glow, the bricks, the woodpile, and a piece's color, ash, shine and cracks.

- The picture, its sky, the settings and the draught figures show the hour that's picked or being
  watched. The other tasks show 6 pm and set an opening from then, but the picked hour is kept.
- No flame or firelight is drawn in a brick, a shut opening or a part that the fire hasn't reached.
- The wisps, the flames and their path are a sample of the air's routes, with at least one through
  every opening that passes air.
- At dawn the openings are drawn as they were at 5 am. Flame's path draws each at its widest of the
  night, and shows each hour's routes just where the air reached 250 °C in that hour.
- Ash is drawn on the side that met the air, or on the left if no air came. If the wind changed,
  each hour counts by the ash that it left. Raked ash shows wherever other ash does.
- Bare clay that's hot but raw stays dark, since its color records the heat.
- A close-up gives the pot's reason. Its chart marks a hurried half hour in red and a chilled one in
  blue, and its grid lines stop short of any label that they would cross.
- Lighting or replaying the night scrolls just enough to show the whole picture, and only that once.
- Changing an order or a switch never moves a chart, at any width from 320 up. So the warning, the
  tally and each stoker's total keep room for their longest words, even if that leaves a gap.

### Mouse, finger and keyboard

**Scrolling, changing task and leaving a firing never change the plan.** These are proved:

- A change to the plan alters only what it names. Clear the orders and Start over also turn every
  raking switch off.
- No single place is stacked or emptied except under Stack the shelves, though Start over, Undo and
  Redo change the shelves under any task. This rests on Stet's experimental model of a page.

These are only tested, and touch only with an emulated finger:

- The shelves do answer under Stack the shelves, and the openings in the picture under every task.
- If the first half of a double click puts something else under the pointer, the second changes
  nothing.
- A click or a tap on an order chart sets that hour, and a drag sets each hour that it crosses. A
  finger has set off once it has gone 10 pixels. If that was more sideways than up or down, it draws
  until it's lifted, wherever it goes next.
- A swipe up or down from any control scrolls, and leaves the plan, Undo and Redo alone.
- The arrow keys move among the shelves and the orders, Enter stacks, Delete takes out, and Ctrl+Z
  undoes. The arrow keys and a screen reader can go over the shelves under every task.

### Undo and saving

**Undo gives back exactly the plan that came before,** whether or not the page was reloaded in
between. Nothing here is proved. Tests mix every kind of change with Undo, Redo and reloads, and try
other tabs, damaged saves and full storage.

- Your browser keeps the whole plan, with its switches and matched changes, and the commissions that
  you've met. A reload loses the night, the last firing's peaks, the picked hour and Redo.
- Undo has 200 steps, and the last 20 outlast a reload. A drag is one step, and so is removing a
  matched change.
- Each tab has its own steps, which go when it's closed or when another tab changes the plan. If
  they can't be kept or read, the plan opens with nothing to undo.
- If the saved plan can't be read, the first plan stands in, and the page says so until you really
  change the plan or light the kiln. Either one saves it, and the old text is kept as `plan.unread`.
- Every older plan and Undo step opens. One from before openings had hours has its settings all
  night, and in one from before raking, nobody rakes. In one from before matched changes, the
  changes are the hours that differ from the one before.
- A tab that still has the page from before openings had hours can't read a newer save, and says so.
  One from before raking or matched changes reads the parts that it knows, and says that it can't
  save over them.

## Where the proofs stop

- They don't rule out a panic, in which a click or a firing stops with an error. Any index or sum
  that isn't proved safe is checked at run time, and a saved plan is checked as it's read. Tests
  fire generated kilns and click at random to look for a panic.
- They take as given how the spaces are numbered and which of them each opening joins. Tests try all
  of those.
- They don't say how much air gets anywhere, or even whether a hearth has a draught. That's only
  tested, and a kiln with no draught at all would meet the proofs.
- They don't say how much heat and ash a log gives, or how much heat a space takes and loses. So
  it's only tested that each chamber is heated by the one below, and that a crowded shelf leaves a
  cold pocket. Recorded firings show when the model changes, and not that it's right.

## Known limits

- The temperatures are a game's. They're plausible, but don't fire real pots by them.
- Stet's pages are experimental, and this one has been tried only in Chromium.
- In high contrast the charts of the openings and the orders are blank, apart from their words and
  numbers. After a graphics reset, the pictures are blank until they're next drawn.
- A very large font can move the charts in a very narrow window.
- The hint that a gentler draught burns hotter doesn't hold for every fire. Half shut firebox flues
  from 6 pm give the first plan 23 glossy pots, in place of 48.
- The shelves' hint says to drag, but a finger's drag there scrolls. A mouse's quick drag there can
  leave gaps.
- Any air at all counts as a draught, so a hearth can be drawn ablaze, raise raked ash and get no
  warning while it warms no pot.
- In a weak draught, Flame's path can leave out whole shelves that the fire reached.
- Since ash is rounded down, the temple's limit of 8 g lets in a piece with 8.9.
- Start over is final once you close the tab, or change the plan in another one.
- A drag that ends as it began is still a step of Undo, and loses Redo.
- Commissions that can't be read go back to 0/5 without a word.
- A click on Skip to dawn that comes just too late can land on Plan the next firing.
- All pieces forgets its order once you open a piece.

## The code

Run `stet prove` for the proofs, and `stet test` for the tests, which need Chromium too.
`stet release` writes the site to site/dist. The source is in site/src.

- rules/ has the kiln, with its claims. Begin at `Night.fire` in night.stet. The recorded firings
  are in recorded.tests.
- art/ draws on the canvas, and views/ has the controls.
- workshop.stet holds the saved plan and Undo, which kept_steps.stet carries across a reload.
  stand_in.stet deals with a save that can't be read.
- presses.stet decides when a press or a drag counts, and bench.stet holds the task, hour and tool
  in hand.
- firing.stet holds the night that's being watched, and order_book.stet the commissions.

The page uses Stet's look, icons, tabs, toasts, tooltips, shortcuts, undo and data table. It leaves
out four parts that might seem to fit.

- extra/data_table doesn't draw the chart of the openings, since its columns are at least 48 pixels
  wide, and twelve hours have to fit a phone.
- extra/sortable isn't needed, since pots are put in fixed places and not in an order.
- extra/zoomable isn't used, since dragging the picture stacks pots. A phone scrolls along the kiln.
- widgets/dialog isn't needed, since a change can be undone, and so needs no "Are you sure?".
