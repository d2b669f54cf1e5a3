# Firing the Hill Kiln

Stack pots in a climbing kiln and write the night's stoking orders, then read the flame's path in
the colors they come out. It's a web page that draws on a 2D canvas, written in Stet. Stet's pages
are experimental, and this one has been tried only in Chromium.

    stet run --watch    # serves it at http://127.0.0.1:8080, and needs Node 22.15 or later
    stet test           # needs Chromium too
    stet prove
    stet release        # writes the site to site/dist

## How to use it

The kiln opens already loaded, so you can press **Light the kiln** straight away.

1. **Stack the shelves.** Pick a shape and a glaze, and click or drag on the shelves. Big pots shade
   what's behind them, and firebricks steer the flame. The wisps show where the air will go.
2. **Set the openings.** Pick an hour, and make any flue or roof vent open, half shut or shut. That
   holds until the opening's next change, or else dawn. A chart shows the whole night, with a white
   pin at any change that the hour before matches for now. Fast cooling cracks pots, so narrow or
   shut the flues as the fire dies.
3. **Write the orders.** Give four stokers up to 12 logs an hour each, from a pile of 180. Click or
   tap an hour, or drag across a chart. A finger draws if it sets off sideways, and otherwise
   scrolls. The charts mark the hours in which a hearth has no draught. Kenji, Mio and Goro each
   have a switch, **Rake the embers**, which throws more ash over the pots in that stoker's chamber.
4. **Watch the night,** which takes about 23 seconds, or pause it, scrub through it or skip it.
   Lighting or replaying it scrolls just enough to show the whole picture, and only that once.
5. **At dawn,** click a piece for its surface, its temperature history and why it came out so. The
   kiln can also show peak heat, ash or the flame's path.

Five commissions give you something to aim for, and at dawn each card says how near you came. The
woodcutter's gives the logs burned, if they were more than 60.

The arrow keys move among the shelves and the orders, Enter stacks, Delete takes out, and Ctrl+Z
undoes. Your browser keeps the plan, the last 20 steps of Undo and the commissions that you've met.
The same plan always fires the same way.

## The rules that it keeps

Each chamber is a grid of *spaces*, and those on its shelves are the *places* where pots stand. Each
stoker burns logs at a *hearth*. A *reading* of every space is taken every five minutes, and the
rules go by those readings, in whole degrees and whole grams, rounded down. So 45 minutes is nine
readings, and 8.9 g of ash counts as 8.

The proofs are about what the page works out, and never about how it shows that. The gaps that the
rules share are under [Where the proofs stop](#where-the-proofs-stop).

**Each pot's finish is decided by the heat and ash at its own position over the whole night.** A pot
cracks if it's hurried, too hot or chilled. It's *hurried* if it gains more than its shape allows in
a half hour that begins while it's damp, which it is until it first reaches 600 °C. It's *too hot*
if it ever passes its glaze's limit. It's *chilled* if it loses more than its shape allows in a half
hour that begins at 600 °C or more. Otherwise it's glossy if it had 45 minutes in all at its glaze's
melting point, and raw if it didn't. Bare clay also needs 20 g of ash. Nothing after dawn counts.

| Glaze | Amber | Oribe | Lapis | Shino | Celadon | Bare clay |
|-|-|-|-|-|-|-|
| Melts at (°C) | 1,020 | 1,080 | 1,120 | 1,150 | 1,200 | 1,170 |
| Cracks above (°C) | 1,210 | 1,260 | 1,290 | 1,320 | 1,340 | 1,400 |

| Shape | Cup | Bowl | Bottle | Jar |
|-|-|-|-|-|
| Most that it can gain in half an hour (°C) | 300 | 260 | 220 | 170 |
| Most that it can lose in half an hour (°C) | 400 | 350 | 300 | 250 |

- Proved: every stacked pot comes out once, judged by just that rule from its own place's readings
  and ash. No pot is glossy without passing 1,000 °C, and one that stays below 100 °C comes out
  whole.
- Proved: a pot's reason is true of it. If several are true, it gets the first of hurried, too hot,
  chilled, too cool and short of ash. A pot that dried gently is never called hurried, and one that
  never reached 600 °C is never called chilled.
- Proved: a hurried pot is given the half hour of its fastest warming while damp, and a chilled pot
  that of its fastest cooling. If several tie, it's the earliest. No other pot is given one.
- Proved: a pot's fastest cooling is its greatest loss in a half hour that begins at 600 °C or more,
  or else 0.
- Proved: nothing in the kiln is ever below 15 °C or above 1,565 °C, and no ash is negative.
- Only tested: the figures in the two tables, at the degree on each side of every limit.
- Only tested: that the close-up gives each reason, and marks a hurried half hour in red and a
  chilled one in blue.

**Blocked passages carry no flame.** A passage is blocked by a firebrick at either end, or by an
opening in any hour in which it's shut, whatever it is in other hours.

- Proved: in each hour, no air passes an opening that's shut then, or enters or leaves a firebrick,
  whatever is open beside it. It moves only between neighbors in a chamber, or through an opening.
- Proved: a space's flame and new ash depend only on its own warmth and pot, its own hearth and the
  air that arrives there, whatever burns beyond a blocked passage. Raked ash has its own rule below.
- Proved: the only other heat that passes between spaces is their glow. That never changes the
  total in a chamber, or in a part of one that firebricks close off.
- Proved: a part of the kiln has no flame, heat or ash until an hour when a way into it is open, or
  a log is burned there.
- Only tested: that air does get through the open passages, and that as much leaves a space as
  enters it. A kiln with no draught at all would meet the proofs.
- Only tested: that a part which is walled off from the firebox stays cold even if it's stoked, and
  that the glow doesn't jump a lone firebrick.
- Only tested: that no flame or firelight is drawn in a brick, a shut opening or any part that the
  fire hasn't reached. At dawn, the flame's path shows each hour's routes just where the air reached
  250 °C in that hour.

**Changing an opening from some hour on never alters any heat or ash before that hour.** Each hour's
draught comes from the stacking and that hour's openings, and heat and ash carry over.

- Proved: whatever the plan, making a setting leaves every reading as it was, up to and including
  the one that begins its hour. Each hour's draught is the one that its openings would give if they
  were left so all night.
- Proved: a setting holds from its hour until that opening's next change, or else dawn, and alters
  no other opening or hour.
- Only tested: that the picture, the settings and the draught figures show the hour that's picked
  or being watched, and that ash is drawn on the side that it came from.

**Setting an opening, and then setting it back at the same hour, leaves every hour of the night as
it was.** A change stays even while the hour before happens to match it, and is then *matched*. It
goes only when the potter sets its own hour to what the hour before has, or starts over. In an older
plan or Undo step, the changes are the hours that differ from the one before.

- Proved: setting it back restores every opening's setting in every hour, however many others were
  tried at that hour in between.
- Proved: a setting makes its own hour a change just if it differs from the hour before. It adds or
  removes no other change, and nor does any other edit but Start over.
- Only tested: that the chart marks a matched change and a screen reader is told of it, that it's
  saved and kept by Undo and Redo, and reading older saves.

**A plan whose openings never change gets the same temperatures and ash as before openings had
hours,** if nobody rakes. A plan or an Undo step from then opens with its settings at every hour.

- Only tested: twelve firings that were recorded beforehand come out the same, to the hundredth of a
  degree and the milligram at every reading. Reading the older saves is only tested too.

**Raking adds 1 g of ash to each pot in the stoker's chamber for each log that the stoker burns,**
in the hour that it's burned. Unfilled orders raise none, and nor do logs at a hearth with no
draught. Raked ash counts like any other. It reaches a pot only by an open way from the hearth that
stays inside that chamber. So a bricked-in pot gets none, and one in a dead end gets it all.

- Proved: in each hour, a pot gains exactly that on top of its other ash, if its stoker rakes, that
  hearth has a draught, and such a way leads from there to the pot. Nothing else gains any.
- Proved: places that have only firebricks and the kiln's walls round them get no raked ash, however
  the flues are set.
- Proved: raking never takes ash away, or gives a pot more grams in an hour than the number of logs
  that left the pile then. Finishes and commissions count raked ash.
- Only tested: that a chamber with no firebricks has an open way to every pot, and that raked ash
  shows in the close-up, All pieces, the Ash view and on the piece. Eight raked firings with no pot
  bricked in come out as they were recorded before raked ash kept to its chamber.

**Raking changes no temperature, uses no wood, and changes no ash in any other chamber.** A plan in
which nobody rakes fires exactly as it did before there was raking. Nobody rakes in the first plan,
or in a plan or an Undo step that an earlier page saved.

- Proved: two plans that differ only in their switches use the same logs, and have the same heat and
  flame everywhere at every reading. They have the same ash too, outside the chambers whose switches
  differ.
- Proved: a switch changes nothing else in the plan. Clear the orders and Start over turn every
  switch off, and no other change turns one on or off.
- Only tested: that the twelve firings above, and eight more whose openings change, come out as they
  were recorded before anyone could rake. Saving the switches and reading older saves are only
  tested too.

**Logs burned and logs left always equal the woodpile, and orders beyond it go unfilled.** The
stokers take their logs at the start of each hour, from the firebox up.

- Proved: burned and left always add up to 180, and neither is below zero. Each order gets all that
  it asks for, or else all that the earlier ones have left. Once a stoker comes back short, nobody
  further up the hill or later in the night gets a log.
- Proved: each hour takes from the pile just what the stokers get, and each hearth is fed just what
  its own stoker got, so an unfilled order never reaches a fire. At any time of night, the pile and
  each stoker's logs are those of that hour.
- Proved: if the orders ask for too much, the pile runs out in the hour that takes its last log.
- Proved: a log counts as wasted just if a stoker gets it in an hour when that hearth has no
  draught. The hour that's worked out for the warning is the first with a wasted log.
- Only tested: that wasted logs heat nothing, the total and the names in the warning, and the marks
  on the order charts.

**A commission is met just if one firing has the pieces that were asked for,** and for the
woodcutter, burned 60 logs or fewer.

- Proved: that rule, for all five. The woodcutter objects just if more than 60 logs were burned, and
  has their true number.
- Only tested: the count on each card, that a commission stays met, and that each one can be met.

**A change to the plan alters only what it names.** That's proved.

**Scrolling, changing task and leaving a firing never change the plan.** A place on the shelves
answers only under Stack the shelves, while the openings in the picture answer under every task. If
the first half of a double click puts something else under the pointer, the second changes nothing.

- Proved: under another task, no single place is ever stacked or emptied. Start over, Undo and Redo
  still change the shelves. That they do answer under Stack the shelves is only tested.
- Only tested: that swipes from every kind of control scroll, and leave the plan, Undo and Redo
  alone, with an emulated finger. Double clicks on the tasks and on the buttons that leave a firing
  are only tested too.

**A chamber's thermometer is the average of its places, leaving out the firebricks.** It's proved to
read between the coolest and the hottest of them. That it's their average is only tested.

**Undo gives back exactly the plan that came before,** whether or not the page was reloaded in
between.

- Only tested: by sessions that mix every kind of change with Undo, Redo and reloads, and with other
  tabs, damaged steps and full storage.

### Where the proofs stop

- They don't rule out a panic, in which a click or a firing stops with an error. Any index or sum
  that isn't proved safe is checked at run time, and a saved plan is checked as it's read. Tests
  fire generated kilns and click at random to look for a panic.
- They take as given how the kiln's spaces are numbered and which of them each opening joins. Tests
  try all of those.
- They don't say how much air gets anywhere, or even whether a hearth has a draught. That's only
  tested. Any air at all counts as a draught, even if it's too little to warm a pot.
- They don't say how much heat and ash a log gives, or how much heat a space takes from its flame
  and loses to the night. So it's only tested that each chamber is heated by the one below, and that
  a crowded shelf leaves a cold pocket. Some firings' figures are recorded from the model. They show
  when it changes, and not that it's right.
- The proof that a place changes only under Stack the shelves rests on Stet's experimental model of
  a page. All else that the page shows and does is only tested, by page tests that read back its
  figures and its canvases' pixels. Those cover the hearths, the stokers, the flames, each pot's
  glow, the bricks, the woodpile, and a fired piece's color, ash, shine and cracks.

## What was decided here

- The kiln is a game's model. Its temperatures are plausible, but don't fire real pots by it.
- The draught depends on the stacking and the openings, and stays the same for a whole hour.
- One shut wall stops the draught of the whole kiln, unless a roof vent below it is open. At a
  hearth with no draught the logs are still spent, and heat nothing. The page warns of that first,
  but lets you light it.
- A half hour counts for chilling only if it's over by dawn, so the last one begins at 5:30 am.
- The picked hour is kept while the potter is at another task, and a reload goes back to 6 pm. The
  sky shows it too. Under another task, a click on an opening sets it from 6 pm.
- Choosing the setting that a matched change already has removes that change, and is a step of Undo.
  So does trying another setting at its own hour and then going back.
- At dawn the openings are drawn as they were at 5 am. Flame's path draws each at its widest of the
  night, so that no route crosses a shut one.
- The wisps, the flames and their path are a sample of the air's routes, so the thinnest streams
  between shelves may not show. Every opening that passes air has at least one.
- If the wind at a place changed in the night, each hour counts by the ash that it left there.
- Air can go up through one flue and back down through the other, on its way to a vent. It feeds the
  hearth that it passes, and counts once in a chamber's draught.
- Firebrick passes no heat at all, so a pot that's bricked in stays cold.
- A flame gets no hotter than about 1,550 °C, and more wood then makes only more ash.
- Raked ash lands only on pots, so the Ash view's empty places look as they did. It's drawn on the
  side that met that hour's air, or on the left if no air came.
- Clay that has dried doesn't crack from quick reheating.
- Bare clay that's hot but raw stays dark, since its color records the heat.
- A reload loses the night, the last firing's peaks and Redo.
- If the saved plan can't be read, the first plan stands in, and the page says so until the potter
  changes the plan or lights the kiln. Either one saves the plan, and the browser then keeps the old
  text under `plan.unread`. A click that changes nothing doesn't count.
- A tab that still has the page from before openings had hours can't read a newer save, and says so.
- A tab that still has the page from before raking, or before matched changes, reads a newer save
  without the parts that it doesn't know. It can't save over that plan, and says so.
- On a piece's chart, a grid line stops short of any label that it would cross.
- Changing an order or a switch never moves a chart, at any width from 320 up. So the warning, the
  tally and each stoker's total keep room for their longest words, which leaves a gap when there's
  no warning.
- A finger on an order chart has set off once it has gone 10 pixels. If that was more sideways than
  up or down, it draws until it's lifted, wherever it goes next.
- Under the other tasks, the arrow keys and a screen reader can still go over the shelves.
- Undo has 200 steps, and a drag is one. The last 20 outlast a reload. Each tab has its own, which
  go when it's closed or when another tab changes the plan. If they can't be kept or read, the plan
  opens with nothing to undo.

## The code

- site/src/rules has the kiln, the dampers, the draught, the heat, the raking, the finishes and the
  wood, with their claims.
- site/src/art draws on the canvas, and site/src/views has the controls.
- workshop.stet, firing.stet and order_book.stet, in site/src, hold the page's state, and
  kept_steps.stet carries Undo across a reload.

The page uses Stet's look, icons, tabs, toasts, tooltips, shortcuts, undo and data table. It leaves
out these parts:

- extra/data_table for the chart of the openings, since its columns are at least 48 pixels wide, and
  twelve hours have to fit a phone.
- extra/sortable, since pots are put in fixed places and not in an order.
- extra/zoomable, since dragging the picture stacks pots. A phone scrolls along the kiln instead.
- widgets/dialog, since a change to the plan can be undone, and so needs no "Are you sure?".
