# Reviews

## 2027-01-09, of 76c28f2

One small bug was found. Nothing was found wrong with a firing, the woodpile or raking.

### What was tried

All of it was on the built page in Chromium, with a mouse, a keyboard and emulated touch.

- 150 random plans, with firebricks, hourly openings, raking and orders past the pile, against a
  copy of the model in Python. All pieces, four close-ups from each, the logs burned and the warning
  all agreed. That shows that the page keeps its rules, and not that the heat model is right.
- 790 random changes, drags, Undos, Redos, firings and reloads, against a plain list of plans. They
  differed once, which is 7 below. Undo also goes back its full 200 steps.
- Two tabs, leaving the page and coming back, a tab with the page from before raking, full storage,
  and saves that were cut short, out of range or from a later version.
- Double clicks and taps on the buttons that leave a firing, at widths from 320 to 1,920.

### Bug: a double click on Back to the plan replaces a pot, in a narrow window

- **Input:** with a mouse, in a window 480 wide and 900 high, open the first plan and press Light
  the kiln. Double-click the middle of Back to the plan.
- **Right answer:** the plan comes back as it was. The potter chose no shelf, and a wide window or a
  double tap leaves the plan alone.
- **What it did:** the celadon cup in the low chamber, shelf 2, place 2 became a celadon bottle. The
  change was saved without a word. Undo can take it back, if the potter notices. Some place was
  changed at every width tried from 420 to 580, and with 50 to 300 ms between the clicks.

### For the owner to decide

Each of these keeps to a rule or is a gap that README.md names, but could hurt a potter.

1. **Clicking an opening round to where it was erases its later settings.** On the first plan, under
   Stack the shelves, click each firebox flue in the picture three times: half, shut and open again.
   The picture looks as it did, but the flues no longer close at 3 and 4 am. There's no warning, and
   24 pots crack in place of 2. Should a change survive when an earlier hour is set to match it?
2. **A trickle of air counts as a draught.** On the first plan, half open the low chamber's vent and
   shut both of the top chamber's flues. Goro's draught reads 1%, there's no warning, and his hours
   aren't hatched. His hearth is drawn ablaze, yet his 12 logs leave all 17 of his pots at 15 °C. If
   he rakes, each still gets 12 g. Should so little air count as none?
3. **Start over and then closing the tab loses the plan for good,** since Undo goes with the tab.
4. **A bricked-in pot gets no raked ash,** which is the question in README.md. With firebricks on
   all four sides of the first plan's cup in the top chamber, shelf 2, place 2, and Goro raking, it
   has 0 g, where the raking ticket's words give 12. It stays cold and raw either way.
5. **The temple takes a piece with more than 8 g,** since ash is rounded down. By the Python model,
   the tenth piece in the raking ticket's case 6 has 8.6 g. That case's "10 of 10" depends on it.
6. **Commissions that can't be read go back to 0/5 without a word,** though a plan gets a notice.
7. **A drag that changes nothing in the end is still a step.** Drag one order up and back down. Redo
   is lost, and the next Undo changes nothing.

README.md also says that a tab with the page from before raking turns the switches off if it changes
the plan. With both builds open in one browser, that tab said "Your changes couldn't be saved on
this device." and the switches were kept.

## 2027-01-09, a second review, of 2d9a0d2

Four small bugs were found, all in how the page is shown. None loses work or gives a wrong figure.
The code is the same as in the review above, so its bug and its questions still stand.

### What was tried

This looked where the first review didn't, on the built page in Chromium. Touch, phones and high
contrast were emulated.

- Scrolling and swiping on phones, large fonts, high contrast, blocked storage and a graphics reset.
- All pieces, sorted both ways by each column, and reached row by row with Tab.
- Ctrl+Z after a reload, a firing and a click on the sky, with Caps Lock, and on a Russian keyboard.
- Double clicks on the tasks and on Light the kiln, quick drags, and clicks just as dawn comes.
- 40 pairs of random kilns, some all firebrick, whose openings differ from some hour on. Each was
  scrubbed to five times. No flame was drawn in a brick, the pile added up, and each pair's
  thermometers agreed up to that hour. One of each pair went through all four views without a panic.
- Twelve different hours of openings, with 200 steps of Undo. On a processor slowed six times,
  lighting took half a second, and the night 30 seconds. Thirty more firings kept only 0.5 MB.

### Bugs, worst first

**1. On a phone, lighting the kiln can put it off the screen for the whole night.**

- **Input:** at 390 by 800, scroll down 300 to 350 pixels, which brings the shapes and glazes into
  view. The kiln's shelves still show. Tap Light the kiln, which is in the middle of the screen.
- **Right answer:** the burning kiln is in view, since the next step is to watch the night.
- **What it did:** none of the picture showed until dawn, unless the potter scrolled back up. There
  were just the clock, its buttons and the thermometers. It's the same from Write the orders, and at
  412 by 780 and 320 by 568. Scrolled by 100 pixels, or by 450, all of the kiln showed.

**2. In high contrast, the chart of the openings is blank.**

- **Input:** turn on forced colors, as a Windows contrast theme does, and pick Set the openings.
- **Right answer:** the chart shows the whole night, as README.md says.
- **What it did:** all eleven rows were empty, and so was the key, so nothing showed that the
  firebox shuts at 4 am. The order charts kept their numbers, but lost their logs and their
  hatching, though the hint still says "Hatched hours have no draught."

**3. With a large font, an order moves the charts.**

- **Input:** set the browser's font size to 24, in a window 320 wide. With 9 logs ordered, order a
  tenth. Or at 335 wide, order the 100th.
- **Right answer:** README.md says that an order never moves a chart, at any width from 320 up.
- **What it did:** the charts moved down 36 pixels, which is over four logs. They stayed put at 360
  wide, and with a font size of 20.

**4. After the browser's graphics are reset, the pictures stay blank.**

- **Input:** fire the first plan. At dawn, restart the graphics process, as a driver's fault would.
  This was done with DevTools' `Browser.crashGpuProcess`.
- **Right answer:** the pictures are drawn again, since the browser gives the canvases back.
- **What it did:** the kiln, the piece and its chart stayed blank. Picking another piece brought
  back the close-up, and picking another view brought back the kiln.

### For the owner to decide

1. **A swipe to scroll can rewrite an order.** On a phone, the charts take nearly half of the
   height of the orders. On the first plan, swipe up from Kenji's 8 pm. The page stays put, he gets
   12 logs, and 20 pots crack in place of 2, with no warning. Should an upright swipe scroll?
2. **The shelves can be changed while the tool is out of sight.** On a phone, under Set the
   openings, a flue is 20 pixels wide. A tap 4 pixels left of the low chamber's low flue turns the
   oribe bowl there into a celadon bottle. Should the shelves answer only under Stack the shelves?
3. **The hint about draught misleads on the first plan.** It says "A gentler draught makes the same
   wood burn hotter". Half shut both firebox flues from 6 pm, and every pot in the low chamber peaks
   63 to 92 °C cooler, even those beside the fire. That gives 23 glossy in place of 48. Should the
   hint say that this holds only for a small fire?
4. **A click on Skip to dawn that comes just too late dismisses the results.** At 1,280 wide, Plan
   the next firing takes its place when dawn comes by itself. A click 0.15 seconds after that goes
   back to the plan, and the kiln has to be lit again to see them.
5. **A quick drag along the shelves leaves gaps,** though one along an order chart doesn't. Crossing
   two chambers in nine moves, which is about 0.15 seconds, filled 8 of the 10 places.
6. **All pieces forgets its order.** Sort it, open a piece and come back, and it's unsorted.

Three more are gaps that README.md names.

7. **Raked ash reaches a pot that's bricked off from its own chamber,** if it stands by a flue. On
   the first plan, put firebricks above, below and to the left of the bowl in the middle chamber,
   shelf 2, place 5, and have Mio rake. It stays at 15 °C, and gets all 25 g.
8. **In a weak draught, Flame's path leaves out whole shelves.** On the first plan, shut the low
   chamber's flues and half open its vent. No route crosses its bottom shelf, where a bowl reaches
   525 °C. The first plan as it comes has a route through every pot.
9. **Any change in a second tab makes Start over final.** Press Start over, then stack a pot in
   another tab and undo it there. Neither tab can bring the discarded plan back.
