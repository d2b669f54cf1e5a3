# Reviews

## 2027-01-09, of 76c28f2

One small bug was found. Nothing was found wrong with a firing, the woodpile or raking.

### What was tried

All of it was on the built page in Chromium, with a mouse, a keyboard and emulated touch.

- 150 random plans, with firebricks, hourly openings, raking and orders past the pile, against a
  copy of the model in Python. All pieces, four close-ups from each, the logs burned and the warning
  all agreed. That shows that the page keeps its rules, and not that the heat model is right.
- 790 random changes, drags, Undos, Redos, firings and reloads, against a plain list of plans. They
  differed once, which is 7 below. Undo also goes back its full 200 steps.
- Two tabs, leaving the page and coming back, a tab with the page from before raking, full storage,
  and saves that were cut short, out of range or from a later version.
- Double clicks and taps on the buttons that leave a firing, at widths from 320 to 1,920.

### Bug: a double click on Back to the plan replaces a pot, in a narrow window

- **Input:** with a mouse, in a window 480 wide and 900 high, open the first plan and press Light
  the kiln. Double-click the middle of Back to the plan.
- **Right answer:** the plan comes back as it was. The potter chose no shelf, and a wide window or a
  double tap leaves the plan alone.
- **What it did:** the celadon cup in the low chamber, shelf 2, place 2 became a celadon bottle. The
  change was saved without a word. Undo can take it back, if the potter notices. Some place was
  changed at every width tried from 420 to 580, and with 50 to 300 ms between the clicks.

### For the owner to decide

Each of these keeps to a rule or is a gap that README.md names, but could hurt a potter.

1. **Clicking an opening round to where it was erases its later settings.** On the first plan, under
   Stack the shelves, click each firebox flue in the picture three times: half, shut and open again.
   The picture looks as it did, but the flues no longer close at 3 and 4 am. There's no warning, and
   24 pots crack in place of 2. Should a change survive when an earlier hour is set to match it?
2. **A trickle of air counts as a draught.** On the first plan, half open the low chamber's vent and
   shut both of the top chamber's flues. Goro's draught reads 1%, there's no warning, and his hours
   aren't hatched. His hearth is drawn ablaze, yet his 12 logs leave all 17 of his pots at 15 °C. If
   he rakes, each still gets 12 g. Should so little air count as none?
3. **Start over and then closing the tab loses the plan for good,** since Undo goes with the tab.
4. **A bricked-in pot gets no raked ash,** which is the question in README.md. With firebricks on
   all four sides of the first plan's cup in the top chamber, shelf 2, place 2, and Goro raking, it
   has 0 g, where the raking ticket's words give 12. It stays cold and raw either way.
5. **The temple takes a piece with more than 8 g,** since ash is rounded down. By the Python model,
   the tenth piece in the raking ticket's case 6 has 8.6 g. That case's "10 of 10" depends on it.
6. **Commissions that can't be read go back to 0/5 without a word,** though a plan gets a notice.
7. **A drag that changes nothing in the end is still a step.** Drag one order up and back down. Redo
   is lost, and the next Undo changes nothing.

README.md also says that a tab with the page from before raking turns the switches off if it changes
the plan. With both builds open in one browser, that tab said "Your changes couldn't be saved on
this device." and the switches were kept.
