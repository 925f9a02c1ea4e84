# Reviews

## 2027-01-08, at 2c7f1b1

I drove the built page in headless Chromium, with a mouse, keys and emulated touch, and moved its
clock by offsetting `Date.now`. "The woodland" is a fresh one with seed 1, on East with no shade.

These went as they should:

- 2,500 random actions, checked against a separate model of Undo: 634 undone, 111 refused, and no
  difference. Also drags that leave the picture, Ctrl+Z in mid-drag or under a dialog, Caps Lock and
  other keyboard layouts, and Undo across sealing, lifting, replanting and two tabs.
- Ten jars with the most animals, for a year each. Water and carbon added up, and no year took much
  over a second. A woodland with a full logbook lived 20 years, and was read back.
- Full storage, a save cut short, and saves with wrong totals, ids or births.

### Bugs, worst first

1. **A clock that's put back and then right again can count the same hours twice.**
   - Input: seal the woodland, choose Real time, and come back after 200 days. Put the clock back
     200 days, and wait a few seconds. Lift the lid and put it on again. Put the clock right.
   - Right answer: 0 days sealed, and nothing lost, since only seconds have passed. README.md says
     that such a clock "counts no hour twice", and without the lifting it doesn't.
   - What it did: "Welcome back. The jar lived 200 days while you were away. The last snail died of
     stale air." The new run shows 200 days sealed, and the jar is 400 days old.
2. **With the lid on, the page doesn't fit a touch screen that's 320 wide.**
   - Input: a 320x568 phone with touch. Remove a snail, put the lid on, wait two seconds, and press
     Undo. It fits with a mouse, and with touch at 344 and 360 wide.
   - Right answer: every control is whole, and notices stay clear of Undo, which the ticket wants
     "easy to reach on a phone". The project's own tests ask both of this size.
   - What it did: the page is 334 wide. "Time lapse" sticks out of its row and is cut off by the
     screen's edge, and the notice covers the top 21 pixels of Undo's 56.
3. **Pinching to zoom the picture turns the jar.**
   - Input: a 375x667 phone, with the woodland sealed. Put two fingers on the jar, side by side, and
     spread them evenly.
   - Right answer: the page zooms and the jar stays put, since nobody dragged it.
   - What it did: the page zooms, the jar turns one pane, and the button says "Undo: turn". That
     happened at all three speeds that I tried.

### For the owner to decide

I saw each of these. README.md already names or allows the first six.

- **With two windows open, a change can be lost without a word.** While one ran a time lapse, 3 of
  110 changes of shade in the other were lost. With both on Watch, none of 80 were. Undo then
  refuses the lost step as "changed in another tab", which blocks the steps before it.
- **A killed browser loses its latest play.** I added a fern, sealed the jar and ran it for 30 days
  in 15 seconds. After the kill it was open again, as it had been before the fern.
- **A tab left open from before the logbook wipes it.** One change of shade there dropped all eight
  finished runs. The old text stays in storage as `terrarium.replaced`, but the page can't restore
  it. A tab from before Undo cost the other tab its steps.
- **A clock that stays wrong loses or invents time.** Put back 30 days for good, it made a 40-day
  absence count as 10. Put back 30 days and then forward 10, it made the jar live 10 days at once.
- **An old yes can open a different jar.** I left "the count of 50 sealed days" up in one tab, and
  ran a new jar to 30 days in another. "Lift it" ended that run.
- **An edited record is believed,** such as 9,999 days on a jar that's 30 days old.
- **Holding an arrow key uses up Undo.** Each repeat is a step. After removing a snail, one hold of
  twelve panes left the snail out of reach, and Undo couldn't turn the jar all the way back.
- **A loss in a hidden tab is announced to nobody.** Its notice came and went before the tab was
  shown again. The verdict still names the missing kind.

README.md's account of what's proved went too far in places, and the next commit corrects it. In a
scratch copy, all 194 claims were still proved with four slips planted: lifting the lid wiped the
earlier runs, the Lift the lid and pace buttons each replaced the whole save, and the Undo button
aged the jar a day. The committed code does none of those.
