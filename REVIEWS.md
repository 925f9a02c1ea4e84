# Reviews

## 2027-01-08, at 2c7f1b1

I drove the built page in headless Chromium, with a mouse, keys and emulated touch, and moved its
clock by offsetting `Date.now`. "The woodland" is a fresh one with seed 1, on East with no shade.

These went as they should:

- 2,500 random actions, checked against a separate model of Undo: 634 undone, 111 refused, and no
  difference. Also drags that leave the picture, Ctrl+Z in mid-drag or under a dialog, Caps Lock and
  other keyboard layouts, and Undo across sealing, lifting, replanting and two tabs.
- Ten jars with the most animals, for a year each. Water and carbon added up, and no year took much
  over a second. A woodland with a full logbook lived 20 years, and was read back.
- Full storage, a save cut short, and saves with wrong totals, ids or births.

### Bugs, worst first

1. **A clock that's put back and then right again can count the same hours twice.**
   - Input: seal the woodland, choose Real time, and come back after 200 days. Put the clock back
     200 days, and wait a few seconds. Lift the lid and put it on again. Put the clock right.
   - Right answer: 0 days sealed, and nothing lost, since only seconds have passed. README.md says
     that such a clock "counts no hour twice", and without the lifting it doesn't.
   - What it did: "Welcome back. The jar lived 200 days while you were away. The last snail died of
     stale air." The new run shows 200 days sealed, and the jar is 400 days old.
2. **With the lid on, the page doesn't fit a touch screen that's 320 wide.**
   - Input: a 320x568 phone with touch. Remove a snail, put the lid on, wait two seconds, and press
     Undo. It fits with a mouse, and with touch at 344 and 360 wide.
   - Right answer: every control is whole, and notices stay clear of Undo, which the ticket wants
     "easy to reach on a phone". The project's own tests ask both of this size.
   - What it did: the page is 334 wide. "Time lapse" sticks out of its row and is cut off by the
     screen's edge, and the notice covers the top 21 pixels of Undo's 56.
3. **Pinching to zoom the picture turns the jar.**
   - Input: a 375x667 phone, with the woodland sealed. Put two fingers on the jar, side by side, and
     spread them evenly.
   - Right answer: the page zooms and the jar stays put, since nobody dragged it.
   - What it did: the page zooms, the jar turns one pane, and the button says "Undo: turn". That
     happened at all three speeds that I tried.

### For the owner to decide

I saw each of these. README.md already names or allows the first six.

- **With two windows open, a change can be lost without a word.** While one ran a time lapse, 3 of
  110 changes of shade in the other were lost. With both on Watch, none of 80 were. Undo then
  refuses the lost step as "changed in another tab", which blocks the steps before it.
- **A killed browser loses its latest play.** I added a fern, sealed the jar and ran it for 30 days
  in 15 seconds. After the kill it was open again, as it had been before the fern.
- **A tab left open from before the logbook wipes it.** One change of shade there dropped all eight
  finished runs. The old text stays in storage as `terrarium.replaced`, but the page can't restore
  it. A tab from before Undo cost the other tab its steps.
- **A clock that stays wrong loses or invents time.** Put back 30 days for good, it made a 40-day
  absence count as 10. Put back 30 days and then forward 10, it made the jar live 10 days at once.
- **An old yes can open a different jar.** I left "the count of 50 sealed days" up in one tab, and
  ran a new jar to 30 days in another. "Lift it" ended that run.
- **An edited record is believed,** such as 9,999 days on a jar that's 30 days old.
- **Holding an arrow key uses up Undo.** Each repeat is a step. After removing a snail, one hold of
  twelve panes left the snail out of reach, and Undo couldn't turn the jar all the way back.
- **A loss in a hidden tab is announced to nobody.** Its notice came and went before the tab was
  shown again. The verdict still names the missing kind.

README.md's account of what's proved went too far in places, and the next commit corrects it. In a
scratch copy, all 194 claims were still proved with four slips planted: lifting the lid wiped the
earlier runs, the Lift the lid and pace buttons each replaced the whole save, and the Undo button
aged the jar a day. The committed code does none of those.

## 2027-01-08, a second look, at 02894d4

The code hasn't changed since the review above, so I looked elsewhere and didn't retry its findings.
I drove the released page in headless Chromium, with emulated touch and an offset `Date.now`, and
tried no real phone or other browser. "The woodland" is as above.

These went as they should:

- 217 random jars, each lived for 200 days a day at a time, and again as one absence. The jar, the
  run, the diary and the record came out the same both ways. Water and carbon added up every day,
  and the record stopped on the day that my own count did.
- Double taps on each question and on its yes, and a notice of three losses, at nine screen sizes.
  Also Enter held on Lift the lid, forced colors, and a window shrunk to one pixel and grown again.
- Blocked storage, a save from before the logbook, going Back to a cached page after another tab had
  sealed the jar, and clocks from 100 years behind to 9,000 ahead.

### Bugs, worst first

1. **On a small phone, one tap on the ground can add or remove living things unasked.**
   - Input: a 640x360 touch screen, and the woodland with its lid off. Tap the ground once, at
     (337, 123) or at (320, 112). Use `Input.dispatchTouchEvent`, since `synthesizeTapGesture`
     pressed no button at all here.
   - Right answer: the patch's card opens and the jar is unchanged, as with a mouse at that size.
     Nobody chose anything from the card.
   - What it did: the card opened, and the same tap pressed one of its buttons. The first tap took
     the springtails from 18 to 12, and the second from 18 to 24. Of 21 taps spread over the ground,
     7 changed the jar at 640x360, 17 at 568x320 (a size in the project's tests), and all 21 at
     640x280. Upright at 320x454, in a woodland opened after 150 days, one tap of 41 pulled up a
     fern. Undo takes it back, if it's noticed before the jar has lived an hour. I didn't see it on
     screens 667 or more wide, or upright at 320x568 and larger.
2. **The verdict says "Nothing needs doing" while every snail is dying of thirst.**
   - Input: the woodland. Remove water three times, making 48%, choose North, and put the lid on.
   - Right answer: a warning that it's too dry, or at least no all-clear. Both snails are short of
     water from the first hour, and more water takes an opening, so the warning matters most before
     the lid goes on. No written rule covers this, but the verdict is how the page reports trouble.
   - What it did: "This looks promising", and then "Nothing needs doing. Come back whenever you
     like. Life goes on." in each of 199 hours. In hour 200, "The last snail died of thirst." Seeds
     2 and 3 went the same way. At hour 190 a patch's card read "Moist ground, 47%" over "1 thirsty
     snail". Six of the 217 random jars lost a kind after an all-clear on every day: four their
     snails to thirst, and two their only fern to mold, at 90% water on East.
3. **After the browser's graphics restart, all the moss and ferns are invisible until a reload.**
   - Input: show the woodland on an accelerated canvas (I used SwiftShader), and send
     `Browser.crashGpuProcess`. That stands in for a driver's reset under a page left open all day.
   - Right answer: once the browser has restored the canvas, the picture shows the plants again.
   - What it did: the room, jar, soil and animals came back, on bare ground, while the notebook
     listed 24 moss and 3 ferns. A new jar and a newly added fern were invisible too. The save was
     unharmed.

### For the owner to decide

- **A time lapse runs on behind the logbook,** which hides the jar and its controls on a phone. On
  North under Linen, 21 days went by and the snails died while it was open for 12 seconds.
- **One use of Time lapse forgets a choice of Real time.** The next visit starts on Watch, where
  each minute with the page showing is two and a half days for the jar.
- **Some advice asks for what's already done.** With the most gravel that fits and 108% water, the
  verdict says "Ferns drown unless there's gravel to drain into", and doesn't mention less water.
- **In a very small window, the picture and the verdict cover the controls.** At 320x180, as when
  1280x720 is zoomed to 400%, no scrolling brought a sealed jar's Logbook, Time, Shade or Turn
  buttons into reach. At 320x256 they shared a strip 20 pixels tall.
- **Alt+Left on the picture turns the jar,** though it's also the browser's key for Back.
