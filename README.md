# Put the Lid On

This is a game about a sealed terrarium on a windowsill. You balance moss, ferns, springtails and
snails in a jar, put the lid on, and see how long their little world can run without being opened.
The jar is saved in your browser, and lives on while you're away.

It's a web page written in Stet, whose pages are experimental. It has been tried only in Chromium,
and never on a real phone.

## Play a first jar

Type this in the project's folder, and open http://127.0.0.1:8080.

    stet run --watch

Each new jar has its own seed for its weather and its luck, but these steps go the same with any. If
you've played before, use a private window.

1. The page opens on a woodland jar with its lid off. The verdict, at the foot of the page, says
   "This looks promising. Time stands still until the lid is on."
2. Press **−** beside Water three times. The water falls from 66% to 48%, and the verdict says "The
   ground is too dry for the snails. Turn the dry side under the drips, or add more water."
3. Press **Undo**, in the corner of the picture, three times. The water is back at 66%.
4. Press **Put the lid on**. The verdict says "Nothing needs doing. Come back whenever you like.
   Life goes on." The jar now lives an hour a second.
5. After 24 seconds the page says "1 day sealed". Press **Real time** then, to slow the jar down.
6. Press **Lift the lid**. The page warns that "the count of 1 sealed day goes back to zero". Press
   **Lift it**.
7. Press **Logbook**. Under Run 1 it says "1 sealed day. All four kinds lasted 1 day."

Now seal it again, and choose **Time lapse**. Drag the jar to turn its dry side under the drips, and
shade it in a heatwave. Left alone, the woodland usually loses one of its four kinds within a year.
With a brighter sill and some care, it can keep them all for years. The logbook says what each run
lost and why, so you can plant it again and change one thing.

## What is proved, and what is only tested

Each section below gives its rules once, in up to three lists.

- **Proved** rules hold for every jar and every seed. `stet prove` proves them.
- Rules that are **only tested** hold in the cases that `stet test` tries. Some tests need Chromium.
- **Limits** are known ways in which the page falls short, or may surprise you.

The proofs are about the jar's rules. They also show that whatever a control asks for, it can't open
a sealed jar, change its water or carbon, lower the record or alter a finished run. That leaves out
Lift the lid and the Time buttons. Proofs about the page rely on Stet's experimental model of pages.

The rest of the page is only tested: that each control asks for the right thing and does nothing
more, that those buttons don't overwrite the save, and that nothing crashes. So is all that the page
says and shows, including its figures, trend lines and moisture map, and the picture's damp soil,
moss and mist. The rest of the picture was checked by eye.

## Planting

You can start from the woodland, a snail bog or an empty jar. Tap the ground to put something just
there.

Proved:

- Any addition or removal is an opening, so it's refused until the lid has been lifted.
- It's then accepted just when there's room or something to take, except that water and life need
  soil first, and the last scoop stays while anything lives in it.
- It adds or takes only what it names, along with what's in that. A refusal changes nothing.
- The jar has room for four scoops each of gravel and soil. It never holds more than 120 springtails
  or 14 snails.

Only tested:

- One removal takes one snail, or up to six springtails.
- The room for more water, or for another fern, is judged rightly.

## The lid

Proved:

- While the lid is on, the whole units of water and of carbon never change, however time passes. Nor
  do the layers, or the oxygen, counting what's in carbon dioxide. The ledgers' rows add up to the
  totals.
- A sealed jar stays on its sill. Turning and shading it change only the turn and the shade.
- Only Lift the lid opens a sealed jar, and neither New jar nor Plant it again can replace one. Each
  of the three acts only after a yes, and the lid stays on if the count has gone past the one that
  you agreed to give up.
- Lifting the lid resets the count, lets in the room's air, and changes nothing else in the jar.
  Time stands still while the lid is off.

Only tested:

- Each row of a ledger has the right amount.
- New jar starts a fresh diary.

Limits:

- A yes to Lift the lid can open a different jar, if another tab has sealed one that's no older.

## Time, the record and the clock

The count goes on for as long as the lid is on, and hurried days count as real ones do. The record
is the most sealed days with all four kinds alive.

Proved:

- A sealed jar lives each hour that it's hurried, and each whole hour of an absence. Spare minutes
  are carried over, and an absence of more than a year counts as a year.
- The page asks the jar to catch up with the clock before a turn, a shade, an opening or an Undo.
- The record never falls, even after an opening or a new jar, and never rises past the count. It
  keeps up with the count while all four kinds are alive, and a sealed jar that has lost a kind
  never has all four again.
- A clock that's put back and then right again counts no hour twice, whatever is done to the jar in
  between. Real time that's been counted is never given back, and none is counted before it has
  passed, unless the clock runs ahead or is only partly corrected.

Only tested:

- The page reads the clock, and keeps the pace that you chose. A hidden tab keeps real time.
- The jar does catch up when it's asked, so nothing that you do reaches back into an absence.
- The record stops on the right day if a kind is lost partway through an absence or a time lapse.
- Time goes on while the clock is behind. A run that's sealed then gains no hour when the clock is
  put right, even after an opening, a new jar, Plant it again or a reload.

Limits:

- The page doesn't ask before it lives through a very long absence. A clock that's wrongly ahead
  looks just like one, and can cost the jar up to a year with nobody to tend it.
- If the clock is put back for good, the next absence that's longer than the change counts for that
  much less, even in a later run. Correcting a clock that was ahead looks the same.
- If the clock is put back and then only partly corrected, that jump counts as an absence.
- A clock that's within five minutes counts as right, so a run's hours can come that much early or
  late.
- The page goes by the readings that it has saved, which is one a minute while it's open, lid on or
  off. Time between the last of those and the clock's being put back goes unseen. It's counted when
  the clock is put right, by whichever run is sealed then, as is any that an absence lost.
- With the lid off, only a jump of just the change shows that the clock has been put right. After a
  longer gap the page can't tell, so the next absence longer than the change still counts for less.
- One use of Time lapse forgets a choice of Real time, so the next visit starts on Watch.
- A time lapse runs on behind the logbook, which hides the jar and its controls on a phone.

## Life in the jar

Living things hold carbon but no water, and a lone animal can breed.

Proved:

- Each hour, a roll of the dice against its species' odds decides whether an animal walks. If so, it
  picks the best patch from among its own and those that touch it. After six hours of thirst that's
  the dampest, and otherwise the one with most food if it's hungry, or the dampest if it isn't. Any
  patch with enough is as good as another.
- Given the same dice and surroundings, nothing further off changes whether it walks, or where.
- It moves one step an hour at most, and a newborn appears within a step of where one of its kind
  was.
- One that's dying of thirst never steps from dry ground to drier, and one that's starving but not
  thirsty never leaves food for none. If what it lacks is a step away, it finds some when it walks.
- In any hour, dew gathers only on glass that's cooler than the glass across the jar from it.

Only tested:

- The rolls are fair, the right patches touch, and an animal ends the hour on the patch it picked.
- Dew does gather, on the side that's cooler for each sill and turn. Its drips make damp and dry
  neighborhoods, and turning the jar swaps them.
- Plants grow, animals feed and breed, leaves rot, and a good jar outlasts a bad one. Four jars of
  200 days each live just as they're recorded to.
- An animal dies of one cause, the first that could kill it in that hour: hunger, thirst, heat,
  stale air or old age.
- The last moss or fern dies of all that held on its patch in that hour: darkness (the day's "too
  dark" trouble), dry soil, flooding, scorching, mold and snails. If none did, it wasted away. Any
  snail that's on the patch as the plant dies counts, and one that comes later doesn't.

Limits:

- The whole jar shares the hour's dice. So taking away one far-off springtail can change another's
  step, though not its odds or its choice of ground.

## The verdict, the notices and the diary

Proved:

- The verdict gives a warning, and no all-clear, while every animal of a living kind is on ground
  too dry for it, or every plant of one is harmed by mold.
- Any other trouble is told ahead of those two, and stale air with no shade left to remove is told
  ahead of every other.

Only tested:

- While a kind is missing, the verdict first names it and says that the jar can't raise the record.
  Having no plants or no animals then gets advice but no heading.
- The advice for stale air with no shade left is that it takes an opening.
- With the lid on or off, the warning names each kind of animal that's on dry ground, or failing
  that, each kind of plant that's in mold. A missing kind gets neither warning, and the diary notes
  neither.
- The notice and the diary give a loss's cause. An absence and its losses share one notice.

Limits:

- Some advice asks for what's already done, such as gravel for a wet jar that has four scoops.
- The notice of a loss can come and go in a hidden tab. The verdict still names the missing kind.

## The logbook

A run lasts from the lid going on until it's lifted. The logbook shows how each began, how long it
and all four kinds lasted, each kind lost, and the animals' births and deaths.

Proved:

- In every run, each animal kind's number at sealing, plus its births, less its deaths, is the
  number alive, or alive at the lifting. A run from an older save counts from when its log began.
- Only lifting the lid changes the finished runs. It files a run that has lasted 24 hours just as it
  stands, with the jar that its lid went on, and drops a shorter one.
- Filing a run keeps the eight latest and the best, which is the one with most days of all four
  kinds, or the earliest on a tie.
- Plant it again brings back exactly the jar that the logbook has for a finished run, down to the
  weather to come, with the lid off and an empty diary. It keeps the record and the logbook.
- If that jar is turned and shaded alike, it lives the same life, whether its hours are watched,
  hurried or spent away.

Only tested:

- Lifting the lid does nothing else to the earlier runs, and older ones are let go. Runs are
  numbered in order, and the next takes a dropped one's number.
- A run's losses, their days and causes, the days that all four kinds lasted, and births and deaths
  that cancel out are all logged rightly, and read the same however the hours passed.
- A loss is dated by its sealed day, where hours 1 to 24 are day 1. The diary goes by the jar's own
  calendar, so its date can differ. What to try next time answers a loss's first cause.
- A run that was already sealed in a save with no logbook is logged from then on. Its start is
  unknown, so it can't be planted again. If it already lacked a kind, the days that all four lasted
  are unknown too, and count as none toward the best.

## Undo

A step is an addition, a removal, a turn, or a change of shade or sill. Putting the lid on and
lifting it aren't steps, and the steps outlast both. There's no redo.

Proved:

- With the lid off, taking back the step just made leaves the jar exactly as it was, and the diary,
  the record and the logbook too.
- Undo puts back only what the step changed: the contents, the turn, the shade or the sill. It never
  opens the jar, changes its hour or its count, or touches a sealed jar's contents. So a turn or a
  shade is taken back from now on, lid on or off.
- Undo is refused in just these cases, and then changes nothing:
  - The step is an addition, a removal or a change of sill, and the lid is on.
  - It's an addition or a removal, and the jar has lived an hour since, even if the lid is now off.
  - What it changed is no longer as it left it. So Undo never takes back another tab's work.
  - The step is from before a New jar or a Plant it again.

Only tested:

- The button, Ctrl+Z and Cmd+Z take back the latest step, and then the one before, up to ten. The
  keys do nothing while a question or the logbook is open.
- One whole drag is one turn, even if it's interrupted. A key that's pressed during a drag splits it
  in two.
- A step that's refused or changes nothing doesn't count, and nor does a drag that ends where it
  began.
- Each tab has its own steps, which last until it's reloaded. New jar and Plant it again leave none
  in any tab.
- A step that can't be taken back stays next, so Undo doesn't reach past it. A notice says why. If
  the jar has lived on, it gives that reason first, so that nobody lifts the lid in vain.

Limits:

- Each repeat of a held arrow key is a step, so one long hold can use up Undo.

## Saves and tabs

Two rules are checked as the page runs. No stock goes below zero or above a billion units. A save is
refused if its totals don't match its seal, if its animals are too many or share an id, or if the
births and deaths of the run in progress don't add up.

Only tested:

- A save reads back the same, and older saves open.
- Every tab shows the same jar.

Limits:

- A damaged save loses the record and the logbook with the jar. The old text is kept in the
  browser's storage as `terrarium.unread`, but the page offers no way to get it back.
- A save whose seal, record or logbook was edited to suit can't be told from a true one.
- Each visible tab hurries the jar along at its own pace, so Real time in one doesn't stop a time
  lapse in another.
- If two tabs save within a few milliseconds, as they can while one runs a time lapse, the browser
  may lose one's change without a word. Undo refuses a step that was lost so, as changed in another
  tab, and can't reach the steps before it.
- A browser that's killed may lose its last minute of saves.
- A full logbook makes the save about 150 KB, and adds a few milliseconds to each. The time lapse
  keeps its pace, which was measured by hand.
- A tab that still has an older page drops what that page doesn't know. The old text is kept as
  `terrarium.replaced`, but the page can't restore it.
  - A page with no logbook drops the logbook when it next saves.
  - A page with no Undo drops the save's count of jars. That can cost other tabs their steps, or
    leave them a step from before a Plant it again.
  - A page that doesn't keep the clock's lag across openings forgets it if it puts the lid on.

## Touch, keys and small screens

Only tested, with touch emulated:

- Touching the picture never adds or removes anything by itself. A tap presses nothing that it
  brings up, so choosing from a patch's card, or answering a question, takes a tap of its own.
- Once a second finger is down, anywhere on the page, a touch neither turns the jar nor taps it
  until all have lifted. What one finger had dragged stays, as one step. That a pinch still zooms
  was checked by hand.
- On the picture, the arrow keys turn the jar and go from patch to patch.
- From 320 pixels wide up, with touch or a mouse, every control is whole, the page doesn't scroll
  sideways, and notices stay clear of Undo.

Limits:

- On a phone, a tall stack of notices runs off the top of the screen. On one that's both under 500
  pixels wide and under about 500 tall, a patch's card can cover Undo until it's closed.
- In a very small window, such as 320x256 or a laptop's at 400% zoom, the picture and the verdict
  cover the controls.
- Alt+Left on the picture turns the jar, though it's also the browser's key for Back.
- After the browser's graphics restart, the moss and ferns vanish from the picture until a reload.

## The code

`stet release` writes the site to site/dist. The source is in site/src, where each file's tests are
beside it, and helpers.tests and rules/helpers.tests have what they share.

| Where | What's there |
|-|-|
| app.stet | The page's layout, and the claims about what any control may do |
| keeper.stet | The saved terrarium, and each way of changing it |
| questions.stet, pace.stet, notices.stet | The questions that need a yes, the hurrying of time, and the notices |
| rules/terrarium.stet | All that's saved, with the rules of the lid and the runs. Start here |
| rules/timekeeper.stet, living.stet | Reading a clock that may be wrong, and living the hours |
| rules/step.stet, history.stet, undo.stet | A step, the last ten, and taking one back |
| rules/jar.stet, tending.stet, nature.stet | The jar, what goes into it, and one hour of its ecology |
| rules/kind.stet, refusal.stet | The names of the four kinds, and the reasons for saying no |
| rules/troubles.stet, verdict.stet | What's going wrong, and all that the verdict says, in order |
| rules/run.stet, logbook.stet, diary.stet | One run's log, the finished runs, and the diary |
| views/ | The canvas's gestures, Undo's button, the notebook beside the jar, and the logbook |
| paint/ | The picture on the canvas. Start at scene.stet |

Spec functions and slow models, such as rules/promises.stet and the stopwatch in
rules/terrarium.tests, say a rule again on purpose. Keep them apart from the code that they check.

The page uses Stet's look, icons, dialog, toasts, tabs, tooltips and shortcuts. It leaves out
extra/data_table, since the census and the ledgers are charts' legends with nothing to sort, and
each run in the logbook is a short story in a fixed order. It leaves out extra/undo, which brings
back a whole earlier value: that would rewind a sealed jar's time, and it can't name or refuse a
step.
