# Put the Lid On

A sealed terrarium on a windowsill. Balance moss, ferns, springtails and snails in a jar, and see how
long their little world can run without being opened.

It's a web page written in Stet, and Stet's pages are experimental. It has been tried only in Chromium.

    stet run --watch    # serves it at http://127.0.0.1:8080
    stet test           # runs the tests, some of which need Chromium
    stet prove          # proves the claims
    stet release        # writes the site to site/dist

## How to use it

1. **Plant it.** Start from the woodland or an empty jar. Layer gravel and soil, water them, and add
   some life. Tap the ground to put something just there. Then choose a windowsill.
2. **Put the lid on.** Watch an hour a second, race ahead in a time lapse, or keep real time. The
   jar is saved in your browser, and lives on while you're away.
3. **Look after it from outside.** Drag the jar to turn its dry side under the drips, and shade it
   in a heatwave. The arrow keys turn it too, and go from patch to patch.
4. **Lift the lid if you must.** Fresh air gets in and you can replant, but the count goes back to zero.
5. **Read the logbook, and try again.** It says what each run lost, and why. Plant a run again, and
   change one thing.

If your hand slips, press **Undo** in the corner of the picture, or Ctrl+Z or Cmd+Z.

Left alone, the woodland usually loses one of its four kinds within a year. With a brighter sill
and some care, it can keep them all for years.

## Questions that the brief left open

- **Can a sealed jar move to another sill?** No. The brief frees only turning and shading.
- **What happens while the lid is off?** Time stands still, and the jar has the room's air.
- **When has a world stopped running?** The count goes on for as long as the lid is on. The record
  counts only days on which all four kinds are alive, and outlasts an opening or a new jar.
- **Do hurried days count?** Yes, as real ones do.

The owner has settled these:

- **Animals share the hour's dice.** So taking away one far-off springtail can change another's
  step, though not its odds or its choice of ground.
- **The page doesn't ask before it lives through a very long absence.** A clock that's wrongly ahead
  looks just like one, and can cost the jar up to a year with nobody to tend it.
- **A damaged save loses the record and the logbook with the jar.** The old text is kept in the
  browser's storage as `terrarium.unread`, but the page offers no way to get it back.
- **Real time in one tab doesn't stop a time lapse in another,** if both are visible.
- **A sealed jar can't be tended.** The lid has to be lifted first.

## Causes, the logbook and advice

- **An animal dies of one cause,** the first that could kill it in that hour: hunger, thirst, heat,
  stale air or old age.
- **The last moss or fern dies of all that held on its patch in that hour:** darkness (the day's
  "too dark" trouble), dry soil, flooding, scorching, mold and snails. If none did, it wasted away.
  The patch is judged as the plant dies, so any snail that's on it then counts, and one that comes
  later doesn't.
- **The notice and the diary give a loss's cause.** An absence and its losses share one notice.
- **A run lasts from the lid going on until it's lifted.** The logbook shows how each began, how long
  it and all four kinds lasted, each kind lost, and the animals' births and deaths. A loss is dated
  by its sealed day, where hours 1 to 24 are day 1. The diary goes by the jar's own calendar, so its
  date can differ. What to try next time answers a loss's first cause.
- **The logbook keeps the eight latest finished runs, and the best:** the one with most days of all
  four kinds, or the earliest on a tie. A run that's lifted before 24 hours is dropped, and the next
  takes its number.
- **Plant it again brings back a finished run's jar as it stood when its lid went on,** down to the
  weather to come, but with the lid off. Like New jar, it needs a yes, can't replace a sealed jar,
  starts a fresh diary, and keeps the record and the logbook.
- **A run that was already sealed in an older save is logged from then on.** Its start is unknown,
  so it can't be planted again. If it already lacked a kind, the days that all four lasted are
  unknown too, and count as none toward the best.
- **While a kind is missing, the verdict names it and says that the jar can't raise the record,**
  and then gives the most urgent trouble. Stale air with no shade left to remove comes before any
  other, and the advice says that it takes an opening. Having no plants or no animals gets advice
  but no heading, since the missing kinds have just been named.
- **With no other trouble to tell, the verdict warns of a whole kind's thirst or mold,** lid on or
  off. It names each kind of animal whose members all stand on ground that makes them thirsty, or
  failing that, each kind of plant whose members all stand in mold that harms them. A missing kind
  gets neither warning, and the diary notes neither.

## A clock that's wrong

- **Putting the clock back and right again gives the jar no extra hour,** even across an opening, a
  new jar, Plant it again or a reload. Time goes on while it's behind.
- **If the clock is put back for good, the next absence that's longer than the change counts for
  that much less,** even in a later run. Correcting a clock that was ahead looks the same.
- **If it's put back and then only partly corrected, that jump counts as an absence.** A clock that's
  within five minutes counts as right, so a run's hours can come that much early or late.
- **The page goes by the readings that it has saved,** which is one a minute while it's open, lid on
  or off. Time between the last of those and the clock's being put back goes unseen. It's counted
  when the clock is put right, by whichever run is sealed then, as is any that an absence lost.
- **With the lid off, only a jump of just the change shows that the clock has been put right.** After
  a longer gap the page can't tell, so the next absence longer than the change still counts for less.

## Touch and small screens

- **Touching the picture never adds or removes anything by itself.** A tap presses nothing that it
  brings up, so choosing from a patch's card, or answering a question, takes a tap of its own.
- **Once a second finger is down, anywhere on the page, a touch neither turns the jar nor taps it**
  until all have lifted, so a pinch only zooms. What one finger had dragged stays, as one step.
- **From 320 pixels wide up, with touch or a mouse, every control is whole,** the page doesn't scroll
  sideways, and notices stay clear of Undo. A screen that's very short has limits, given below.

## Undo

- **A step is an addition, a removal, a turn, or a change of shade or sill.** Undo takes back the
  latest, and then the one before, up to ten. There's no redo. The keys do nothing while a question
  or the logbook is open.
- **One whole drag is one turn,** even if it's interrupted. A key that's pressed during a drag
  splits it in two.
- **A step that's refused or changes nothing doesn't count,** and nor does a drag that ends where it
  began.
- **New jar and Plant it again leave nothing to undo,** in any tab. Otherwise each tab has its own
  steps, which last until it's reloaded.

The ticket doesn't say which steps can't be taken back, so these follow from the lid's rules:

- **Undo never opens the jar, and never turns back time.** Putting the lid on and lifting it aren't
  steps, and the steps outlast both. A turn or a shade is taken back from now on, lid on or off.
- **An addition, a removal or a change of sill can't be undone while the lid is on.**
- **An addition or a removal can't be undone once the jar has lived an hour since,** even after the
  lid is lifted. The page gives that reason first, so that nobody lifts the lid in vain.
- **Undo never takes back another tab's work.** A step can't be undone while another tab has left
  the same thing otherwise: the contents, the turn, the shade or the sill.
- **A step that can't be taken back stays next,** so Undo doesn't reach past it. A notice says why.

## The rules that it keeps

These are **proved**, except where a part is said to be only tested. Three limits apply to them all:

- The proofs are about the jar's rules. That each control asks for the right thing and does nothing
  more, what the page says, and that a save reads back the same, are only tested.
- Whatever a control asks for, it's proved not to open a sealed jar, change its water or carbon,
  lower the record or alter the finished runs. That leaves out Lift the lid and the Time buttons:
  that they don't overwrite the save is only tested.
- That nothing crashes is only tested, and proofs about the page rely on Stet's experimental model
  of pages.

The lid:

- **While the lid is on, the whole units of water and of carbon never change,** however time passes.
  Nor do the layers, the sill, or the oxygen, counting what's in carbon dioxide. The ledgers' rows
  add up to the totals. That each row has the right amount is only tested.
- **Only Lift the lid opens a sealed jar, and neither New jar nor Plant it again can replace one.**
  Each acts only after a yes, and the lid stays on if the count has gone past the one that you
  agreed to give up.
- **Lifting the lid resets the count, lets in the room's air, and changes nothing else in the jar.**
  Turning and shading change only the turn and the shade.
- **Any addition or removal is an opening,** so it's refused until the lid has been lifted. It's then
  accepted just when there's room or something to take, except that water and life need soil first,
  and the last scoop stays while anything lives in it. It adds or takes only what it names, along
  with what's in that, and a refusal changes nothing. How many animals one removal takes, and
  judging the room for water or a fern, are only tested.

Time and the record:

- **The count is the time lived.** A sealed jar lives each hour that it's hurried, and each whole
  hour of an absence, up to a year. Spare minutes are carried over. Reading the clock and keeping
  the pace are only tested.
- **A clock that's put back and then right again counts no hour twice,** whatever is done to the jar
  in between. Real time that's been counted is never given back, and none is counted before it has
  passed, unless the clock runs ahead or is only partly corrected. That time goes on while the clock
  is behind, and that a run sealed then gains nothing when it's put right, are only tested, and have
  the limits under A clock that's wrong.
- **A turn, a shade, an opening or an Undo never reaches back into an absence.** It's proved that
  the page first asks the jar to catch up with the clock. That it then does is only tested.
- **The record never falls, and never rises past the count.** It keeps up with the count while all
  four kinds are alive, and a sealed jar that has lost a kind never has all four again. If a kind is
  lost partway through an absence or a time lapse, it's only tested that the record stops on the
  right day.

Undo:

- **With the lid off, taking back the step just made leaves the jar exactly as it was,** and the
  diary, the record and the logbook too. That Undo picks the right step, keeps ten, and joins a
  drag into one, is only tested.
- **Undo never opens the jar, changes its hour or its count, or touches a sealed jar's contents.**
  It puts back only what the step changed: the contents, the turn, the shade or the sill. It's
  refused just in the cases under Undo above, and then changes nothing. No step from before a New
  jar or a Plant it again can be taken back.

The logbook:

- **In every run, each animal kind's number at sealing, plus its births, less its deaths, is the
  number alive,** or alive at the lifting. A run from an older save counts from when its log began.
  Births and deaths that cancel out, and each death's cause, are only tested.
- **Plant it again brings back exactly the jar that the logbook has for that run,** with the lid off
  and an empty diary. A run is filed with the jar that its lid went on. One that's turned and shaded
  alike lives the same life, whether its hours are watched, hurried or spent away.
- **Only lifting the lid changes the finished runs.** It files a run that has lasted a day just as
  it stands, and drops a shorter one.
- **The logbook keeps the eight latest runs and the best.** That's proved of filing a run. That
  lifting the lid does nothing else to the earlier runs is only tested, and so are numbering them,
  counting the days that decide the best, and letting older ones go.

The verdict:

- **There's always a warning while every animal of a living kind is on ground too dry for it, or
  every plant of one is harmed by mold.** Any other trouble comes first. That a warning keeps the
  all-clear off the page, which kinds it names, and that thirst comes before mold, are only tested.

Life in the jar:

- **Animals move toward what they need, by their immediate surroundings alone.**
  - Each hour, a roll of the dice against its species' odds decides whether an animal walks. If so,
    it picks the best patch from among its own and those that touch it. After six hours of thirst
    that's the dampest, and otherwise the one with most food if it's hungry, or the dampest if it
    isn't. Any patch with enough is as good as another.
  - Given the same dice and surroundings, nothing further off changes whether it walks, or where.
    The whole jar shares the hour's dice, so events elsewhere can change which roll it gets. That
    the rolls are fair is only tested, and so is which patches touch.
  - It moves one step an hour at most, and a newborn appears within a step of where one of its kind
    was. That it ends the hour on the patch that it picked is only tested.
  - One that's dying of thirst never steps from dry ground to drier, and one that's starving but
    not thirsty never leaves food for none. If what it lacks is a step away, it finds some when it
    walks.
- **The jar never holds more than 120 springtails or 14 snails.**
- **In any hour, dew gathers only on glass that's cooler than the glass across the jar from it.**
  That it gathers at all, and which side is cooler for each sill and turn, is only tested.

These are **checked as the page runs**:

- A save is refused if its totals don't match its seal, or if its animals are too many or share an
  id, or if the births and deaths of the run in progress don't add up. One whose seal, record or
  logbook was edited to suit can't be told from a true one.
- No stock goes below zero or above a billion units.

These are **only tested**:

- that drips make damp and dry neighborhoods, and that turning the jar swaps them
- how plants grow, animals feed and breed, and leaves rot, and that a good jar outlasts a bad one
- that jars live just as they did before there was a logbook or Undo, on four jars of 200 days each
- a run's losses, with their days and causes, and the days that all four kinds lasted, and that
  those read the same however the hours passed
- the advice, the notices, the diary, saving, older saves, Undo's button and keys, and two tabs at once
- taps, drags and pinches, and that the page fits a narrow screen. Touch was only emulated, and that
  a pinch still zooms was checked by hand.
- what the page shows: its figures, lists, trend lines and moisture map, and on the canvas the
  soil's dampness, the moss and the mist. The rest of the picture was checked by eye.

Other things that you might notice:

- An absence of more than a year counts as a year. A hidden tab keeps real time.
- Every tab shows the same jar, and each one that's visible hurries it along at its own pace.
- If two tabs save within a few milliseconds, the browser may lose one's change, and a browser
  that's killed may lose its last minute of saves. No proof covers those. Undo refuses a step that
  was lost so, as changed in another tab, and can't reach the steps before it.
- A yes to Lift the lid can open a different jar, if another tab has sealed one that's no older.
- Each repeat of a held arrow key is a step, so one long hold can use up Undo.
- Alt+Left on the picture turns the jar, though it's also the browser's key for Back.
- The notice of a loss can come and go in a hidden tab. The verdict still names the missing kind.
- A time lapse runs on behind the logbook, which hides the jar and its controls on a phone.
- One use of Time lapse forgets a choice of Real time, so the next visit starts on Watch.
- Some advice asks for what's already done, such as gravel for a wet jar that has four scoops.
- After the browser's graphics restart, the moss and ferns vanish from the picture until a reload.
- In a very small window, such as 320x256, the picture and the verdict cover the controls.
- A full logbook makes the save about 150 KB, and adds a few milliseconds to each. The time lapse
  keeps its pace, which was measured by hand.
- A tab that still has the page from before the logbook drops the logbook when it next saves.
- A tab that still has an older page forgets the clock's lag if it puts the lid on.
- A tab that still has the page from before Undo drops the save's count of jars. That can cost other
  tabs their steps, or leave them a step from before a Plant it again.
- On a phone, a tall stack of notices runs off the top of the screen. On one that's both under 500
  pixels wide and under about 500 tall, a patch's card can cover Undo until it's closed.
- The jar has room for four scoops each of gravel and soil.
- Living things hold carbon but no water. A lone animal can breed.

## The code

| In site/src | What's there |
|-|-|
| rules/ | The jar and its ecology, as plain functions with their claims. Start at jar.stet and nature.stet |
| keeper.stet | The page's state, its clock, and all that a person can do |
| paint/ | The picture on the canvas. Start at scene.stet |
| views/ | The canvas's gestures, Undo, the notebook beside it, and the logbook |

It uses Stet's look, icons, dialog, toasts, tabs, tooltips and shortcuts. It leaves out
extra/data_table, since the census and the ledgers are charts' legends with nothing to sort, and each
run in the logbook is a short story in a fixed order. It leaves out extra/undo, which brings back a
whole earlier value: that would rewind a sealed jar's time, and it can't name or refuse a step.
