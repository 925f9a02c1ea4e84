# Put the Lid On

A sealed terrarium on a windowsill. Balance moss, ferns, springtails and snails in a jar, and see how
long their little world can run without being opened.

It's a web page written in Stet, and Stet's pages are experimental. It has been tried only in Chromium.

    stet run --watch    # serves it at http://127.0.0.1:8080
    stet test           # runs the tests, some of which need Chromium
    stet prove          # proves the claims
    stet release        # writes the site to site/dist

## How to use it

1. **Plant it.** Start from the woodland or an empty jar. Layer gravel and soil, water them, and add
   some life. Tap the ground to put something just there. Then choose a windowsill.
2. **Put the lid on.** Watch an hour a second, race ahead in a time lapse, or keep real time. The
   jar is saved in your browser, and lives on while you're away.
3. **Look after it from outside.** Drag the jar to turn its dry side under the drips, and shade it
   in a heatwave. The arrow keys turn it too, and go from patch to patch.
4. **Lift the lid if you must.** Fresh air gets in and you can replant, but the count goes back to zero.

Left alone, the woodland usually loses one of its four kinds within a year. With a brighter sill
and some care, it can keep them all for years.

## Questions that the brief left open

- **Can a sealed jar move to another sill?** No. The brief frees only turning and shading.
- **What happens while the lid is off?** Time stands still, and the jar has the room's air.
- **When has a world stopped running?** The count goes on for as long as the lid is on. The record
  counts only days on which all four kinds are alive, and outlasts an opening or a new jar.
- **Do hurried days count?** Yes, as real ones do.

## The rules that it keeps

These are **proved**, for every call that returns. That none panics is only tested.

- **While the lid is on, the whole units of water and of carbon never change.** That's a claim on
  the type `Jar`, so no handler can break it, and a save that does is refused. An hour keeps the
  oxygen too, counting what's in carbon dioxide. The ledgers' rows add up to the totals.
- **Any addition or removal is an opening.** It leaves the lid off and the count at zero, and one
  that's refused changes nothing. Turning and shading change neither the contents nor the count.
  Each hour that a sealed jar lives adds just one to its sealed hours.
- **Animals move toward what they need, by their immediate surroundings alone.** An animal rests,
  or picks the patch that best meets its need from among its own and those that touch it. Nothing
  further off can change that choice. One that's dying of thirst never steps from dry ground to
  drier, and one that's starving but not thirsty never leaves food for none. Which patches touch,
  and that animals don't rest forever, is only tested.
- **Dew forms only on glass that's cooler than the glass across the jar from it.** Which side is
  cooler, for each sill and turn, is only tested.
- **Lift the lid and New jar act only after a yes.** This one relies on Stet's experimental model of pages.

These are **only tested**:

- that drips make damp and dry neighborhoods, and that turning the jar swaps them
- how plants grow, animals feed and breed, and leaves rot, and that a good jar outlasts a bad one
- the advice, the diary, the record, saving, two tabs at once, and the time between visits
- what the page shows: its figures, lists, trend lines and moisture map, and on the canvas the
  soil's dampness, the moss and the mist. The rest of the picture was checked by eye.

Other things that you might notice:

- An absence of more than a year counts as a year. A hidden tab keeps real time.
- Every tab shows the same jar, and each one that's visible hurries it along at its own pace.
- The jar has room for four scoops each of gravel and soil, 120 springtails and 14 snails.
- Living things hold carbon but no water. A lone animal can breed.

## The code

| In site/src | What's there |
|-|-|
| rules/ | The jar and its ecology, as plain functions with their claims. Start at jar.stet and nature.stet |
| keeper.stet | The page's state, its clock, and all that a person can do |
| paint/ | The picture on the canvas. Start at scene.stet |
| views/ | The canvas's gestures, and the notebook beside it |

It uses Stet's look, icons, dialog, toasts, tabs and tooltips. It leaves out extra/data_table, since
the census and the ledgers are charts' legends with nothing to sort, and widgets/shortcuts, since
its only keys belong to the canvas while that has the focus.
