# Shady Run for a Husky

Shady Run is a web page for planning a dog run. It moves the sun across your fence, roof, walls and
doghouse, and tells you when a thick-coated dog has no shade to lie in, how it might get out, and
what to buy.

## Try it

The page has no server. It's written in Stet, whose pages are experimental, and it has been tried
only in Chromium. With Stet and Node 22.15 or later, run this and open http://127.0.0.1:8080.

    stet run --watch

1. The page opens on an example that has "3 h 11 min with no shade on July 21", at 14:08–17:19, and
   "1 weak spot".
2. Press **Start the roof from the back**. It now says "Shade to lie in all day on July 21".
3. Press **Move it out of range**. It now says "No weak spots found", with 10 cm to spare.

To plan your own run, go through **Yard**, **Fence**, **Shelter** and **Dog**, and say under
**Clock** when the dog is out. Press play or drag along the timeline to move the sun. Drag the model
to turn it, and the doghouse to move it. Below it are the findings, the whole year and the kit list,
which you can download.

## What is proved, and what is only tested

`stet prove` checks the proofs, which hold for every design but say nothing of a calculation that
stops with an error. `stet test` runs the tests, which try samples. Ranges, such as a run's size,
are checked whenever a design is read or changed.

The proofs rest on two things that are only tested:

- **Where the sunlight falls** is tested against an almanac, and against rays through a separately
  built yard, at every height up to the dog's and with the doghouse on legs.
- **The page itself** is tested: its controls, saving, undo and links, that it hands the current
  design to the rules, and how the findings, the model and the download show their answers. Touch is
  tried in Chromium's emulation, and not on a real phone.

### Shade

These are proved:

- Every minute from 0:00 to 24:00 is checked. A check, like the dog in the model, finds a patch of
  shade just when there is one. A patch is the dog's full size, parallel to the fence and inside it,
  clear of the doghouse and out of the sun. A path 40 cm wide leads to it from just inside the gate.
- Every check with sun and no patch lies in a listed gap. A gap holds only such checks and the
  minute on each side of them, and pressing it shows one of those checks.
- The headline gives the time in the gaps while the dog is out, which is all day unless you give its
  hours. A month's totals give that, and the whole day's. Each promises shade, or says "No gaps",
  just when the sun is up at some check of its hours, and every such check finds a patch.
- A headline always comes with the warning that shade is no proof of a safe temperature, and the
  download ends with it.
- The suggestion has the best figures of the changes that were tried, and says "leaves none" or
  "closes every gap" only when that's so. No change that's tried makes the doghouse a step, or a
  side a ladder.

The warning's words are only tested, and so is that nothing else speaks of being safe, cool or
comfortable. For suggestions, only tests cover any other time that one says it leaves, and so that
it really helps. They also cover that any change is tried, which wins a full tie, and that none adds
another kind of weak spot.

### The clock

These are proved:

- The clock moves every check by the same number of minutes. Each gap is listed either in the hours
  out or at other hours, and together they're as long as in sun time.
- The clock and the hours out change no weak spot, room to spare, line of the kit or note on it.
- The notice that the times may be wrong is raised just when the clock is on and its longitude is
  exactly 0.

That number of minutes is only tested, against an almanac and a second formula. So are the towns'
settings, when the sun is said to be highest, the request to check an odd hour, and that the periods
count just when the clock is on.

### Escapes

A *way out* is any fence top with no solid roof, or a solid roof's free edge. These are proved:

- The doghouse is listed as a *step* just when some point of its roof, raised by any legs, is within
  the dog's jump and leap of a way out. If distance alone prevents that, the room to spare is how
  far the nearest way out is beyond the leap. Otherwise none is given.
- A better place for the doghouse is no step, lets the dog walk from the gate to all the ground that
  it fits in, and changes no other choice. If none is offered there is none, to the centimeter and
  either way round.
- The doghouse is said to block the gate just when the dog has no room just inside it.
- A side is listed as a *ladder* just when it's chain link and some point of it is within the dog's
  leap of a way out, even if it's under a solid roof.
- Legs never hide a step, lift the roof above the fence or change the ground that the dog can use.
  Those that are kept while there's no doghouse change no weak spot and no check for shade.

The doghouse's size, looking up a side's style, the other weak spots, the words for all of these and
that the better place is a near one are only tested.

### The fence and the kit

These are proved:

- The panels and one gate go all the way round, with no gap or overlap, in multiples of 50 cm that
  are no wider than was asked. None bends round a corner, and a panel has its side's style. The
  double gate's porch starts and ends on that gate's posts, and has two of its own.
- Each joint has one post, and no two are in the same place.
- The kit list has a line for each style and width of panel, with just as many as are built. It has
  each gate and its latch, four corner posts, a post for each other joint, and the porch's posts.
- A doghouse with legs has one at each corner, and the list ends with its line and one for those
  four, at the chosen length. Otherwise there are no legs, and none is bought.

Only tests cover how far along its side the gate is, that the fewest panels are used, which posts
are called gate posts, that the model draws those legs, that they change no other line, and the rest
of the kit and its notes.

## The other rules, and the limits

### The yard and its shade

- A run is a rectangle from 2 × 2 m to 10 × 6 m, with up to four walls that are parallel to a side.
  The ground is level and the sky is clear.
- Walls, solid panels, a solid roof, 90% cloth and the doghouse cast shade. Mesh, chain link, gates,
  posts, legs and 50% cloth don't. The porch, the doghouse's inside and the ground under it never
  count.
- The dog is a block of its length, width and height lying down. No sun may fall on its top, its
  sides or the ground under it.
- Sunlight is rounded outward, by up to 1 cm, or 10 cm along a slanted edge, so a patch may be lost
  but never gained. That usually costs a few minutes, but can add hours of gaps where the shade
  stays barely wider than the dog. A speck of sun under 0.01 mm² is taken for an error of
  arithmetic.
- All the time that the sun is up counts, however low it is. A gap that falls wholly between two
  checks is missed.
- The year is judged on the 21st of each month, so a gap on another date may be missed.
- Moving the latitude across the equator moves the date by six months, to keep the season.
- The model's caption, the year's totals and a suggestion have no warning of their own about heat.

### The clock and the hours out

- With the clock off, times are sun time, with the sun highest at 12:00. With it on, every time on
  the page and in the download is clock time, and the download gives the clock, the periods and both
  lists of gaps. The model keeps its time when the clock changes, so its sun moves.
- The clock takes a longitude, a zone and a summer time, or all three from a town, which leaves the
  latitude alone. It starts at longitude 0, on UTC, with no summer time.
- On each date it differs from sun time by a whole number of minutes, from those three and the
  equation of time. A date runs from 0:00 to 24:00 by the clock, and what's shifted off one end
  comes in at the other.
- Summer time is an hour ahead on these dates, inclusive: North American, March 11–November 3;
  European, March 28–October 27; Australian, October 4–April 3; New Zealand's, September 27–April 3.
  **The real dates vary by year,** so within a week of a change the page may be an hour off.
- If the sun is highest before 10:00 or after 16:00, the findings and the download ask you to check
  the longitude's sign and the zone. They also carry the notice about longitude 0, which changes no
  figure. **The page can't know where you live,** so that shows on the Greenwich meridian too, and
  not for any other wrong setting.
- The dog can be out for up to three periods, in quarter hours. They count only while the clock is
  on, but they and its settings are kept while it's off.
- A period that runs past midnight covers both ends of the date, one that ends when it starts is the
  whole day, and those that overlap or meet count as one. Gaps are cut at their edges. A period
  includes both its ends, so no shade at the very moment when it ends is a gap of a minute.

### Suggestions

A few changes are tried, on the chosen date alone, and one is suggested only if it shortens the time
with no shade while the dog is out. The one that leaves least of that wins, then the one that leaves
least in the whole day, then the first. It may worsen the whole day, but "closes every gap" is
always about the whole day.

### The doghouse and the dog

- The dog scrambles up 1.5 m and leaps across 1.2 m unless you say otherwise. Those are guesses, as
  is the 40 cm that it walks through. Cloth doesn't stop it.
- The whole of a gabled roof is taken to be as high as its ridge.
- A doghouse that you put across the run isn't a weak spot, though the shade beyond it doesn't
  count.
- The better place is the nearest 10 cm mark that will do. It's between two marks only if none will,
  and is turned a quarter round only if it fits no other way. It has no margin, and isn't chosen for
  shade, so it may open a gap. The weak spots card and the download give any room to spare.
- Any doghouse can stand on legs of 10, 20 or 30 cm. The choice is kept when the doghouse is
  changed, and isn't offered while there's none.
- **Legs raise the roof,** so they can make a step. The sun shines under them, though the dog can't
  lie or walk there. The shadow starts and ends further out, so legs can open a gap or close one.

### The kit

- Sizes are metric, and from post center to post center. The kit is generic, and isn't engineered
  for wind or snow.
- Roof rails go from fence to fence, however far that is. The kit has no beam or support for rails
  of over 3 m, and no digging guard for the porch. The list and the download say so where that
  applies.
- The list fits a phone that's 320 pixels wide, with no sideways scrolling.
- The download gives neither the cover's side nor the doghouse's place, though its findings depend
  on both.

### Saving, sharing and undoing

- The design is saved in your browser, and **Share** copies a link that holds it. Unless a save or a
  link says otherwise, it has the clock off, no legs and a dog that's 30 cm high, as the example
  does.
- A save or a link with a value that isn't allowed, such as legs of 25 cm, counts as damaged. If a
  save can't be read, the page says so and shows the example, until the design is next changed.
- **Start over** asks first, and then replaces your design with the example. Undo has no limit on
  its steps, and brings it back until the page is reloaded or the design is changed in another tab,
  as by opening a shared link there.

### Dragging and typing

Whenever you're not dragging or typing, the controls, the findings and the saved design agree.

- A sideways drag, a tap on the track or a key sets a slider, as one step for Undo. A finger that
  rests on it sets nothing until it lifts or moves sideways. **Scrolling from it never sets it,**
  and leaves Undo and Redo alone. The timeline takes the same gestures, but isn't saved or undone.
- A drag that ends at the reading where it began is no change, and nor is putting the doghouse back
  where it stood. One that's interrupted, as by a call or by opening another topic, goes back.
- A typed latitude or longitude is left alone until you press Enter, touch the page anywhere else or
  turn the mouse's wheel, and is then used or refused. If the new findings move what you touched,
  the page scrolls to keep it under your finger. Where it can't, that tap presses nothing.

## The code

In site/src, rules/ has the geometry, the shade, the kit and their claims, with no vars or views,
and its longer proofs are in rules/proofs/. plan.stet and playback.stet hold the state. model/ draws
the yard, controls/ has the choices, and report/ has the findings. The tests share helpers.tests and
rules/samples.tests.

Spec functions, claims and slow models, such as rules/rays.tests, repeat the code that they check on
purpose. Never merge them with it, or one slip would change both. Build any slider on
controls/track.stet, and any typed number on controls/number_field.stet, since the browser's own
don't keep the rules for dragging and typing. Where a view passes over one of Stet's ready-made
parts, its comment says why.
