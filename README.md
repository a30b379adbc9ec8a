# Shady Run for a Husky

A web page for planning a dog run. It moves the sun across your fence, roof, walls and doghouse, and
shows whether a thick-coated dog always has shade to lie in. It has no server. It's written in Stet,
whose pages are experimental, and it has been tried only in Chromium.

    stet run --watch    # serves it at http://127.0.0.1:8080, and needs Node 22.15 or later
    stet test
    stet prove

## Using it

1. Under **Yard**, give your latitude, the way that the run faces, a date and any walls nearby.
2. Under **Fence**, **Shelter** and **Dog**, choose the panels, the double gate, the digging guard,
   the cloth or roof, the doghouse and its legs, and give the dog's size.
3. Under **Clock**, turn on your own clock, and say when the dog is out.
4. Press play, or drag along the timeline. Drag the model to turn it, and the doghouse to move it.
5. Read the hours with no shade, the weak spots, the whole year and the kit list, which you can
   download. The page suggests a change that shortens the gaps, and a better place for the doghouse.
   The kit list fits a phone that's 320 pixels wide, with no sideways scrolling. The download gives
   neither the cover's side nor the doghouse's place, though its findings depend on both.

The design is saved in your browser, and **Share** copies a link that holds it. **Start over**
asks first, and the example then replaces your design. Undo brings it back, until the page is
reloaded or the design is changed in another tab, as by opening a shared link there. Undo has no
limit on its steps. If a saved design can't be read, the page says so and shows the example, until
the design is next changed.

## Dragging and typing

Whenever you're not dragging or typing, the controls, the findings and the saved design agree.

- **Scrolling from a slider never sets it,** and leaves Undo and Redo alone. A sideways drag, a tap
  on the track or a key sets it, as one step for Undo. A finger that rests on it sets nothing until
  it lifts or moves sideways. The timeline takes the same gestures, but isn't saved or undone.
- A drag that ends at the reading where it began is no change, and nor is putting the doghouse back
  where it stood. One that's interrupted, as by a call or by opening another topic, goes back.
- A typed latitude or longitude is used, or refused, on Enter, or as soon as you touch the page
  anywhere else or turn the mouse's wheel. Until then it's left alone. If the new findings move what
  you touched, the page scrolls to keep it under your finger, and where it can't, that tap presses
  nothing.

## The doghouse's legs

- Any doghouse can stand on four legs of 10, 20 or 30 cm, one under each corner. The example has
  none, nor do older saves and links. One that gives any other length is treated as damaged.
- The choice is kept when the doghouse is changed. With no doghouse it isn't offered, and counts for
  nothing until one is picked again.
- The kit list and the download have one line for the legs, just after the doghouse's.
- **Legs raise the roof,** so they can make the doghouse a step over the fence. The weak spots, the
  room to spare, the better place and the suggestions all go by the raised roof.
- **The sun shines under a doghouse on legs.** Its shadow reaches further but starts further out, so
  legs can open a gap in the shade, or close one. Like posts, the legs themselves give no shade.
- It takes up the same ground. The dog neither lies under it nor walks under it.

## The clock, and the hours when the dog is out

- With the clock off, as it is in the example and in older saves and links, times are sun time, with
  the sun highest at 12:00. With it on, every time on the page and in the download is clock time.
- The clock takes a longitude, a zone and a summer time, or all three from a town, which leaves the
  latitude alone. It starts at longitude 0, on UTC, with no summer time.
- On each date it differs from sun time by one whole number of minutes, from those three and the
  equation of time. A date runs from 0:00 to 24:00 by the clock, and what's shifted off one end comes
  in at the other. If the sun is highest before 10:00 or after 16:00, you're asked to check the
  longitude's sign and the zone.
- While the clock is on and its longitude is exactly 0, the findings and the download say that the
  times may be wrong, and no figure changes. **The page can't know where you live,** so it says that
  on the Greenwich meridian too, and not of any other longitude or zone, however wrong.
- Summer time is an hour ahead on these dates, inclusive: North American, March 11–November 3;
  European, March 28–October 27; Australian, October 4–April 3; New Zealand's, September 27–April 3.
  **The real dates vary by year,** so within a week of a change the page may be an hour off.
- With the clock on, the dog can be out for up to three periods, in quarter hours. One that runs past
  midnight covers both ends of the date, and one that ends when it starts is the whole day. Periods
  that overlap or meet count as one. With none, or with the clock off, the whole day is judged. The
  clock's settings and the periods are kept while it's off.
- The headline is then about the hours out. Gaps are cut at their edges, and the rest are listed
  under "At other hours". Each month gives the time with no shade while the dog is out, and in all.
  A period includes both its ends, so no shade at the very moment when it ends is a gap of a minute.
- A change is suggested only if it shortens the time with no shade while the dog is out. The one
  that leaves least of that wins, then the one that leaves least in the whole day, then the first
  that's tried. It "closes every gap" only if that's true of the whole day, which it may even worsen.
- The model keeps its time when the clock is turned on or changed, so its sun moves.

## The rules that it keeps

What's proved holds for every design, and what's only tested has been tried on samples. Two things
are only tested, and the rules below depend on them:

- **Where the sunlight falls.** Every proof about shade starts from the sunlight that the page has
  worked out, which is rounded toward more sun. The sun's place is tested against an almanac, and the
  shadows against rays through a yard that's built separately, at every height up to the dog's.
- **The page itself:** its controls, saving, undo and links, handing the current design to the rules,
  and showing their answers, including how times, dates and sizes are written. Each slider is tried
  with taps, drags, scrolls and interruptions, in Chromium's emulation of a touch screen and not on a
  real phone.

A proof says nothing of a calculation that stops with an error. Ranges, such as a run's size, are
checked each time a design is read or changed.

**Shade counts only where the dog can reach it and lie with no sun on any part of it.**
- Proved: a patch that counts is the dog's full size, inside the fence, clear of the doghouse, and out
  of the sunlight. A path that's 40 cm wide leads to it from just inside the gate.
- Proved: if there's such a patch, parallel to the fence, one is found. That holds for the dog in the
  model, and for a check at each minute from 0:00 to 24:00.
- Proved: every check that has sun and no patch lies in a listed gap. A gap holds nothing but those
  checks and the minute on each side of them. Pressing a gap shows one of those checks.
- Proved: with no hours out, the headline gives the time in those gaps, and so does a month's total
  for the whole day. They say "Shade to lie in all day" or "No gaps" just when the sun is up at some
  check, and every such check finds a patch.

**Shade is never promised while the dog is out if any minute of those hours has none.**
- Proved: with hours out, the headline and a month's total for them give the time in the gaps inside
  those hours. They speak of shade, or say "No gaps", just when the sun is up at some minute of those
  hours, counting both ends of each period, and every such minute has a patch.
- Proved: a suggestion says "leaves none" or "closes every gap" only when that's so.
- Only tested: any other time that a suggestion says it leaves. The change with the best figures is
  proved to be chosen, from the few that are tried, but that it really shortens the gaps rests on
  those figures.
- Only tested: that the periods count just when the clock is on, that any change is tried at all, and
  which one wins a full tie.

**The clock and the hours out never hide, lengthen or shorten a gap, or change a weak spot or the kit.**
- Proved: the clock moves every check by the same number of minutes. Each gap is in one of the two
  lists, by whether the dog is out, and their minutes add up to the day's total in sun time.
- Proved: the weak spots, the room to spare, the kit list and its notes are the same as they'd be
  with no clock and no hours out.
- Proved: the notice about the longitude is raised just when the clock is on and that's exactly 0.
- Only tested: what that number of minutes is, against an almanac's times and a second formula; the
  towns' settings; when the sun is said to be highest, and the request to check an odd hour; that the
  findings and the download show that request and the notice; and that the download has the clock,
  the periods and both lists.

**Shade is never presented as proof of a safe temperature.**
- Proved: a day's headline always comes with the warning about heat, and the download ends with it.
  The model's caption, the year's totals and a suggestion have no warning of their own.
- Only tested: the warning's words, that the page shows it whatever it finds, and that the results
  say nothing else of being safe, cool or comfortable.

**Panels and gates close the perimeter exactly, and every corner post is counted once.**
- Proved: the panels and one gate go all the way round, with no gap or overlap, in widths that are
  multiples of 50 cm and no wider than was asked. None bends round a corner, and a panel has its side's
  style. The double gate's porch starts and ends on that gate's posts, and has two of its own.
- Proved: each joint of the run has one post, and no two are in the same place.
- Proved: the shopping list has a line for each style and width of panel that's built, with just
  that many, and no more panels in all. It has each gate and its latch, four corner posts, a post
  for each other joint, and the porch's posts.
- Only tested: looking up the style that was chosen for a side, how far along its side the gate is,
  that the fewest panels are used, which posts are called gate posts, the rest of the kit, the notes
  on what it leaves out, and that the download has it all.

**A doghouse roof that's a step over the fence is noticed, and so is chain link that's a ladder.**
- Proved: the doghouse is among the weak spots just when some point of its roof is within the dog's
  jump and leap of a way out. That's a solid roof's free edge, or any fence top with no solid roof.
- Proved: the roof is taken to be as high as the doghouse and its legs together. Legs never hide a
  step that the doghouse would be on the ground, and never lift its roof above the fence.
- Proved: room to spare is found just when distance alone keeps the doghouse from being a step, and
  it's how far the nearest way out is beyond the dog's leap.
- Proved: a better place for the doghouse is no step, lets the dog walk from the gate to all the
  ground that it fits in, and changes no other choice. If none is offered there is none, to the
  centimeter and either way round. Its shadow moves with it, which may open a gap in the shade.
- Proved: a doghouse is said to block the gate just when the dog has no room just inside it.
- Proved: no change that's tried for more shade makes the doghouse a step, or any side a ladder.
- Proved: a side is listed as a ladder just when it's chain link and some point of it is within the
  dog's leap of a way out. So a solid roof closes the side that it starts from only if its free edge
  is beyond the leap, or it covers the whole run.
- Only tested: the doghouse's size, looking up a side's style, the words for a weak spot and for
  room to spare, that the better place is a near one, the other weak spots, and that no suggestion
  adds one of those.

**The model, the kit list and the download show the same legs, and with none nothing changes.**
- Proved: a doghouse with legs has one at each of its four corners, and otherwise there are none.
  The shopping list then ends with the doghouse's line and one for those four, at the chosen length.
  With no legs, or no doghouse, it buys none.
- Proved: legs leave the dog the same ground. Those that are kept while there's no doghouse change
  no weak spot and no check for shade.
- Only tested: that the model draws those legs, that the table and the download show their line,
  that they change no other line, and the raised doghouse's shadow, against the rays. That a design
  with no legs gets the answers that it got before there were legs is only tested too.

## Assumptions and limits

- Walls, solid panels, a solid roof, 90% cloth and the doghouse cast shade. Mesh, chain link, gates
  and 50% cloth don't. The porch, the inside of the doghouse and the ground under it never count.
- Shade is judged on level ground, under a clear sky. The dog is a block of its length, width and
  height lying down, parallel to the fence, and no sun may fall on its top, its sides or the ground
  under it. It's 30 cm high in a design that was saved or shared with no height.
- Sunlight is rounded outward, by up to 1 cm, or 10 cm along a slanted edge. So a patch that only
  just fits may go uncounted, and none is gained. That usually costs a few minutes, but where the
  shade stays barely wider than the dog, it can add hours of gaps. A speck of sun that's less than
  0.01 mm² is taken for an error of arithmetic.
- All the time that the sun is up counts, however low it is. A gap that starts and ends between two
  checks, a minute apart, is missed.
- The dog walks through a passage of 40 cm, which is a guess. A doghouse that you put across the run
  isn't a weak spot, though the shade beyond it doesn't count.
- The dog scrambles up 1.5 m and leaps across 1.2 m unless you say otherwise. Those are guesses. The
  whole of a gabled roof is taken to be as high as its ridge. Cloth doesn't stop a dog, and a solid
  roof's free edge is a way out.
- The doghouse is moved out of range to the nearest 10 cm mark that will do. It's put between two
  marks only if none will, and is turned a quarter round only if it fits no other way. The place
  has no margin, and isn't chosen for shade. When only distance keeps the doghouse from being a
  step, the weak spots card and the download say how many centimeters there are to spare.
- The year is judged on the 21st of each month, so a gap on another date may be missed. A suggestion
  is judged on the chosen date alone.
- Moving the latitude across the equator moves the date by six months, to keep the season.
- Runs are rectangles, from 2 × 2 m to 10 × 6 m, with up to four walls that are parallel to a side.
  Sizes are metric and from post center to post center. The kit is generic, and isn't engineered
  for wind or snow. Roof rails go from fence to fence, however far that is.
- The kit has no digging guard for the porch, and no beam or support for rails of over 3 m. The kit
  list and the download say so, for a design that has either.

## The code

In site/src, rules/ has the geometry, the shade, the kit and their claims, with no vars or views.
Its longer lemmas are in rules/proofs/, and rules/rays.tests is the slow model of the shadows, which
must never call the code that it checks. plan.stet and playback.stet hold the state. model/ draws
the yard, controls/ has the choices, and report/ has the findings. Build any slider on
controls/track.stet, and any typed number on controls/number_field.stet, since the browser's own
don't keep the rules for dragging and typing.

It uses Stet's look, icons, tabs, toasts, dialog, extra/data_table, extra/gestures, extra/undo and
extra/zoomable's buttons. It leaves out extra/zoomable's frame, where a drag pans, since here a drag
turns the model or moves the doghouse. It leaves out extra/panes, since the two columns need no
resizing and become one on a phone. It leaves out the slider with two thumbs, since a period may end
before it starts. The year is a chart whose rows are buttons, and not a data table.
