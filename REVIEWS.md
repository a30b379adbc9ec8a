# Reviews

## 2027-01-09, of 252f8c8

Two bugs, both in undo and saving. I found no false promise of shade, missed step or wrong count.

### What I tried

- **Shade.** 6,000 yards that the controls can make, at every minute, against a ray model of my own.
  They had legs, flush walls, the equator and the pole. No bed had sun on it or was out of reach.
- **Steps and the kit.** In 3,000 yards, the step, the room to spare and the better place agreed with
  a separate calculation. The download's panels and posts closed the fence, and it had the right legs.
- **The built page, in Chromium.** Odd latitudes, damaged links, double clicks, Back after a link, two
  tabs, touch, dragging the doghouse, and the largest design at 320 pixels. On that design, a
  slider's step takes about 35 ms.

### Bugs

**1. A design that Start over replaced can be lost for good, with no reload.**
- Input: on the example, set the latitude to 51, press Start over, and accept. Then do either of these:
  - Put the focus on Date, and hold the left arrow until it reads January 1, which takes about seven
    seconds. Press Undo until it's disabled.
  - Open a shared link, such as `/?plan={"latitude":30}`, in a second tab. It opens without asking.
- Right answer: Undo gets back to latitude 51. The dialog says "Undo brings it back, until the page is
  reloaded", and README.md says so too. Neither gives any other limit.
- What it did: after the held key, Undo stops at the example on July 20, at latitude 45. After the
  link, Undo is disabled in the first tab, and goes back only to the example in the second. Nothing
  warns of the loss, and the design is no longer in storage.

**2. A slider's drag can leave a change unsaved, which then swallows an Undo or wipes out Redo.**
- Input: on the example, under Shelter, turn the doghouse a quarter round, pick the large lodge, pick
  legs of 30 cm, and press Undo. With the mouse, drag "From the front" a little way and back to where
  it was, at 2.5 m, and let go. Press Redo, which is enabled.
- Right answer: the legs come back, since the drag changed nothing that can be seen.
- What it did: nothing changes, Redo is disabled, and that step is gone. If Undo is pressed after
  such a drag, its first press does nothing.
- Also, drag Date with a finger, and have the touch canceled, as a phone does for a call. I sent
  Chromium a `touchCancel`. The slider and the headline stay at March 24, but the saved date is still
  July 21. The page should either save the date that it shows, or go back to the one that's saved.

### For the owner to decide

README.md names each of these gaps. The designs are as links give them, after `/?plan=`.

1. **Every month can read "No gaps" while a summer noon has no shade.** This design has none for
   12:12–12:58 on August 5, and has a gap on each day from July 30 to August 18. It was the only one
   among 142 sample yards with no gap in any month, which I tried on every fourth day. Should the
   year check more dates, or say on the page that other dates may differ?

       {"latitude":30.3,"facing":190,"day":217,"width":350,"depth":500,"height":210,"styles":{"front":"solid","right":"solid","left":"solid"},"gate_side":"left","gate_at":50,"cover":"dense_cloth","cover_side":"back","cover_reach":100,"house":"sled_box","house_left":40,"house_front":430,"is_house_turned":true,"leg_length":20,"dog":{"width":50,"height":20}}

2. **Rounding can report hours of gaps that aren't there.** This design reads "5 h 25 min with no
   shade", in 13 gaps, though the dog has a patch for about four of those hours. It errs on the safe
   side, but could have someone buy what they don't need. In 15 of the 6,000 yards, rounding lost more
   than 15 minutes at a stretch. Is that close enough?

       {"latitude":69.6,"facing":270,"day":80,"width":350,"depth":200,"height":240,"styles":{"back":"solid"},"house":"sled_box","house_left":240,"house_front":40,"dog":{"width":75,"height":20}}

3. **"Move it out of range" can cost shade, and the button doesn't say so.** Here it takes the time
   with no shade from 29 min to 1 h 17 min. Should it give that figure, as a suggestion does?

       {"facing":90,"cover":"dense_cloth","cover_side":"front","house":"lodge","house_left":450,"house_front":100}

4. **The model's caption and the year speak of shade with no warning about heat.** On a phone, the
   year's "No gaps" is more than a screen below the warning. Should the year have its own?

## 2027-01-09, of 20479f8

Two more bugs, both on a touch screen. I saw them in Chromium's phone emulation at 390 × 844, and
had no real phone. The code hasn't changed since the review above, so its bugs and questions stand.

### What I tried

- **Whether the page keeps up with its design.** About 700 random uses of the controls, by mouse, key
  and touch. After every third, the controls, findings, year and kit matched a fresh load of the save.
- **The clock.** On all 365 dates, the sun's highest point is within 0.7 minutes of NOAA's formula.
- **Suggestions.** In 1,000 yards with random clocks and hours out, all 625 suggestions shortened the
  gaps as they said. In about 500 plain yards, none that was made for a cooler date worsened July 21.
- **Saving.** Full, denied and cleared storage, and a tab that was frozen, or brought back by Back,
  after another tab had changed the design. None undid newer work, and a failed save is announced.
- **The rest of the page.** Leaving a typed number by each kind of control, scrolling by touch, zoom,
  keyboard focus at five screen sizes, the print layout, and dark mode at 320 pixels.

### Bugs

**1. Scrolling with a finger that lands on a slider changes the design, and saves it.**
- Input: open the link below. It has one weak spot, as the doghouse is a step over the fence. Under
  Dog, put a finger on the track of "Leaps across", 30 pixels from its left end and away from its
  thumb, and swipe straight up to scroll.

      /?plan={"house":"gabled","house_left":100,"cover":"dense_cloth"}

- Right answer: the page scrolls, and the leap stays at 1.2 m. Nobody chose another, and noticing
  that step is one of the page's two jobs.
- What it did: the leap became 0.6 m and was saved. The card, which was off the screen, changed to
  "No weak spots found". Undo was off the screen too.
- On the example, the same swipe on Date turns "3 h 11 min with no shade on July 21" into "Shade to
  lie in all day on January 26", which a reload keeps.
- A bare slider does this in Chromium too. But here sliders cover nearly a quarter of the Dog tab,
  and a phone has to scroll past them to reach the year and the kit list.

**2. A typed latitude can stay in its field while every answer is for the old one.**
- Input: on the example, tap "Start the roof from the back". Tap Latitude and type 64.8, with no
  Enter, as when a phone's keyboard is just put away. Scroll up by touch, and read the headline.
- Right answer: "1 h 30 min with no shade on July 21", as it reads after Enter, or else some sign that
  64.8 isn't in use yet.
- What it did: the field reads 64.8, and the headline "Shade to lie in all day on July 21", which is
  the answer for 45. The findings don't say which latitude they're for. A reload loses the 64.8.
- Dragging the timeline, the model, the doghouse or Date by touch doesn't apply it either, though
  the page responds to each. The same drags with a mouse do, and so does a tap on a button. A typed
  longitude is left unused in the same way.

### For the owner to decide

1. **A clock that's turned on but never set can promise shade at the wrong hours.** On the example,
   turn it on, leave it at longitude 0 on UTC, and give 17:30–20:00. The page says "Shade to lie in
   while the dog is out", with no request to check the clock, while Yard shows Minneapolis. By that
   town's clock, the dog has 1 h 9 min with none. README.md gives these starting values. Should the
   page ask for a place before it judges the hours out?
2. **The download gives its findings without saying where anything goes.** Take the example with its
   doghouse 3.5 m from the left and 1.8 m from the front. With the cloth from the back, the download
   says "Shade to lie in all day". From the front, it says "5 h 7 min with no shade", and only that
   finding differs. Both say that the doghouse has 10 cm to spare, but not where it stands. Should
   it give the cover's side and the doghouse's place, for whoever builds from it?
3. **When the doghouse blocks the gate, the advice on shade can't work.** The page says "Try two
   together, or a wall", though no shade counts until the doghouse is moved. The weak spots card does
   say so. Should the suggestion point there?

       {"house":"gabled","house_left":90,"house_front":0,"cover":"dense_cloth","cover_reach":600}
