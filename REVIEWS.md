# Reviews

## 2027-01-09, at 9ba6d1d

Two small bugs, neither of which loses anything. Nothing broke a rule of SPEC.md.

### What was tried

All of it was on the built page, in Chromium.

- Some 3,900 random steps in 21 games. The chart, weeding's plants, notice and question, and the
  parents of each seed were compared with a model written apart from the code. So were the genes,
  marks and "At best" in some 700 plans. No chance was above the true one, though none was exact.
- Double presses on Dig up by mouse and touch, and repeated Enter on seven buttons. A rosette won
  on a ride. The chart's last page as its list shrinks. Dark mode, and weeding five of the longest
  names on a phone.
- Seventeen odd names, with a reload after each. Saves that were cut short or empty, and full storage.
- A second tab, with the first frozen, in the back/forward cache, or made to miss a save.
- 3,000 families, where each of four presses took under 0.2 seconds.

### Bugs

1. **A tab that's behind can refuse a press for a false reason, and stay behind.**
   - Input: in a new game, press Wait a day. Have the tab miss a save in which a cutting of Moon
     Cushion is in pot 1, as `save_unheard` in game.tests does. Press Plant in plot 1.
   - Right answer: the cutting appears, with "The garden had changed in another tab…". README.md says
     that a press in such a tab "does nothing but bring it up to date, and says so", and Take a
     cutting does that.
   - What it did: it said "The pots are empty. Take a cutting first.", and went on showing empty pots,
     on a second press too. Likewise Dig up says "All three pots are full", and Plant at Cloud Gate
     says "This bed is full", when only the old garden was so. Both advise composting something.
   - The missed save was staged. A tab that was really frozen or cached caught up by itself.
2. **A name of which nothing shows is accepted.**
   - Input: in Family notes, paste U+2800, the blank Braille cell, and press Rename.
   - Right answer: it's refused, as README.md says of a name when "none of it shows".
   - What it did: it saved the name. The bed's tag, the selected plant's heading and the family's name
     in the chart were all blank.

### For the owner to decide

- **Compost takes Dig up's place on a phone.** At 360 and 375 pixels, by touch, Compost is under the
  finger as soon as the plant is dug up. A quick double tap is ignored, but a second tap 0.55 seconds
  later composted the plant, with no question and no visible notice. The last of a family is still
  protected.
- **New game in a tab that's behind erases a garden that it never showed.** A tab on day 1 asked its
  usual question, and a yes erased the other tab's day 3 garden and its seedling. README.md exempts
  New game from the check, though "How to play" doesn't.
- **A save that can't be read can't be had back from the page.** It's announced, and kept in the
  browser's storage as "garden.unread", but only the browser's tools can reach it.
- **"Nothing to weed here." can be said of a plain plant.** Ride to Cloud Gate in a new game, and weed.
  Ghost Velvet isn't lovely there, but stays as the last of a wild family, and the notice doesn't say so.
- **"The plant's own" can be two kinds of weather.** A seed of Ghost Velvet and Meadow Button has
  silver from fog and from sun, which between them cover the line. Its notes call silver its own, though
  each of its seeds gets only one of those genes.
- **The name box cuts a long name short without a word.** "Lady Margaret of the Summit", pasted, became
  "Lady Margaret of the Sum". It also stops at 12 of 🌸, though a name may have 24 characters.
