# Reviews

## 2027-01-09, at 9ba6d1d

Two small bugs, neither of which loses anything. Nothing broke a rule of SPEC.md.

### What was tried

All of it was on the built page, in Chromium.

- Some 3,900 random steps in 21 games. The chart, weeding's plants, notice and question, and the
  parents of each seed were compared with a model written apart from the code. So were the genes,
  marks and "At best" in some 700 plans. No chance was above the true one, though none was exact.
- Double presses on Dig up by mouse and touch, and repeated Enter on seven buttons. A rosette won
  on a ride. The chart's last page as its list shrinks. Dark mode, and weeding five of the longest
  names on a phone.
- Seventeen odd names, with a reload after each. Saves that were cut short or empty, and full storage.
- A second tab, with the first frozen, in the back/forward cache, or made to miss a save.
- 3,000 families, where each of four presses took under 0.2 seconds.

### Bugs

1. **A tab that's behind can refuse a press for a false reason, and stay behind.**
   - Input: in a new game, press Wait a day. Have the tab miss a save in which a cutting of Moon
     Cushion is in pot 1, as `save_unheard` in game.tests does. Press Plant in plot 1.
   - Right answer: the cutting appears, with "The garden had changed in another tab…". README.md says
     that a press in such a tab "does nothing but bring it up to date, and says so", and Take a
     cutting does that.
   - What it did: it said "The pots are empty. Take a cutting first.", and went on showing empty pots,
     on a second press too. Likewise Dig up says "All three pots are full", and Plant at Cloud Gate
     says "This bed is full", when only the old garden was so. Both advise composting something.
   - The missed save was staged. A tab that was really frozen or cached caught up by itself.
2. **A name of which nothing shows is accepted.**
   - Input: in Family notes, paste U+2800, the blank Braille cell, and press Rename.
   - Right answer: it's refused, as README.md says of a name when "none of it shows".
   - What it did: it saved the name. The bed's tag, the selected plant's heading and the family's name
     in the chart were all blank.

### For the owner to decide

- **Compost takes Dig up's place on a phone.** At 360 and 375 pixels, by touch, Compost is under the
  finger as soon as the plant is dug up. A quick double tap is ignored, but a second tap 0.55 seconds
  later composted the plant, with no question and no visible notice. The last of a family is still
  protected.
- **New game in a tab that's behind erases a garden that it never showed.** A tab on day 1 asked its
  usual question, and a yes erased the other tab's day 3 garden and its seedling. README.md exempts
  New game from the check, though "How to play" doesn't.
- **A save that can't be read can't be had back from the page.** It's announced, and kept in the
  browser's storage as "garden.unread", but only the browser's tools can reach it.
- **"Nothing to weed here." can be said of a plain plant.** Ride to Cloud Gate in a new game, and weed.
  Ghost Velvet isn't lovely there, but stays as the last of a wild family, and the notice doesn't say so.
- **"The plant's own" can be two kinds of weather.** A seed of Ghost Velvet and Meadow Button has
  silver from fog and from sun, which between them cover the line. Its notes call silver its own, though
  each of its seeds gets only one of those genes.
- **The name box cuts a long name short without a word.** "Lady Margaret of the Summit", pasted, became
  "Lady Margaret of the Sum". It also stops at 12 of 🌸, though a name may have 24 characters.

## 2027-01-09, at 78b368d

A second look, where the first didn't. Two more bugs, both in what's shown, and neither loses
anything. Nothing broke a rule of SPEC.md. The first review's findings weren't tried again.

### What was tried

All but the last was on the built page, in Chromium.

- Exact chances, which the first review never met. 320 plans gave 67 of them, and each equalled a
  count of the 256 seeds. One "15 in 64" was sown 401 times and won 79, where 94 is expected. That's
  within chance.
- Each drawn leaf's cushion, silver and frills against the save, over 700 random presses.
- Games played in the builds of d2870d8 and 3d8753d, and carried on in today's.
- Blocked storage, an unreadable save with New game or with full storage, and a browser that was
  closed or killed. Two live tabs pressed at the same moment 40 times, and always ended up agreeing.
- Tending and renaming by keyboard, Enter held down, double taps on the Cross menu, and names that
  are typed through an input method or read right to left.
- High contrast, a 24-pixel default font on a desktop, and phones at 320 pixels and on their side.
  The chart's sorting, and 100 rows to a page.
- slow/planted_mistakes.py from a fresh clone, as the ticket asks. It caught 73 of 73, in 21 minutes.

### Bugs

1. **In high contrast, the chart shows all four charms for every planting.**
   - Input: open a new game with forced colors on, as a Windows contrast theme has them. This was
     Chromium's emulation of `forced-colors: active`, light and dark. Look at Orchard Star's row.
   - Right answer: at Orchard Halt, Frills and Flowers are marked, and Cushion and Silver aren't.
     That's how it grows there, and reading charms off the chart is how the game is played.
   - What it did: all four badges were drawn alike, in every tried cell and in the selected plant's
     panel. Likewise five full hearts stood beside "Your best so far: 1 of 5", and the sign's Cold,
     Fog and Sun had no pips. In the light theme, the selected plant's tag was white on yellow.
2. **An invisible character in a name can turn the page's own sentences backward.**
   - Input: in a new game, paste "Rose" and U+202E, the right-to-left override, in Family notes.
     Press Rename, close the notes, and take a cutting.
   - Right answer: the ticket reads "Rose is aboard. Choose a stop on the line with very different
     weather." README.md allows an invisible character in a name, and the rest isn't the name.
   - What it did: it showed "Rose.rehtaew tnereffid yrev htiw enil eht no pots a esoohC .draoba si".
     The Cross menu showed such a family as "Rose1 tolp ni". Plain Hebrew names were fine.

### For the owner to decide

- **A killed browser loses the latest moves without a word.** Days 3 to 10 were played 1.5 seconds
  apart, and Chromium was killed 15 seconds after the last. It reopened on day 2. Closing it properly
  lost nothing. `stet doc -v storage` says that a minute can go this way, but README.md says only
  that the game is saved as you go.
- **Compost is also under the Cross menu on a phone.** At 360, 390 and 412 pixels, with the menu open
  downward, tap the first partner's "At best", and tap there again 0.6 seconds later. The seed is made,
  and then the selected parent is composted unasked, with only the seed's notice showing. A tap within
  0.3 seconds is ignored. It's the first review's Dig up case by another way, and on wider phones.
- **The notes can say "It may be the plant's own" when the planner's reasoning has ruled that out.**
  Try Moon Cushion at Orchard Halt, Fern Bridge and Cloud Gate, and cross it there with Ghost Velvet.
  Try the seed there and at the Summit. Its cushion gets that sentence, beside "cold + ?". But Ghost
  Velvet has shown that it has no "always" to give, and no other gene covers the line with cold.
- **A failed save is announced only once.** With storage full, take a cutting and dismiss "Your
  changes couldn't be saved on this device." Two more moves weren't saved either, and nothing said so.
- **New game doesn't clear a save that can't be read.** The warning goes after Start over, but a reload
  brings it back until a move is made.
