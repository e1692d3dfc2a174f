# Gardens Along the Tramline

This is a gardening game in a web page. You're the conductor of a mountain tram, with a flower bed
at each of five stops. The same plant grows differently in different weather, so you carry cuttings
up and down to learn which of its charms are its own, and which belong to the altitude. Then you
cross plants, until you have a family that's lovely at every stop.

To start it, run this in the project's folder, and open http://127.0.0.1:8080. It needs Stet and
node 22.

    stet run --watch

## A first experiment

A new game opens on day 1 at the Summit. If you've played before, press **New game** and then
**Start over**. Moon Cushion is selected in plot 3, and it has three charms: Cushion, Silver and
Flowers. Will it keep them lower down?

1. Press **Take a cutting**. The cutting appears in pot 1, and the tram says "1 of 3 pots aboard".
2. Press **Cloud Gate** on the map. It's day 2, and the yellow ticket says "Moon Cushion hasn't been
   tried at this stop. You could plant it here."
3. Press **Plant here** in plot 1. The plant's panel says "4 leaves from Summit".
4. Press **Wait a day**. It's day 3, and a notice says "Moon Cushion at Cloud Gate: Cushion,
   Silver." The panel adds "4 leaves from Cloud Gate", and the chart gains a picture.
5. Press **Family notes**. Of Flowers, they say "It belongs to the altitude, and may come where it's
   sunny." Of Cushion, they say "Seen at each of the 2 stops tried. It may be the plant's own."
6. Press **Close**.

## A first cross

Go on from there, with Moon Cushion still selected. Its neighbor, Ghost Velvet, has frills.

1. Press **Cross with…**. The menu offers one partner.
2. Press **Ghost Velvet in plot 3**. A notice says "A new family! The seed of Morning Bell is in
   pot 1."
3. Press **Plant here** in plot 5. The panel shows Morning Bell, and "Moon Cushion × Ghost Velvet".
4. Press **Wait a day**. It's day 4, and a notice says "Morning Bell at Cloud Gate: Cushion, Silver,
   Frills. Lovely!" Morning Bell now heads the chart, and the ticket begins "Morning Bell has been
   lovely wherever you've tried it."

Every seed of this cross is lovely at Cloud Gate. To see how yours does elsewhere, carry it to the
other stops.

## The rules of play

### Families, charms and genes

- A *family* is one wild plant or one seedling, with all the cuttings that descend from it. There
  are five wild families, one from each stop. The others are *bred*.
- The four *charms* are a cushion's shape, silver, frills and flowers. Any three make a plant
  *lovely*.
- A family that has been seen to be lovely at all five stops wins a rosette. One that has shown
  every charm at all five wins gold.
- A family has two genes for each charm. Each gene brings the charm always, never, or with one kind
  of weather. The stronger of the two decides, so two fickle genes can cover for each other.
- It's cold at Cloud Gate and the Summit, and warm at Orchard Halt and Fern Bridge. It's foggy at
  Fern Bridge and Cloud Gate, and sunny at Orchard Halt, Larch Meadow and the Summit.
- The weather changes neither the petals' colors nor a leaf's breadth.
- A family's genes and parents never change.

### Days and growth

- Press a stop on the map to ride there. Each stop on the way takes a day, and so does Wait a day.
  Nothing else takes time or moves the tram.
- A plant in a bed grows four leaves a day, in the form that its genes take at that stop. Its older
  leaves stay as they were, until the oldest drop beyond 24. A plant in a pot rests.

### Tending

- Each bed has five plots and the tram has three pots, and each of those holds one plant. They're
  numbered from 1, and the ticket and the menus call them by those numbers.
- You can tend the pots and this stop's bed. Press a plant to select it.
- All tending waits for the tram to stop, and that includes weeding and a planned cross.
- Dig up puts a plant in a free pot, and a press on an empty plot plants a pot. Moving a plant
  changes nothing about it.
- A cutting or a seed needs a free pot, and each parent has to be in this bed with eight leaves or
  more. It costs the parents nothing.
- A cutting has exactly its parent's genes, and four leaves like its parent's newest.
- A cross takes two plants, and gives the seed of a new family. Of each pair of genes, the seed gets
  one from each parent, by chance.
- Any plant can be composted, except the last of a wild family. The last of a bred family goes only
  after you say yes, and that family is then *lost*.
- A move that's refused changes nothing, and the page says why.

### The chart and the notes

- A family is *tried* at a stop once one of its plants has been in that bed as a day passed. The
  five wild plants count as tried where they start. Nothing on the page gives away a planting that
  hasn't been tried.
- The chart has a row for each family that has been tried, and shows its form at each tried stop.
  There are ten rows to a page, and lost families are hidden until you ask for them.
- A row's score is how many of its plantings are lovely, and the hearts are the best score.
- Press a family's name in the chart for its notes. They call a charm the plant's own once it has
  shown at all five stops. That needn't mean an "always" gene, since fog and sun together cover the
  line too.
- They say that a charm belongs to the altitude once it has shown at one tried stop and not at
  another. They then name the weathers that could explain it, given two genes.

### The yellow ticket

The ticket suggests what to do next, in a sentence or two. It names the plant that it means,
whichever is selected. If a full bed, full pots or a small plant is in the way, it says what to do
about that first. While the tram moves, it asks for nothing.

### Weeding

- Weed this bed composts each plant in this bed whose family the chart shows as not lovely at this
  stop. Its old leaves don't count, and nor do other stops.
- A plant whose family hasn't been tried here stays, however it will turn out, and whatever the
  planner can deduce.
- If all of a wild family's plants would go, the one in the highest-numbered plot stays. The notice
  doesn't mention it, but How to play does.
- If weeding would take the last plants of any bred families, one question names them all. A no
  weeds nothing, and so does a yes if another tab has changed the garden since.
- One notice names what went, in the order of the plots, or says "Nothing to weed here." The other
  plants keep their plots, and the chart keeps its plantings.

### Planning a cross

Press Plan a cross, by the chart or in a family's notes, to see what two living families could give.
The page reasons from your plantings and from who is whose parent, and from nothing else. A
deduction isn't a planting, and planning changes nothing until you make the cross.

- For each charm, a family has one of the 21 pairs of always, cold, warmth, fog, sun and never. A
  pair is struck out if it disagrees with a planting, if the family's parents couldn't give it, or
  if it couldn't have given one of the family's seedlings. That's repeated until nothing more goes.
  Lost families count, and two parents are treated separately, even if they're one family.
- The notes give "cold + fog" if one pair remains, "sun + ?" if all that remain share that gene, and
  otherwise "? + ?".
- A *possible seed* takes, for each charm, one gene from a remaining pair of each parent. A charm at
  a stop is marked Sure if every possible seed shows it, and Never if none does. Otherwise it's
  Likely if all of one parent's remaining pairs show it, and else Unknown.
- "At best" is the most stops at which any one possible seed is lovely. The Cross menu gives it too.
- A prize has "no chance" if no possible seed wins it. Otherwise its chance is the lowest that the
  parents' remaining pairs give, with "at least" unless all their genes are known, or "not known" if
  that's zero. Gold counts as a rosette.
- Make this cross uses each family's lowest-numbered plant that's fit to be a parent, or the lowest
  two for one family. If it can't, it says all that's missing.
- From the chart, the planner opens on the last pair that was chosen since the page loaded. From a
  family's notes, it opens with just that family.
- It lists the pair's seedlings, whichever was the mother, newest first and ten to a page.

### Names

- You can rename a family in its notes. A name has 1 to 24 characters, less the spaces round it, and
  some of it has to show.
- A family can't be given a name that another has, living or lost. The refusal shows beside the box
  and quotes the other's spelling, and what was typed stays there. A family can be renamed to its
  own name, to change its capitals.
- Two names are the same if they differ only in capitals, or in how many spaces are between their
  words. Capitals go by Unicode's default rules, in which ß is ss, and any kind of space is a space.
- Seeds are named in a fixed order. One whose name is taken gets the first free one after it, so a
  cross is never refused over a name.
- An old save may have two families of one name. It opens as it is, and either can be renamed.
  Neither can respell the name while the other still has it.

### Saving

- Each move is saved in the browser at once. One that's two seconds old outlasts a killed browser.
- A game from an earlier version opens as it is.
- A tab is *behind* if it has missed another's moves, as a frozen one can. There, any press that
  would make a move, ask about one or be refused only brings the tab up to date, and says so.
- New game is the exception. After you say yes, it erases whatever is saved, even moves that this
  tab hasn't shown.
- If a save can't be read, the page opens on a new garden without asking, and says so. The first
  move copies the old save to "garden.unread" in the browser's storage, or leaves it where it is if
  an earlier version saved it.

### Presses, notices and colors

- A press can put another button under your finger. So Compost, Weed this bed and the yes to a
  question silently ignore a press that's within two seconds and 24 pixels of one on anything else.
  Any other press counts at once, and so does a key.
- The day's news and refusals come as notices. They hang in the sky of the stop's picture, or at the
  top of the window once that has scrolled away. With the page scrolled to the top, none covers the
  ticket, a stop's button or Wait a day, and no button moves for one.
- While a dialog is open, notices have a strip of their own above it, so that none covers its
  buttons. The newest comes first, and the strip scrolls if they don't all fit.
- Wait a day keeps its place as the days pass.
- On a phone the bed has two rows, and the stop's own ground runs behind both.
- In high contrast, the words and the buttons take your colors, and the pictures keep their own. A
  lit charm is still a colored disc, a lovely planting has a thick border, and hearts and pips are
  full or hollow.

## What is proved, and what is only tested

The proofs cover what the game decides, such as which row, finding, advice or forecast is chosen,
and not how that's drawn or put into words. "The rules" below are the rules of play above.

### Proved

These hold of the code in site/src/rules, for every garden and every move.

- **Genes.** Charms, their strength, loveliness, petals and breadth follow from the genes and the
  weather, as the rules say.
- **Days.** Plants grow and rest as the rules say. Only a passing day changes the date or moves the
  tram, which goes one stop at most.
- **Tending.** Moving, taking a cutting, crossing and composting are allowed just when the plants
  and places are as the rules require. Each gives what the rules say, and disturbs no other plant.
  When one is refused, nothing changes, and the reason is true.
- **Families.** A cross adds one family, whose recorded parents are the two that were crossed.
  Nothing else adds one, and only composting and weeding lose one. No wild family dies out, and no
  move changes a family's genes or parents.
- **The chart.** It has just the tried plantings, each in its true form, and one row for each family
  that has any. The scores, the hearts and the rosettes follow from those as the rules say.
- **The notes.** They call a charm the plant's own, or the altitude's, just when the rules say. They
  name just the weathers that could explain it, which include the real cause wherever it was seen.
  With all five stops tried, only the real ones are left.
- **Untried plantings.** The page is told how a family looks only where it has been tried.
  However the untried plantings would turn out, the chart, the notes, the advice and the planner's
  answers are the same, and weeding takes the same plants.
- **The ticket's advice.** A plant that it sends you to use is one that you have, and is where it
  says. When it says that a family is untried here, or lovely wherever it's been tried, or that
  you've won a rosette, the chart agrees. It suggests planting only with a plot free, a cutting or a
  cross only with a pot free, a cutting from a plot only if that plant can give one, and crossing a
  seedling only while you have one.
- **The ticket's ways to make room.** It calls a bed or the pots full only when they are. Its way to
  make room isn't refused, and never picks the last of a family to compost. It says to ride on for
  room only if another stop has a free plot. It leaves you to choose what to compost only when every
  plot and pot is taken, and then a plant within reach can go.
- **Weeding.** It takes just the plants that the rules say, and never one that's lovely here, in a
  pot or in another bed. With none to take, it changes nothing. It reports just the plots that it
  emptied, once each and in order. The families that it's said to lose are just those that it would
  leave with no plant.
- **Deduced genes.** A pair is struck out just when the rules say, and a family's true pair never
  is. A gene is named just when every remaining pair has it.
- **Forecasts.** Each mark, "At best" and chance is what the rules say. No real seed contradicts a
  Sure, a Never, "At best" or "no chance", and where a mark is Likely, one parent really shows the
  charm. Counting the 256 ways that the genes can fall, the true chance is never under an "at
  least", and equals a chance that's given without it.
- **The planner's choices.** It offers just the living families, and lists just the pair's
  seedlings, in order. It finds plants to cross just when this bed has two that are fit and a pot is
  free, and takes the lowest-numbered. Otherwise it gives at least one reason, and each is true.
- **Names.** Renaming is refused just when the rules say, and otherwise gives just that family the
  name that was typed. No other move changes a name, and none gives a family one that another has. A
  seed gets the first free name, counting from its own turn.
- **Panics.** Moving, taking a cutting, crossing, composting, weeding and renaming never panic. Nor
  does working out the rows, the findings, the advice, the genes, the marks, the best or the
  chances. For the rest, such as passing a day, the proofs are about calls that return.

The types allow only three pots, five plots to a bed and one plant to a place. The compiler lets
only rules/garden.stet name a family's genes, or work out a form from them.

Three things are also proved of the page, by Stet's experimental model of one.

- A save that can be read is replaced by a new game only after a yes to "Start a new game?".
- The last plant of a bred family is composted or weeded out only after a yes.
- The game shows no notice, and asks no question but New game's, without first checking whether the
  tab is behind.

### Checked as it runs

- A save counts as unreadable if it breaks a rule of the garden. That includes a plant with no
  family, a sixth wild family, a seedling with genes that its parents couldn't give, and a leaf from
  a planting that isn't on record.
- A move is made only if the saved garden is the one that's showing. The compiler lets nothing but
  New game save without that check.
- A bed is weeded only if the garden is still the one in which the button was pressed.
- Each time that a leaf is drawn, its planting has to be on record.

### Only tested

- **Words and pictures.** All that's drawn or written is only tested, and so is passing the right
  plant or family from a button to the rules. That includes each leaf's form, which rows are on
  screen, and the numbers on plots and pots. The chart's first page, the hearts and the day's news
  are compared with a plain model in up to 20 random games.
- **The two examples above.** A test follows them press by press, and another tries every seed.
- **Genes.** Tests cover the wild plants' genes, and each stop's exact weather beyond which kinds
  are strong. They show that seeds of one cross differ, that a seed can get either gene of every
  pair, and that the 256 ways are equally likely. They show that the game can be won, even with
  gold, but not by a wild plant or a first cross.
- **Tending.** Tests cover how planting and digging up find a pot or a free plot, and their
  refusals. They also cover waiting for the tram to stop, and naming the right family in a question.
- **Untried plantings.** A view could get at one in a roundabout way, such as by passing a day in a
  copy of the garden, or by reading the saved text. So the page is opened on two gardens that differ
  only in their hidden genes. Its words, notes and news are compared in up to 12 random games, the
  planner and the Cross menu in six, and its drawings and weeding in one garden.
- **The ticket.** Its words, such as that a plant is lovely here, are held against the garden in 200
  random games. Which advice comes first is tested by example, and so is what it says on a ride.
- **Weeding.** It's compared with composting by the chart, one plant at a time, in 30 random games.
  Tests also cover its notice, and that its button is 14 pixels or more from every plot and pot.
- **The planner.** The remaining pairs, the marks, the best and the chances are compared with plain
  models that grow every seed, which also show that no pair is listed twice. Tests cover "cold +
  cold" as against "cold + ?", a chance's lowest terms and the order of the living families. They
  show that it gives every reason why a cross can't be made, and that planning saves nothing.
- **Names.** Tests cover the order of seeds' names, which names are the same, and which characters
  show.
- **Saving.** Tests cover reloading, two tabs at once, and carrying on an earlier version's save. A
  move of each kind outlasts a real Chromium that's killed two seconds later.
- **A tab that's behind.** Tests show that the check is right, and that such a tab says just that.
  They also cover the refusals in the Cross menu and the planner.
- **Second presses.** They're tried by finger and mouse, after a press on a button, a menu, a dialog
  or a notice.
- **Layout.** The page is fitted to a phone with the longest names. Notices are tried in 33 windows
  from 360 by 320 pixels to 1920 by 1000, as the page scrolls, and over every dialog. The date is
  tried on six days at 72 widths.
- **High contrast.** On five screens at two widths, light and dark, each state of an element has to
  change its pixels at least three quarters as much as in the ordinary colors. All the words have to
  have a contrast of 4.5 to 1.

## Limits

### Browsers and screens

- Stet's pages are experimental, and the game has been tried only in Chromium. High contrast has
  been tried only in Chromium's emulation of it, and notices were left out of that.
- What the rules say of notices, and of Wait a day's place, holds at widths from 360 pixels. Wait a
  day keeps its place up to day 999.
- A browser without CSS anchor positioning puts notices at the foot of the window.
- At 360 pixels, a very wide name is cut off in a pot.
- On a phone, three quick notices can cover a plot until they fade.

### Saves

- A killed browser may lose a move from the last two seconds, or an older one if the disk has
  stalled. A power cut hasn't been tried.
- After a crash, the page may show an older garden for a moment before the latest comes back. A move
  that's made in that moment is replaced by it.
- The copy that outlasts a crash is in IndexedDB. A browser that refuses that can still lose a
  minute of moves, and a private window keeps nothing once it's closed.
- The first move in an earlier version's game saves it in a new place. The old save is left alone
  and never shown again. So reload any tab that's still on an earlier version, since from then on it
  has a separate game.
- The two saves share about 5 MB, which holds a game of some 6,000 families twice over.
- A failed save is announced only once.
- The page has no way to bring back a save that can't be read. New game doesn't clear such a save
  until a move is made.
- Passing a day panics if a save has been edited to the last day, 2^56.

### Names and notes

- Names that only look alike count as different. They may differ by a Cyrillic о for a Latin o, by
  an invisible character, or by an accent that's typed apart from its letter.
- A name of only U+2800 is accepted, though it shows as nothing. U+202E in a name turns the rest of
  a sentence backward.
- The name box cuts a long paste short, and stops at 12 emoji.
- The notes' sentences go by that family's plantings alone. So "It may be the plant's own" can stand
  where its deduced genes rule that out.

### Speed

The planner's speed is measured only by hand. With 300 families, in four kinds of pedigree, the
notes, the Cross menu and each step of a plan were drawn within 0.2 seconds. With 3,000 families it
took 0.7 seconds.

## Working on the code

    stet test            # runs the tests, some of which need Chromium
    stet test --scripts  # also runs test/, which drives the built page in Chromium
    stet prove           # proves the claims
    stet release         # writes the site to site/dist

To check the checks, `slow/planted_mistakes.py` plants each mistake from slow/mistakes.txt in a copy
of the project, and fails unless it's caught. That takes some 30 minutes, so the gate doesn't run
it. It first sees that each check passes with nothing planted. A run that's cut short is marked
UNSURE, which isn't a catch.

| In site/src | What it has |
|-|-|
| rules/ | Stations, genes, plants, the garden, weeding, the chart and the advice, with no vars or views |
| rules/, for the planner | deduction (the genes), forecast (the marks and the best), odds (the chances) and pairing (which plants) |
| rules/, behind the odds | worst_match (the search), tallies (how it counts), true_odds (what it has to find) and tally_lemmas (the proof) |
| game.stet | The moves, riding included, and the check for a tab that's behind |
| saves.stet | Where the garden is saved, and which save is shown |
| news.stet | The day's news and its prizes |
| lookups.stet | What the views look up in the garden |
| tending.stet | The selected plant, and what the buttons do with it |
| presses.stet | The guard against a second press, which covers a new button only if it has the class `costly` |
| words.stet | What the ticket, the notices and the questions say, and the words that views share |
| views/ | The map, the stop, the tram, the chart and the dialogs |
| art/ | The SVG. Plants are drawn leaf by leaf from their genes, in botany.stet and plants.stet |
| helpers.tests, rules/breeding.tests | The steps and the gardens that tests share |

The page uses Stet's look, icons, dialogs, menus, toasts and tooltips, and extra/data_table for the
chart, the forecast and the seedlings. It leaves out extra/sortable, since plots and pots are fixed
places and not a list to put in order, and extra/zoomable, since the whole mountain fits on the
screen. The planner's parents are chosen from plain selects and not widgets/combobox, since at most
28 families are alive. Notices are placed by site/notices.css, and not by widgets/floating, whose
panel would move back over the stops to fit in a short window.
