# Tournament Wall Sheet Builder

A page that makes the printed sheets for a day of head-to-head dog agility on twin courses: pool
tables, knockout brackets, a podium, a start list and a running order. The result boxes are left
blank for a pen, and each says where its dog goes next, by race number and page.

It runs in the browser with no server. It's written in Stet, whose pages are experimental, and has
only been tried in Chromium.

## Using it

    stet run --watch    # serves it at http://127.0.0.1:8080
    stet release        # writes the site to site/dist

1. **Entrants.** Paste a list from an email or a spreadsheet. Its order is the seeding, so drag the
   dogs into order, or shuffle them. A dog's size can be pasted with it, or set in the list.
2. **Blocks.** Start from a format, or add pools, knockouts and podiums. Say which places feed each
   one, as in "1st to 2nd in Pools". The blocks size themselves, and point out what looks like a slip.
   Tick "Save for last" to finish the other blocks first.
3. **Event.** Name the day, and choose English or Swedish sheets, A4 or A3, and a starting time.
   Turn on "Race by size" to give each class a draw of its own.
4. **Print.** Click a sheet to read it closely, or to print just that one.

The plan is kept in the browser, and File saves a copy. Changes can be undone until the page is
reloaded, or another tab changes the plan.

## Reading a list

Each row is a dog, its handler and its size. These rules are for "Paste a list", "Edit" and a dog that's
typed in alone.

- **Numbering** at the start of a line is left out. That's "12." or "12)", a number in a cell of its own, or a
  leading •, * or - with a space or a tab after it.
- **Separators.** Numbering, and tabs or semicolons at either end of a line, don't decide which separator is
  used, and don't end up in a name. A tab between two other pieces of text always splits the line. Otherwise
  the separator is the first of `;`, `,`, ` – ` and ` - ` that gives the line a size, or else the first that
  it has.
- **Headings.** An unnumbered first row is headings if either of its first two cells is Hund, Hundnamn,
  Hundens namn, Namn, Förare, Ägare, Dog, Dog name, Name, Handler or Owner, in any case. So is any unnumbered
  row above the first dog in which each of those cells is #, No, No., Nr, Startnr, Hund, Förare, Dog, Handler
  or blank. Blank cells at the start of the row aren't counted.
- **Quotes.** A cell that begins and ends with double quotes is one cell, whatever separators or line breaks
  it holds, and loses those quotes. Within it, two quotes stand for one, and a line break is a space. Any
  other quote is ordinary text, so `"Bamse" av Ek` keeps its own. A cell can only hold separators or line
  breaks if every quote within it is doubled, as a spreadsheet's are.
- **A row with no dog** is one whose first name comes straight after a blank cell, and straight before a
  size, as in ", Bo, S". It's left out, and the dialog says how many were. With "The handler comes first",
  it's a dog with no handler.
- **"Edit"** adds quotes or a number where a name would otherwise be misread. A list that's used unchanged
  alters no dog, handler or size, whatever the names hold.

**What can still be misread.** The dialog shows only the first dog and the counts, so look over the list.
Here ⇥ is a tab.

- A dog called 007 in a cell of its own is taken for numbering, as in `2⇥007⇥Erik`, and its handler is entered
  instead. Write `2. 007⇥Erik`.
- A number with only a space after it isn't numbering. `1 Zorro, Anna` is a dog called "1 Zorro", just as
  `50 Cent, Cia` is one called "50 Cent". Nor is a number before a weaker separator, as in `1 - Zorro, Anna`.
- A name with a separator in it is split if nothing follows it, as in `Rex, the Great⇥`. Put it in quotes.
- A note that looks like a row with a size can choose the separator, if the row has no size and no tabs, as in
  `Rex;Anna;klass A, B, L`. Put the note in quotes.
- A row with no dog enters its handler, unless the size comes next. So `⇥Bo` is a dog called Bo. With the
  handlers first, so is `Bo⇥⇥S`. A row with only a size is a dog called "S".
- A dog whose handler is called M, after a blank cell, is left out as a row with no dog.
- A first dog called Namn, or one whose handler is called Owner, is taken for headings unless it's numbered.
  Headings in other words, or further down, are entered as a dog.
- `"Bamse" och "Lillen"` loses its outer quotes. A quote that opens a cell by mistake joins the rows below to
  it, if the next quote ends a cell.
- A plan that was edited by hand may have a blank name, or one with a line break or with spaces at its ends.
  "Edit" can't spell those, so they're only kept if the whole list is unchanged.

## Sizes and classes

- A dog is XS, S, M, L or XL, or has no size. In a pasted or typed line, the size is the first cell after
  the handler's that is one of those, or X-Small, Small, Medium, Large or X-Large, in any case. **Other
  cells are ignored.** So "Sigge,, XS" has a size and no handler, and "Loke, M" has a handler called M.
- The start list and the running order show the size of each dog that they name, even with "Race by
  size" off. It's off in a new plan, and then sizes make no difference to the draw.
- When it's on, each size is a class, and neighboring sizes can be joined, as in "XS–M". Dogs without a
  size form the class "No size". A class without dogs is left out.
- The blocks are drawn for each class as if its dogs were the only entrants. So "1st to 4th in Entrants"
  counts within the class, and dogs of different classes never meet.
- The classes run one after another, smallest or largest first, and "No size" last. Race numbers, pool
  letters and page numbers run on through the day. "Minutes to change heights" is added once between
  each class that has races and the next that has.
- Each class starts on a new sheet, and its sheets name it. There's one start list, in which each dog keeps
  its number from the list of entrants, and one running order. Both have a heading where a class begins,
  which is never left alone at the foot of a column.
- Warnings name the dogs that have no size, each dog that's alone in its class, and the classes that a
  warning about a block applies to. The limit of 256 dogs is for the whole day.

## Saving a block for last

- Each block of pools and each knockout has a checkbox, "Save for last". It's unticked in a new block, in
  every format and in plans that were saved before it came.
- A ticked block's races are put off until the other blocks' races have been run. This comes before
  resting the dogs, and "Find a race" still marks each race that a dog may come to with no rest.
- Several ticked blocks share the end of the day, and are woven together. So are the unticked ones before
  them. With "Race by size" on, the ticked blocks come at the end of each class.
- A tick changes only when races are run, and so their numbers and times. The pools, pairings, courses,
  byes and pages stay as they were.
- **A race still comes after the races that supply its runners.** So if a ticked block feeds an unticked one,
  the races that the unticked one waits for can't be last. There rest comes first: they're woven among the
  unticked races, just as if they weren't ticked. The other ticked races still end the day, or their class.
  In "Knockout with a second chance", ticking the knockout saves its semifinals, its race for third and its
  final.

## The rules that it keeps

The next three lists are **proved**, for any entrants and any blocks. The proofs begin once the list of
entrants has been read, and end before the sheets are drawn. What they leave out is in the fourth list.

**The classes.** The claims are in [schedule.stet](site/src/rules/schedule.stet) and
[classes.stet](site/src/rules/classes.stet).

- Every dog is in exactly one class, and no class is empty. Dogs are in the same class if their sizes are
  the same or are joined, or if neither has one. Otherwise they never are.
- Each class gets the draw that its dogs would get as the only entrants, in the order of the list. So dogs
  of different classes never share a race, a pool, a bracket or a podium.
- The classes run in the order that was chosen, with "No size" last. Each class's races have consecutive
  numbers, which go on from the class before.
- With "Race by size" off, there's one draw of all the entrants, whatever their sizes.

**Each class's draw.** The claims are in [draw.stet](site/src/rules/draw.stet),
[stage.stet](site/src/rules/stage.stet) and [running_order.stet](site/src/rules/running_order.stet).

- Each dog in a block of pools is in one pool, and is never alone there. Every pair in a pool meets
  exactly once, and the block has no other races.
- Every qualifying place feeds exactly one position, and no other place feeds any. A position is a line
  in a pool, a lane in a bracket or a place on a podium. A place qualifies if a printed block asks for
  it, and goes to the first such block in the list.
- A block is seeded in the order of its feeds, and within a feed, better places first. Only equal places
  trade seeds.
- Byes go to the highest seeds: nobody starts in an earlier round than a lower seed does, and nobody
  skips more than the first round.
- Within a bracket, each winner before the final goes on to exactly one race, in the next round. A loser
  is out of that bracket, except that the beaten semifinalists meet if there's a race for third.
- Every dog leaves a pool or a knockout with exactly one finishing place, which a later block can ask for.
  In a pool that's its place in the standings. In a knockout it goes by the round in which the dog lost,
  unless the final or the race for third settles it. An entrant's place is its position in its class's list.
- A race is numbered after the races that supply its runners. For a place in a pool, that's every race in
  the pool. Every race has exactly one number.
- A ticked block's races come after all the unticked ones, unless a ticked race supplies an unticked one.
  Even then, a ticked race goes early only if an unticked one waits for it, directly or through other races.
- On a podium, the best dog of the first feed keeps the place that it came with, and no dog is called 1st
  unless it came 1st in what feeds that podium. The other dogs are counted on from there, so they may not
  keep their places: a winner that comes by a later feed isn't 1st.

Pools and knockouts need two dogs. One that gets just one has no races and isn't printed, and the page
warns of that.

**What goes on which sheet, and what the references say.** The claims are in
[wall.stet](site/src/paper/wall.stet), [printout.stet](site/src/paper/printout.stet),
[references.stet](site/src/paper/references.stet) and [paging.stet](site/src/paper/paging.stet).

- Every pool, race, bye and podium place is given to exactly one sheet, once, even in a split bracket. So
  is each line of the start list and the running order, if those are wanted.
- A signpost, such as "→ race 32, p. 3 (Main cup)", names the race, pool or podium place where its dog goes
  next. It adds the page and the block if they differ from its own. It never sends home a dog that's
  expected somewhere, or sends on one that isn't.
- A caption, such as "2nd in pool C, p. 2", names the race or the pool that its dog comes from, and the page
  if that's another. The running order names the page on which each race's result is written.
- No sheet of pools, brackets or podiums has two classes on it. A reference uses the whole day's race and
  page numbers.
- The room given to each pool, bracket, podium or list stays on its sheet, and clear of the others.

The proofs stop short of these, which are **only tested**:

- **Reading a pasted list,** which decides who the entrants are. [list_reader.tests](site/src/rules/list_reader.tests)
  draws tables, spells them with every separator and numbering, and expects their dogs back. It also writes
  drawn names out as "Edit" does, and reads them again.
- **The drawing:** that each name, number and reference is printed in the right box, and whole.
  [steward.tests](site/src/sheets/steward.tests) reads the drawn sheets as a steward would,
  and follows every reference there and back: in each format, in a dozen tangled plans and with 256 dogs.
  On days that are raced by size, it checks that none leads out of the class that its sheet names.
  [sheet.tests](site/src/sheets/sheet.tests) checks that only typed names are cut, and where, and that no box covers a heading.
  [bracket_panel.tests](site/src/sheets/bracket_panel.tests) measures the spaces for names in Chromium.
- **That the page doesn't crash.** The proofs say what an answer is like, and not that there always is one.
  That a sheet only asks for what's in the draw, and that nothing is taller than a sheet, are checked as
  the page runs. Tests make the draws and the references of generated plans.
- **That the place given for losing in a round is the right one,** such as 5th for a quarterfinal. This
  decides who qualifies. A test plays generated days and every format through, dog by dog, and compares each
  dog's place with its results.
- **Who meets whom in a bracket.** A test shows that the best seeds are kept apart for as long as they can be.
- **The definitions that the claims share with the code,** where one slip would change both. They say which
  places a feed covers, how places rank as seeds and which of them tie, which round a match is in, which
  matches feed which, and, in the rule for ticks, which races a race waits for.
- The words in a reference, the pools' letters, the numbers below a podium's top step, and what a signpost
  says to a dog that has finished.
- That pools are even in size and no larger than was chosen, who has which course, rest between races, and
  keeping pool mates apart in a knockout or in later pools. That no pool mates share a later pool, if only
  1st and 2nd go on, is tried at every size that there can be.
- That a tick leaves the pools, pairings, courses, byes and pages as they were, how the ticked blocks
  are woven with each other, and that a ticked race that has to run early is woven in as if it weren't ticked.
  [printout.tests](site/src/paper/printout.tests) and [running_order.tests](site/src/rules/running_order.tests)
  compare generated days with and without ticks.
- The classes' names, the sizes and headings in the two lists, and that no heading ends a column.
- The warnings, "Find a race" and its "No rest" marks, the start times, the figures, saving and undo.
  [race_finder.tests](site/src/editor/race_finder.tests) measures the cells of "Find a race" at 15 widths.

The Swedish hasn't been read by a native speaker, and printing was checked as PDF, not on paper.

## Where the brief was silent

- Results are written on the paper, and never entered. How to break a tie in a pool is up to the club.
- Places in a block of pools mean those places in every pool. A block is fed only from above it, and if
  two ask for the same place, the higher one gets it. A block that isn't printed takes no place, so a
  later block can have its one dog.
- An earlier feed is seeded above a later one, and a better place above a worse. Equal places go by
  pool letter. In a knockout they trade seeds to put off a rematch between pool mates, which may decide
  who has a bye. In a block of pools they trade until no trade of two would leave fewer pairs of former
  pool mates together. So if only 1st and 2nd in one block of pools feed it, and it makes two pools or
  more, none are together. Pool mates are places in the same pool, since who else has met isn't known
  beforehand.
- A second chance may open with a rematch, since nobody knows beforehand who will lose.
- In a knockout, the better seed's side keeps the red course. Only pools alternate.
- Dogs that go out in the same round share a place. So without a race for third, "1st to 3rd" is four
  dogs.
- A podium counts from the place that its top dog has in whatever feeds it, and then on by one for each
  dog, whichever feed it came by. The page warns of a shared top step only if that's 1st place.
- Pools and cups are woven together to rest the dogs. Where a dog may still have to run twice in a
  row, "Find a race" marks it.
- A handler gets one warning for the whole day, which names every race in which both dogs are sure to be hers, however the
  results fall. So the winner of a race between two of her dogs counts as hers, and so does each place
  in a pool that has no other dogs.
- If the handlers come first, the size is looked for after the dog's name.
- A joined class is named by all the sizes that were joined, even if no dog has one of them. "New event"
  turns "Race by size" off, and forgets its settings.
- A class that has no races has a heading in the start list, but none in the running order. A class that
  runs on into another column isn't headed again.
- A feed offers the places that any class has. A new feed starts with those that the largest class has left.
- In "Paste a list" and "Edit", Escape asks before it discards text that has been changed. Cancel never
  asks.
- A plan that was edited by hand may give its dogs and blocks any distinct ids.
- "Find a race" shows each name, handler and number whole, on more lines if need be, in any window from 390
  to 1,920 pixels wide. If its columns don't fit, each race is a card.
- On the sheets a long name shrinks, and is then cut. A dog's name loses its middle, and keeps its whole
  last word if that fits beside the "…". Other typed text loses its end. Race numbers and captions only
  shrink. In the list of entrants a dog's name doesn't shrink, and is cut before its last word.
- Wherever a bracket needs a name written in, there's a space free of print, at least 6 mm high and
  25 mm wide on A4. It's under the caption, or beside it in a low lane.
- A pool's columns are headed by row numbers if they're narrow, or if a reference would be cut short.
- A pool has up to 12 dogs, which fills a sheet. A bracket of over 16 is split across sheets, which
  works for up to 256 entrants.

## The code

| In site/src | |
|-|-|
| rules/ | The plan, its classes and their draws, with their claims. It has no vars or views |
| paper/ | What goes on which sheet, and the wording of references, with their claims. It has none either |
| rules/proofs/, paper/proofs/ | Lemmas for the module of the same name |
| sheets/ | The sheets, as SVG |
| editor/ | The controls round them |
| state.stet | The saved plan, and undo |

`stet prove --thorough` and `stet test --thorough --scripts` check it. Some tests need Chromium.

It uses Stet's look, panes, sortable, zoomable, data_table, undo, uploads, icons, dialogs, menus, tabs,
toasts, tooltips and shortcuts. The printed tables don't use data_table, since they're drawings of a
fixed size with boxes to write in. Feeds and sizes use plain selects and not a combobox, since each is
picked from a fixed list with nothing to search for.
