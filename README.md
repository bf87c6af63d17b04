# Tournament Wall Sheet Builder

This web page makes the printed sheets for a day of head-to-head dog agility on twin courses. The club's
secretary pastes in the entrants, and arranges *blocks*: round-robin pools, knockout brackets and podiums.
The page draws the pairings, awards the byes and numbers the races, and adds a start list and a running order.

The result boxes are left blank for a pen, and each says where its dog goes next, by race number and page.
Results are never typed in.

## Running it

You need the Stet toolchain. Run this in the project's folder, and open http://127.0.0.1:8080 in a browser.

    stet run --watch

To give the page to others, run `stet release`, and copy the files in site/dist to a web host. **The released
page must be served from the top of a web site,** as in `https://example.org/`. It won't work in a folder of
a site, and it won't open from a file. The host only hands out those files, and the plan stays in the browser.

Stet's pages are experimental, and this one has only been tried in Chromium.

## An example: printing a day's sheets

1. Click **Start your own**. If you've used the page before, choose **File** and **Show the example** first.
2. Click **Paste a list**, paste these lines, and click **Use this list**. The best dog comes first.

       Zorro, Anna
       Tindra, Erik
       Sigge, Sara
       Ronja, Johan
       Loke, Elin
       Vilda, Oskar

3. Click **Event**. Set "Name of the event" to Höstduellen, and "First race at" to 10:00.
4. Click **Print**.

The day has 10 races, on four sheets.

- **Page 1** has the pools. Zorro, Ronja and Loke are in pool A, and Tindra, Sigge and Vilda in pool B. The
  line for 1st in pool A says "→ race 7, p. 2 (Knockout)", and the one for 3rd says "Finished for the day".
- **Page 2** has the knockout. Race 7 is between "1st in pool A, p. 1" and "2nd in pool B, p. 1". Under it
  are "Winner → race 10" and "Loser → race 9".
- **Page 3** has the podium, whose top step is for "Winner of race 10, p. 2".
- **Page 4** has the start list and the running order. Race 1 is at 10:00, with Loke on the red course and
  Zorro on the blue. The final is at 10:27.

For a day of your own, there's more to choose.

- In **Entrants**, the list's order is the seeding, so drag the dogs into order, or shuffle them. A dog's size
  can be pasted with it, or set in the list.
- In **Blocks**, start from a format, or add pools, knockouts and podiums. Give each block its *feeds*, which
  are the places that go into it, as in "1st to 2nd in Pools". The blocks size themselves, and point out what
  looks like a slip.
- In **Event**, choose English or Swedish sheets and A4 or A3 paper, or turn on "Race by size".
- Click a sheet to read it closely, or to print just that one. **Find a race** says when a dog runs.

## Limits to know before the day

- **Removing a dog redraws the day.** The pools, pairings and race numbers can all change, and nothing says
  that the sheets on the wall no longer fit. So if you remove one, print them all again.
- **Only dogs are rested, and not handlers.** A handler with two dogs may have two races in a row, with no
  warning.
- **"No rest" isn't printed.** Only "Find a race" marks the races that a dog may come to straight from the one
  before, so tell the starter which they are.
- A day has room for 256 dogs, in all its classes together.
- A pasted list [can be misread](#what-can-be-misread), so look it over.

## What is proved, and what is only tested

A proof covers any entrants and any blocks, where a test only tries some. The proofs begin once the list of
entrants has been read, and end before the sheets are drawn. **These promises are proved,** and so is each of
[the detailed rules](#the-detailed-rules) that's marked *Proved*.

- Each dog in a block of pools is in one pool, and is never alone there. Every pair in a pool meets exactly
  once, and the block has no other races.
- Every qualifying place feeds exactly one position, and no other place feeds any. A position is a line in a
  pool, a lane in a bracket or a place on a podium.
- Byes go to the highest seeds. Nobody starts in an earlier round than a lower seed does, and nobody skips
  more than the first round.
- Every race has exactly one number, which comes after those of the races that supply its runners. For a
  place in a pool, that's every race in the pool.
- Dogs of different classes never share a race, a pool, a bracket or a podium.
- Every pool, race, bye and podium place is given to exactly one sheet, once, even in a split bracket. So is
  each line of the start list and the running order, if those are wanted.
- A signpost, such as "→ race 32, p. 3 (Main cup)", names the race, pool or podium place where its dog goes
  next. It adds the page and the block if they differ from its own. It never sends home a dog that's expected
  somewhere, or sends on one that isn't.
- A caption, such as "2nd in pool C, p. 2", names the race or the pool that its dog comes from, and the page
  if that's another. The running order names the page on which each race's result is written.

**Everything else is only tested.** These are the parts that matter most.

- **Reading a pasted list** decides who the entrants are. Tests spell generated tables with every separator
  and numbering, and expect their dogs back. They also write names out as "Edit" does, and read them again.
- **The drawing** has to put each name, number and reference in the right box, and whole. A test reads the
  sheets as a steward would, and follows every reference there and back. It does so in each format, in a
  dozen tangled plans, in classes and with 256 dogs. Others measure the boxes in Chromium.
- **The place given for losing in a round,** such as 5th for a quarterfinal, decides who qualifies. A test
  plays generated days and every format through, and compares each dog's place with its results.
- **Who meets whom in a bracket** isn't proved. A test shows that the best seeds are kept apart for as long
  as they can be.
- **The page shouldn't crash,** but the proofs only say what an answer is like, and not that there always is
  one. The page checks as it runs that a sheet only asks for what's in the draw, and that nothing is taller
  than a sheet. Tests make the draws and the references of generated plans.
- **The proofs share some definitions with the code,** where one slip would change both. These say which
  places a feed covers, how places rank as seeds and which of them tie, which round a match is in, which
  matches feed which, and, in the rule for "Save for last", which races a race waits for.
- **The wording** of a reference, the pools' letters, the classes' names and what a signpost says to a dog
  that has finished are only tested. So are the warnings, the start times, the figures, saving and undo.

The Swedish hasn't been read by a native speaker, and printing was checked as PDF, not on paper.

## The detailed rules

### Reading a list

Each row is a dog, its handler and its size. These rules are for "Paste a list", "Edit" and a dog that's typed
in alone.

- **Numbering** at the start of a line is left out. That's "12." or "12)", a number in a cell of its own, or a
  leading •, * or - with a space or a tab after it.
- **The separator** is a tab, if there's one between two other pieces of text. Otherwise it's the first of
  `;`, `,`, ` – ` and ` - ` that gives the line a size, or else the first that the line has. Numbering, and
  tabs or semicolons at either end of a line, don't decide which is used, and don't end up in a name.
- **Headings** are left out. An unnumbered first row is headings if either of its first two cells is Hund,
  Hundnamn, Hundens namn, Namn, Förare, Ägare, Dog, Dog name, Name, Handler or Owner, in any case. So is any
  unnumbered row above the first dog in which each of those cells is #, No, No., Nr, Startnr, Hund, Förare,
  Dog, Handler or blank. Blank cells at the start of the row aren't counted.
- **A quoted cell** begins and ends with double quotes, and loses them. Within it, two quotes stand for one,
  and a line break is a space. It can hold separators and line breaks if every quote within it is doubled, as
  a spreadsheet's are. Any other quote is ordinary text, so `"Bamse" av Ek` keeps its own.
- **The size** is the first cell after the two names that is XS, S, M, L or XL, or X-Small, Small, Medium,
  Large or X-Large, in any case. Other cells are ignored. So "Sigge,, XS" has a size and no handler, and
  "Loke, M" has a handler called M.
- **A row with no dog** is one whose first name comes straight after a blank cell, and straight before a
  size, as in ", Bo, S". It's left out, and the dialog says how many were. With "The handler comes first",
  it's a dog with no handler.
- **"Edit"** adds quotes or a number where a name would otherwise be misread. A list that's used unchanged
  alters no dog, handler or size, whatever the names hold.
- **Escape** asks before it discards text that has been changed in either dialog. Cancel never asks.

### What can be misread

The dialog shows only the first dog and the counts. Here ⇥ is a tab.

- A dog called 007 in a cell of its own is taken for numbering, as in `2⇥007⇥Erik`, and its handler is entered
  instead. Write `2. 007⇥Erik`.
- A number with only a space after it isn't numbering. `1 Zorro, Anna` is a dog called "1 Zorro", just as
  `50 Cent, Cia` is one called "50 Cent". Nor is a number before a weaker separator, as in `1 - Zorro, Anna`.
- A name with a separator in it is split if nothing follows it, as in `Rex, the Great⇥`. Put it in quotes.
- A note that looks like a row with a size can choose the separator, if the row has no size and no tabs, as in
  `Rex;Anna;klass A, B, L`. Put the note in quotes.
- A row with no dog enters its handler, unless the size comes next. So `⇥Bo` is a dog called Bo. With the
  handlers first, so is `Bo⇥⇥S`. A row with only a size is a dog called "S".
- A dog whose handler is called M, after a blank cell, is left out as a row with no dog.
- A first dog called Namn, or one whose handler is called Owner, is taken for headings unless it's numbered.
  Headings in other words, or further down, are entered as a dog.
- `"Bamse" och "Lillen"` loses its outer quotes. A quote that opens a cell by mistake joins the rows below to
  it, if the next quote ends a cell.
- A plan that was edited by hand may have a blank name, or one with a line break or with spaces at its ends.
  "Edit" can't spell those, so they're only kept if the whole list is unchanged.

### Feeds and seeding

- A block is fed only from above it. Places in a block of pools mean those places in every pool.
- Pools and knockouts need two dogs. One that gets just one has no races, isn't printed and takes no place,
  so a later block can have that dog.
- A place qualifies if a printed block asks for it, and goes to the first such block in the list. *Proved.*
- Every dog leaves a pool or a knockout with exactly one finishing place, which a later block can ask for. In
  a pool that's its place in the standings. In a knockout it goes by the round in which the dog lost, unless
  the final or the race for third settles it. An entrant's place is its position in its class's list. *Proved.*
- A block is seeded in the order of its feeds, and within a feed, better places first. Only equal places
  trade seeds. *Proved.*
- Equal places go by pool letter, unless they trade seeds to keep pool mates apart. Pool mates are places in
  the same pool, since who else has met isn't known beforehand.
- A feed offers the places that any class has. A new feed starts with those that the largest class has left.

### Pools

- A block's pools are even in size, and no larger than was chosen. The most is 12 dogs, which fills a sheet.
- Each dog has the two courses about equally often. How to break a tie is up to the club.
- In pools that are fed by others, equal places trade seeds until no trade of two would leave fewer pairs of
  former pool mates together. So if only 1st and 2nd in one block of pools feed them, and they make two pools
  or more, none are together. That's tested at every size that there can be.

### Knockouts

- Each winner before the final goes on to exactly one race, in the next round. A loser is out of that
  bracket, except that the beaten semifinalists meet if there's a race for third. *Proved.*
- Dogs that go out in the same round share a place. So without a race for third, "1st to 3rd" is four dogs.
- Equal places trade seeds to put off a rematch between pool mates, which may decide who has a bye.
- A second chance may open with a rematch, since nobody knows beforehand who will lose.
- The better seed's side keeps the red course.

### Podiums

- The best dog of the first feed keeps the place that it came with, and no dog is called 1st unless it came
  1st in what feeds that podium. *Proved.*
- The other dogs are counted on from there, by one for each dog, whichever feed it came by. So they may not
  keep their places, and a winner that comes by a later feed isn't 1st.

### Sizes and classes

- With "Race by size" off, there's one draw of all the entrants, whatever their sizes. *Proved.*
- It's off in a new plan. "New event" turns it off, and forgets its settings.
- With it on, every dog is in exactly one class, and no class is empty. Dogs are in the same class if their
  sizes are the same or are joined, or if neither has a size. Otherwise they never are. *Proved.*
- Only neighboring sizes can be joined. A joined class is named by all of its sizes, as in "XS–M", even if no
  dog has one of them. Dogs without a size form the class "No size".
- Each class gets the draw that its dogs would get as the only entrants, in the order of the list. So "1st to
  4th in Entrants" counts within the class. *Proved.*
- The classes run one after another, smallest or largest first as was chosen, and "No size" last. Each class's
  races have consecutive numbers, which go on from the class before. *Proved.*
- Pool letters run on through the day too. "Minutes to change heights" is added once between each class that
  has races and the next that has.

### The order of the races, and "Save for last"

- Pools and cups are woven together to rest the dogs.
- Each block of pools and each knockout has a checkbox, "Save for last". It's unticked in a new block, in
  every format and in plans that were saved before it came. A tick comes before resting the dogs.
- Within each class, a ticked block's races come after all the unticked ones, unless a ticked race supplies an
  unticked one. Even then, a ticked race goes early only if an unticked one waits for it, directly or through
  other races. *Proved.*
- A ticked race that has to go early is woven in just as if it weren't ticked. In "Knockout with a second
  chance", ticking the knockout saves only its semifinals, its race for third and its final.
- Several ticked blocks share the end, and are woven together. So are the unticked ones before them.
- A tick changes only when races are run, and so their numbers and times. The pools, pairings, courses, byes
  and pages stay as they were.

### The sheets

- The room given to each pool, bracket, podium or list stays on its sheet, and clear of the others. *Proved.*
- No sheet of pools, brackets or podiums has two classes on it. A reference uses the whole day's race and page
  numbers. *Proved.*
- Each class's sheets name it. A bracket of over 16 dogs is split across sheets.
- There's one start list, in which each dog keeps its number from the list of entrants, and one running order.
  Both show the size of each dog that they name, even with "Race by size" off.
- Both lists have a heading where a class begins, which is never left alone at the foot of a column, and isn't
  repeated in the next. A class that has no races has a heading only in the start list.
- A long name shrinks, and is then cut. A dog's name loses its middle, and keeps its whole last word if that
  fits beside the "…". Other typed text loses its end. Race numbers and captions only shrink.
- Wherever a bracket needs a name written in, there's a space free of print, at least 6 mm high and 25 mm wide
  on A4. It's under the caption, or beside it in a low lane.
- A pool's columns are headed by row numbers if they're narrow, or if a reference would be cut short.

### Warnings

- The page warns of a block that too few dogs reach. It warns of a podium's shared top step only if that's 1st
  place.
- A handler gets one warning for the whole day, which names every race in which both dogs are sure to be hers,
  however the results fall. So the winner of a race between two of her dogs counts as hers, and so does each
  place in a pool that has no other dogs.
- With "Race by size" on, warnings name the dogs that have no size, each dog that's alone in its class, and
  the classes that a warning about a block applies to.

### On the screen

- In the list of entrants, a long name doesn't shrink, and is cut before its last word.
- "Find a race" shows each name, handler and number whole, on more lines if need be, in any window from 390 to
  1,920 pixels wide. If its columns don't fit, each race is a card.

### Saving

- The plan is kept in the browser, and File saves a copy. A plan that was edited by hand may give its dogs and
  blocks any distinct ids.
- Changes can be undone until the page is reloaded, or another tab changes the plan.

## The code

`stet prove --thorough` and then `stet test --thorough --scripts` check it. Some tests need Chromium.

| In site/src | What it holds |
|-|-|
| rules/ | Reading a list, the plan, its classes, their draws and the warnings. It has no vars or views. |
| paper/ | What goes on which sheet, and the wording of references. It has no vars or views either. |
| sheets/ | The sheets, as SVG. |
| editor/ | The controls round them. |
| state.stet | The saved plan, and undo. |

The secretary's choices are a `Plan`. From that comes a `Schedule`, always called `day`, which has a
`Division` for each class, each with its own `Draw`. A `Printout` then gives each division a `Wall` of pages.

The promises about the classes are claims in [schedule.stet](site/src/rules/schedule.stet) and
[classes.stet](site/src/rules/classes.stet). Those about a draw are in [draw.stet](site/src/rules/draw.stet),
[stage.stet](site/src/rules/stage.stet) and [running_order.stet](site/src/rules/running_order.stet), and those
about the sheets in [wall.stet](site/src/paper/wall.stet), [printout.stet](site/src/paper/printout.stet),
[references.stet](site/src/paper/references.stet) and [paging.stet](site/src/paper/paging.stet). A `proof fn`
beside the code is a promise too, though nothing calls it. One in a proofs/ folder is only a lemma. A spec
function or a test's model may look like the code that it checks, and has to stay separate from it.

A module's tests are beside it, and share [helpers.tests](site/src/helpers.tests) and the generated plans in
[sketches.tests](site/src/rules/sketches.tests). [steward.tests](site/src/sheets/steward.tests) follows the
references, and [by_size.tests](site/src/by_size.tests) and [save_for_last.tests](site/src/save_for_last.tests)
read whole days back from the page. [app.tests](site/src/app.tests) runs the example above.

The page uses Stet's look, panes, sortable, zoomable, data_table, undo, uploads, icons, dialogs, menus, tabs,
toasts, tooltips and shortcuts. The printed tables don't use data_table, since they're drawings of a fixed
size with boxes to write in. Feeds and sizes use plain selects and not a combobox, since each is picked from a
fixed list with nothing to search for.
