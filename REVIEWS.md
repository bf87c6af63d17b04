# Reviews

Each describes the commit that it names. The bugs in these two have since been mended, apart from the dog called
007, and the first one's questions 2 and 4 have been answered. README.md says what holds today.

## 2027-01-08, of d230bc2

Four bugs, all in reading a pasted list. None was found in the draw, the numbering, "Save for last" or the
sheets.

### What was tried

All of it was on the built page, in Chromium.

- 366 generated days, with ticks, classes and tangled feeds, and four of 129 to 256 dogs. A script read
  the drawn sheets and checked the pairs in each pool, the byes, every signpost, the order of the races,
  the rule for ticks and the start times. All were right.
- Some thirty pasted lists, as spreadsheets, emails and word processors give them.
- Ticking twice, changing and removing feeds, undo, reload, "New event" and back, two tabs, full storage,
  a file cut short, bad minutes, and a day that passes midnight.
- Printing to PDF on A4 and A3, one sheet alone, and 77 sheets.

### Bugs, worst first

Each input goes in "Paste a list", and ⇥ is a tab. The dialog shows only the first dog and the counts, and
no warning follows any of these.

1. **A tab that isn't between two names makes the whole line a dog's name.**

       Zorro, Anna, L
       Tindra, Anna, S⇥

   - Right: Tindra is Anna's and is size S, as README.md's rule for sizes says. In "Straight knockout" the
     page then warns "Anna has both dogs in race 1", as it does without the tab.
   - Seen: a dog called "Tindra, Anna, S", with no handler and no size. The warning is gone, and Print
     doesn't ask. The tab can't be seen in the dialog.
   - The same happens with a tab before the line, or a semicolon after it. It happens to every line of a
     numbered list that has a tab after the number, as in `1.⇥Zorro, Anna, L`. With `•⇥Zorro, Anna, L`, the
     dog is called "•".

2. **A spreadsheet's cell with a line break in it enters a dog that doesn't exist.** This is two rows, with
   a note in the fourth column, quoted as a spreadsheet copies it.

       Zorro⇥Anna⇥L⇥"Allergic.
       Comes at 11"
       Rex⇥Bo⇥S

   - Right: two dogs. README.md says that other cells are ignored, and the dialog says "Columns copied from
     a spreadsheet work as they are".
   - Seen: three dogs. `Comes at 11"` is seeded second and races Rex, and Zorro gets a bye.

3. **An ordinary row of headings becomes the top seed.**

       Nr.⇥Hund⇥Förare
       1⇥Zorro⇥Anna
       2⇥Tindra⇥Erik
       3⇥Rex⇥Bo

   - Right: three dogs, and in "Straight knockout" a bye for Zorro. README.md says that a list may begin
     with a row of headings, and both `Nr` and `No.⇥Dog⇥Handler` give that.
   - Seen: four dogs, of which the first is "Nr.", handled by "Hund". Zorro has no bye. The dialog does
     name that first dog.
   - So it is with `Hund⇥Ägare`, `Namn⇥Förare`, `Hundens namn⇥Förare` and `Dog name⇥Handler`.

4. **A dog called 007 is dropped though it has a number before it, and its handler is entered instead.**

       1⇥Zorro⇥Anna⇥L
       2⇥007⇥Erik⇥S

   - Right: 007 is Erik's and is size S. README.md says that such a dog needs a number before it, and a
     column of numbers is taken for numbering on the other line.
   - Seen: a dog called Erik, handled by "S", with no size. `2, 007, Erik` loses the dog too.

### For the owner to decide

These follow README.md, or it's silent on them, but each could hurt on the day.

1. **Should a podium be able to put the champion 4th?** With 16 dogs in "Straight knockout", set the podium
   to "2nd to 3rd", click "More places", and make that feed "1st to 1st". The final then says
   "Winner → 4th place", and nothing warns. An earlier feed stands higher, even if both come from one block.
2. **Should rest come first where a ticked block has to run early?** With 16 dogs in "Knockout with a second
   chance", ticking the knockout marks 12 of the 27 races "No rest", against none unticked. In "Pools and two
   cups", ticking only Pools runs four cup races before the last two pool races. Nothing in Blocks says that
   the ticked block couldn't be last.
3. **Should "No rest" be on paper?** It's only in "Find a race", so the starter's running order doesn't show
   it. With 16 dogs in "Pools and two cups" and the main cup ticked, that's races 31 and 38.
4. **Should a row with a blank for the dog be entered?** `⇥Bo⇥S`, as when a dog has been withdrawn from a
   spreadsheet, gives a dog called Bo, handled by "S". A row of headings that's repeated further down
   becomes a dog too.
5. **Should "Edit" notice another tab?** Open it, add a dog in a second tab, and click "Use this list" in the
   first. The new dog is gone without a word, though Undo brings it back.

## 2027-01-08, a second review, of 062b31c

Three more bugs: one in reading a pasted list, and two in how "Find a race" looks. None was found in the
draw, the printed sheets, saving or undo. The code hasn't changed, so the four above still stand.

### What was tried

All of it was on the built page, in Chromium, and most of it where the first review didn't look.

- About 1,200 random steps in the editor, with undo, redo and reordering. After each, the sheets and the
  controls were the same as on a fresh load of the saved plan.
- 186 generated days, each played 1,500 times from its printed running order. The handler warnings, the
  "No rest" marks and "Races per dog" all agreed with what happened.
- "Pools and two cups" with 4 to 65 dogs, at six sizes of pool. No cup that's fed by several pools pairs
  two places from one pool.
- The text on 45 days' sheets, with long and odd names, in both languages. None leaves its sheet. The only
  overlap was slight: a three-digit seed's number beside a name, twice.
- Real keys and dragging, searching in "Find a race", damaged files, the same file twice, and printing in
  dark mode, in a narrow window and with a dialog open.
- A day of 2,984 races, which loads in 10 s and takes a second for each letter typed.

### Bugs, worst first

1. **Punctuation in a note after the size makes the rest of the line the dog's name.** This is like the
   first review's bug 1, but needs no stray character. Paste this, with "Straight knockout":

       Zorro, Anna, L
       Rex, Anna, S, kommer sent; ring först

   - Right: Rex is Anna's and is size S, since README.md says that other cells are ignored. The page then
     warns "Anna has both dogs in race 1".
   - Seen: a dog called "Rex, Anna, S, kommer sent", handled by "ring först", with no size and no warning.
   - So it is with a comma in a list that uses dashes: `Rex - Anna - S - kommer sent, ca 11`. Without
     ", ca 11", that line is read correctly.

2. **"Find a race" cuts the end off a dog's name, so litter mates look the same.** Click "Start your own",
   paste these, set a starting time, turn on "Race by size", and open "Find a race" in a window 1,400
   pixels wide.

       Björkhagas Eternal Flame Ella, Erik, L
       Björkhagas Eternal Flame Nova, Malin, L

   - Right: "Ella" and "Nova" can be read, as they can in the running order. README.md says that a dog's
     name loses its middle, and keeps its last word.
   - Seen: race 1 is "Björkhagas Eternal Fl…" against "Björkhagas Eternal Fl…", with no handlers, so it
     doesn't say who has which course. Pointing at a name shows no more. On a phone the names are whole.

3. **"No rest" covers part of the race's number in "Find a race".** Take the ticket's case 2: 16 dogs in
   "Pools and two cups", with the main cup ticked.

   - Right: 31 and 38 are whole, with the mark beside them.
   - Seen: the mark overlaps the last digit by 3.5 of its 8 pixels, so the 8 of 38 loses its right side.
     It's so at each width tried, from 390 to 1,920 pixels, and in other plans that have the mark.

### For the owner to decide

1. **Should a handler get a rest too?** In the example, give Tindra to Anna Lindqvist, who has Zorro. She
   then runs races 1 and 2, and 13 and 14, with no warning and no mark. Only dogs are rested.
2. **Should a sheet say which draw it's from?** Removing Ronja from the example changes the runners under
   every race number. If a dog withdraws after the sheets are up, neither the page nor the sheets say that
   the old ones no longer fit the new.
3. **Should the example's club and date outlast its dogs?** On a first visit, "Paste a list" and "Replace
   the list" take away the notice that this is an example. Each sheet still has "Björkhaga Agilityklubb ·
   15 May 2027" in small print at its foot, until that's changed in Event.
4. **Should a search for a pool find just that pool?** The box offers "Dog, handler or round". In the
   example, "Pool A" lists 25 of the 31 races, with some from every pool, though pool A has three.
5. **Is a number with only a space after it numbering?** `1 Zorro, Anna` and `1 - Zorro, Anna` give dogs
   called "1 Zorro" and "1 - Zorro". README.md says that a number at the start of a line is numbering, but
   a test keeps "50 Cent" on purpose.
6. **Does "no server" mean that it should open from a file?** The released index.html then says "This page
   doesn't run from a file. Put it on a web server." README.md doesn't say that it has to be hosted.
