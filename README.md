# Tournament Wall Sheet Builder

A page that makes the printed sheets for a day of head-to-head dog agility on twin courses: pool
tables, knockout brackets, a podium, a start list and a running order. The result boxes are left
blank for a pen, and each says where its dog goes next, by race number and page.

It runs in the browser with no server. It's written in Stet, whose pages are experimental, and has
only been tried in Chromium.

## Using it

    stet run --watch    # serves it at http://127.0.0.1:8080
    stet release        # writes the site to site/dist

1. **Entrants.** Paste a list from an email or a spreadsheet. Its order is the seeding, so drag the
   dogs into order, or shuffle them.
2. **Blocks.** Start from a format, or add pools, knockouts and podiums. Say which places feed each
   one, as in "1st to 2nd in Pools". The blocks size themselves, and point out what looks like a slip.
3. **Event.** Name the day, and choose English or Swedish sheets, A4 or A3, and a starting time.
4. **Print.** Click a sheet to read it closely, or to print just that one.

The plan is kept in the browser, and File saves a copy. Changes can be undone until the page is
reloaded, or another tab changes the plan.

## The rules that it keeps

These are **proved** of every draw that's made, for any number of entrants and any blocks. The claims
are on `Draw`, in [draw.stet](site/src/rules/draw.stet).

- Each dog in a block of pools is in one pool, and every pair in a pool meets exactly once.
- Every qualifying place feeds exactly one position in one block, and no other place feeds any. In a
  knockout, each seed starts in exactly one race.
- Byes go to the highest seeds: nobody starts in an earlier round than a lower seed does.
- A race is numbered after the races that supply its runners. For a place in a pool, that's every
  race in the pool. Numbering neither drops nor repeats a race.

Pools and knockouts need two dogs. One that gets just one has no races and isn't printed, and the page
warns of that.

It's also proved that each match's winner goes on to exactly one match until the final, and that the
room given to a panel stays on its sheet and clear of the others.

These are **only tested**:

- The definitions that the claims share with the code: which places a feed covers, how places rank as
  seeds, which round a match is in, and which races a runner depends on.
- That a block's finishing places are the right ones, that every race that's referred to exists, and
  that making a draw never panics. A test plays generated days through, dog by dog.
- Even pool sizes, a fair share of each course, rest between races, and keeping pool mates apart.
- All that's drawn and printed, including the references between pages.
- Reading pasted lists, the warnings, the figures, saving and undo.

The Swedish hasn't been read by a native speaker, and printing was checked as PDF, not on paper.

## Where the brief was silent

- Results are written on the paper, and never entered. How to break a tie in a pool is up to the club.
- Places in a block of pools mean those places in every pool. A block is fed only from above it, and if
  two ask for the same place, the higher one gets it. A block that isn't printed takes no place, so a
  later block can have its one dog.
- An earlier feed is seeded above a later one, and a better place above a worse. Equal places go by
  pool letter, but trade seeds to put off a rematch, which can decide which of them has a bye.
- Dogs that go out in the same round share a place. So without a race for third, "1st to 3rd" is four
  dogs.
- Pools and cups are woven together to rest the dogs. Where a dog may still have to run twice in a
  row, "Find a race" marks it.
- A pool has up to 12 dogs, which fills a sheet. A bracket of over 16 is split across sheets, which
  works for up to 256 entrants.

## The code

| In site/src | |
|-|-|
| rules/ | The plan and the draw, with their claims. It has no vars or views |
| paper/ | What goes on which sheet, and the wording of references. It has none either |
| sheets/ | The sheets, as SVG |
| editor/ | The controls round them |
| state.stet | The saved plan, and undo |

`stet prove --thorough` and `stet test --thorough --scripts` check it. Some tests need Chromium.

It uses Stet's look, panes, sortable, zoomable, data_table, undo, uploads, icons, dialogs, menus, tabs,
toasts, tooltips and shortcuts. The printed tables don't use data_table, since they're drawings of a
fixed size with boxes to write in. Feeds use plain selects and not a combobox, since a place or a
block is picked from a fixed list with nothing to search for.
