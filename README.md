# Milk Dockets Meet Samples

A page for a dairy co-op's clerk. It joins the tanker drivers' dockets with the laboratory's results,
and makes each farm's monthly statement of liters, fat and protein. There's no server: what you paste
stays in your browser. It's written in Stet, whose pages are experimental, and has only been tried in
Chromium.

    stet run --watch    # serves it at http://127.0.0.1:8080, with Node 22.15 or later
    stet prove          # proves the claims
    stet test           # runs the tests, many of them in Chromium
    stet release        # writes the site to site/dist

## Using it

It opens on a made-up month. Go through the stages from left to right, where each has its own rules.

1. **Paste** the dockets, the lab results and, if you have it, the factory's intake. Include the
   last days of the month before, so that the first missing tests have something to borrow.
2. **Check** which dockets were set aside.
3. **Pair** samples with dockets, and see each bottle's month.
4. **Fill** the missing tests, and see what each way of borrowing would give each farm.
5. **Compare** each route's day with what the factory took in.
6. **Statements** can be printed, a farm to a sheet, or downloaded as CSV. Unmatched samples are
   listed under them.

**Correct** beside a row changes that line of the pasted text, or leaves it out by putting `//`
before it. Undo covers both the sheets and the rules.

| Sheet | Columns, in the order that's assumed if there's no heading |
|-|-|
| Dockets | Collected, Route, Farm, Liters, Bottle |
| Lab results | Tested, Bottle, Fat, Protein, Note |
| Factory intake | Received, Route, Liters |

With a heading, columns can be in any order, can have the usual other names, and the date and the
time can be apart. Cells are separated by tabs, semicolons or commas. Dockets and samples need a time
of day, which is read as the wall clock's, with no zone.

## The rules that it keeps

These are **proved** of the join, for any records and any settings. The claims are in
site/src/join, and report.stet has the main ones. They cover calls that return: that the join never
panics is only tested.

- A sample matches at most one collection. That collection named its bottle, and wasn't made after
  the sample was tested.
- A docket is matched whenever a sample belongs to it, and with the earliest such sample. The
  arithmetic of the window and the turnaround, which decide what belongs, is only tested.
- Every sample is either matched with an accepted collection or on the list of unmatched ones.
- A result that isn't marked as borrowed is the one in the collection's own sample. A borrowed one is
  worked out only from the same farm's measured results. That the most recent are chosen, that a gap
  is filled whenever it can be, and the sums for each way of borrowing are only tested.
- Statement liters add up exactly to the accepted collections, and a statement has only its own
  farm's. No docket is lost, and one that's entered twice is kept once. Finding a collection's month
  is only tested.
- A statement's fat and protein are the averages, by liters, of its collections that have a result,
  to the nearest hundredth.

All else is **only tested**: reading the pasted text, the believable ranges, the routes, the reasons
and hints, corrections, saving, Undo, the files, and all that's drawn, including the marks on borrowed
results. The join is also compared with a slow, plain model on generated records. Printing was only
checked by hand.

## Where the brief was silent

- **A docket is set aside** if it has no liters, is over the limit, or repeats another's farm, time,
  liters and bottle. Two that differ only in liters are both accepted, since a farm may have two tanks.
- **A bottle holds what was last put in it,** even by a docket that was set aside for its liters. So a
  sample never falls back on an older collection. If two dockets name a bottle within the turnaround,
  neither gets the sample. A docket that was never pasted can't be allowed for, so keep the window short.
- **The first test stands,** even if it's spoiled. To use a second, leave out the first one's line.
- **A sample is spoiled** if it has no figures, a Spoiled column says so, or its note has a word such
  as "sour" or "rejected". A result outside the believable ranges is treated in the same way.
- **Only earlier results are borrowed,** and a borrowed one is never lent again.
- **Untested liters count** in a statement's total, but not in its fat or protein.
- **A difference at the factory** is reported, and never changes a farm's liters.
- **Farms** are told apart by a "Farm no" column if there is one, and otherwise by name, ignoring case.

## The code

In site/src, join/ has the stages, reading/ turns text into records, desk.stet has the state, and
views/ has the screens. A month of 300 farms, which is 9,300 dockets, took under 0.2 s for each
change when it was measured.

The page uses Stet's look, data tables, code field, tabs, dialogs, menus, toasts, tooltips, range
slider, uploads and undo. It leaves extra/data_table in two places. A printed statement is a plain
table, since it's a document with nothing to sort or page, and hundreds may be open at once. The
calendar of farms is a drawing, whose figures are also in the statements. The table's editable grid
isn't used for corrections, since a line that won't read has no row in any table.
