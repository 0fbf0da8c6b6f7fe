# Milk Dockets Meet Samples

A page for a dairy co-op's clerk. It joins the tanker drivers' dockets with the laboratory's results,
and makes each farm's monthly statement of liters, fat and protein. There's no server: what you paste
stays in your browser. It's written in Stet, whose pages are experimental, and has only been tried in
Chromium.

    stet run --watch    # serves it at http://127.0.0.1:8080, with Node 22.15 or later
    stet prove          # proves the claims
    stet test           # runs the tests, many of them in Chromium
    stet test --scripts # also prints the statements to PDF, with Python 3.10 or later
    stet release        # writes the site to site/dist

## Using it

It opens on a made-up month, which gives way to what you paste. Lines that you've added to it stay, and
so does one whose time, or more than one cell, you've changed. Go through the stages from left to right,
where each has its own rules.

1. **Paste** the dockets, the lab results and, if you have it, the factory's intake. Include the
   last days of the month before, so that the first missing tests have something to borrow.
2. **Check** which dockets are doubtful or were set aside, and say which farms have several tanks.
3. **Pair** samples with dockets, and see each bottle's month.
4. **Fill** the missing tests, and see what each way of borrowing would give each farm.
5. **Compare** each route's day with what the factory took in.
6. **Statements** can be printed or downloaded as CSV. Each farm starts a new sheet, and every sheet
   names its farm and month. Unmatched samples are listed under them.

**Correct** beside a row changes that line of the pasted text, or leaves it out by putting `//`
before it. Undo covers the sheets, the rules and the farms' tanks.

| Sheet | Columns, in the order that's assumed if there's no heading |
|-|-|
| Dockets | Collected, Route, Farm, Liters, Bottle |
| Lab results | Tested, Bottle, Fat, Protein, Note |
| Factory intake | Received, Route, Liters |

- **Columns** can be in any order under a heading, and can have the usual other names. One that the
  page doesn't use is named under the box. A line that fills two columns of the same name, such as
  "Liters 1" and "Liters 2", is reported.
- **Dockets need a time of day, and lab results and the intake can have a date alone.** A time is read
  as the wall clock's, with no zone. It can have a column of its own.
- **A plain "Time" goes with the nearest column of dates,** however that's headed, or between two, with
  the one before it. If that isn't the record's own date, Paste names Time as ignored. A column that
  the page doesn't use is one of dates if any line has a date in it, such as 1/3/27 or 1 Mar. If it's
  blank on every line, or its dates are like 1/3 or 20270301, put "date" at the end of its heading.
- **Cells** are separated by tabs, semicolons or commas, and a record has to be on one line.
- **Between commas, a number that has a comma needs quotes.** Without them the line has a cell too
  many, and is reported even if the extra cells are blank. So is a good line that ends in a spare comma,
  unless its heading has as many cells. Correct drops the extra cells that are left blank. Between tabs
  or semicolons, blank ones do no harm.
  *Limits:* A line that also stops short of its last column isn't caught. With no comma for its Note,
  `7,4.12,3,48` gives protein 3.00, and `Ash,1,240` reads as 1 liter in bottle 240, which is set aside
  as too small.
- **A mark before exactly three digits groups thousands,** so 12.500 is 12,500 liters.

## Tests that have only a date

1. **A lab line whose date has no time, or whose Time cell is blank, was tested at some time on that
   date.** It can be mixed with lines that have times, and is spoiled, shared and borrowed from as they
   are. `00:00` is a real time. A time that won't read, or a line with no date, is reported.
   *Choices:* So is a line whose time has slipped into its Bottle column.
   *Limits:* A time under a heading that the page ignores isn't seen, though Paste names that column.
2. **It's only matched with a collection that it would be of at any time on that date.** If a docket
   named its bottle on that date, after 00:00, the test may have come before or after it. So neither that
   docket nor an earlier one gets the sample, even in one visit, and the reason asks for the test's time.
   The sample stays unmatched until the clerk types that. A docket's line of that date that's left out or
   won't read stops it too.
   *Limits:* A laboratory that tests on the day of collection, or whose bottles go out again that day,
   still has to give times. Such a sample isn't counted as either docket's first test, so a later one can
   be matched.
3. **"Tested within" runs from the collection to the midnight that ends the test's date.**
4. **Of a bottle's tests on one date, those with a time come first,** and then the rest, as pasted.
5. **It's shown by its date alone,** on the page and in the download, and Pair draws it across its whole
   day. Correct keeps the line without a time, unless one is typed.

## Visits and tanks

1. **A farm's accepted collections make up visits.** In time order, the earliest starts one, which has
   every collection up to and including the longest visit after it. The next starts another. The longest
   visit is from 0 to 180 minutes. It's usually 45, and is 45 in rules that were saved without it. Routes,
   midnight and the month's end don't split a visit, though each docket keeps its own line, month and run.
   A docket that's set aside, left out or unreadable is in no visit.
2. **A visit's tanks may share a bottle.** Of those that named it no later than the test, the last is
   matched, or on a tie, the one with most liters, and the window runs from that one. Any other docket
   that would contest any of them stops the sample.
   *Choices:* So does a docket that names the bottle between two of them, however short the turnaround.
   A line that's left out or won't read only stops it if it's later than the matched tank, or has no time.
3. **A collection with no usable result shares its visit's.** It takes the average, by liters, of the
   visit's measured results, before or after it, under every way of borrowing but "Don't borrow". It's
   marked "Borrowed from the same visit", counts as borrowed, and is never lent again.
4. **If its visit has none, it borrows from earlier visits.** "Use at most" and "Latest result" count the
   visits that have a measured result within the look-back. All such results of those visits go in,
   averaged by their own liters, or for "Recent lowest", the lowest. The mark names each day once.
   *Choices:* The look-back runs from docket to docket, so it may take in only part of the oldest visit.
5. **A visit with more collections than its farm has tanks is doubtful,** since one may have been sent
   twice. All of them are still paid. Check lists them together, and there a farm can be given up to 9
   tanks in place of one. Tanks go by the farm's number, or by its name if it has none. They're saved,
   outlast a new paste and Reset, and change no result. Statements and Check's step count each doubtful
   docket once, for whatever reasons and in whichever month.
   *Choices:* A farm whose number is "n/a" or "0" goes by that and its name, as it does everywhere.
   *Limits:* A farm that gets its first number starts again with one tank. A docket that's sent again
   raises no doubt if the farm has a tank to spare that day, or if its time puts it in another visit.
6. **A tank whose bottle's sample went to another tank of its visit** has the reason "Same bottle as
   another tank". Pair doesn't draw or suggest it as lacking a sample. If it shares a result, Fill leaves
   it out of "Missing tests", and says how many it left out.
   *Choices:* A tank that named the bottle after that test does lack a sample.

## Slips, and the limits of what's caught

1. **A docket's line that's left out, or reported as unreadable, still holds its bottle.** If its time
   is after a docket's and no later than the test, the sample is unmatched, and the line is named. It
   never takes a sample, or contests a docket at the same time or later. If its time won't read, it stops
   every sample of its bottle until it's corrected or deleted, and leaving it out isn't enough. With too
   many cells, or no Bottle column, it holds each bottle that any cell names. All of that is so whatever
   mix of commas, semicolons and tabs it has.
   *Choices:* If the mix leaves it unclear which cell is the bottle, it holds each one that may be. A line
   of commas whose extra cells are blank, and whose time and liters read, holds just the cells from its
   Bottle column on.
   *Limits:* A line that's deleted, or stops short of its Bottle column, holds nothing. A line that has
   slipped along, but still has no more cells than columns, may hold the wrong cell. A `//` remark with
   enough separators is taken for a docket. A line that's left out is changed in Paste's box.
2. **The number decides the farm.** Its statement is headed with the name that most of that number's
   dockets give, or on a tie, the first pasted. One that gives another name is doubtful: Check lists it,
   and Statements counts those of every month. A blank name raises no doubt. Dockets that are set aside
   count toward the name, and lines that are left out don't.
   *Limits:* A doubtful docket is paid, and lends its result, under its number until it's corrected. A
   wrong number that no other docket has raises no doubt.
3. **A docket with a blank number,** or "-", belongs to the numbered farm that's headed with its name, if
   there's exactly one. If there are several, it stays apart and is doubtful. One with "n/a" or "0" goes
   by that and its name. Names are compared ignoring case, repeated spaces, and ' against ’.
   *Limits:* Any other spelling is another farm, so OBrien isn't O'Brien.
4. **"Analysis date" and "Analysis time" are the test's,** ahead of a plain "Date" or "Time", and "Flag"
   holds notes. Paste names the columns that it ignored in each sheet's records.
   *Limits:* An ignored column is only named. To have it read, change its heading.
5. **A lab line with a cell that begins with a quote and never closes it is reported,** and its result
   is unreadable. The same goes for the line that closes the quote.
   *Limits:* The lines aren't joined, so read the whole note before you correct the first. If a note
   runs on without quotes, only its second line is reported.
6. **A docket under the smallest collection is set aside.** That's usually 20 liters, and is 20 in rules
   that were saved without it. Exactly the smallest is accepted, and 0 turns the rule off.
   *Limits:* `Ash,1,240` still reads as 1 liter in bottle 240, and has to be corrected to be paid.
7. **An intake that repeats another's route, time and liters counts once,** and Compare lists the repeat.
   *Limits:* Two real loads of the same size on one day need times to tell them apart.
8. **A docket that may undo a correction is doubtful,** as when a file is opened again. That's each of
   the accepted dockets of different farms that have the same time, liters and bottle, and one that has
   the farm, time, liters and bottle of a left-out line above it. Blank bottles count as the same. Check
   lists each, and names the other line. They're all still paid.
   *Choices:* If there are several other lines, the first of each kind is named. A left-out line's farm
   is found as a docket's is, or by its name if no docket has its number.
   *Limits:* A corrected time may go unnoticed. So may corrected liters or a corrected bottle, if the farm
   has a tank to spare, and a line that was corrected and then left out, or had its farm and more changed.

## The rules that it keeps

### Proved

These hold for any text, records and settings. Stet's own library, such as its calendar, is taken as
right. That the page shows these answers, and never stops with an error, is only tested.

**The proofs don't say that a line is read correctly.** Its cells and columns, its figures, date and time,
its farm and bottles, and whether a note spoils it are all only tested. Every rule below takes them as
they were read, so a misread line can still put a wrong result on a statement.

**Reading** (site/src/reading/reader.stet)

- No pasted line is dropped in silence. Unless it's blank, marked with `//` or a heading, it becomes a
  record or has a problem under its own number, and it never becomes two records. A line with a cell
  that begins with a digit is never a heading. The rest of telling a heading from a record is only tested.

**The join** (site/src/join, where report.stet has the main claims)

- No docket is lost. Those with the same farm, time, liters and bottle count once, but a copy that
  differs in any of these counts again. A docket is then accepted just if it has liters, and is neither
  under the smallest collection nor over the largest.
- Each accepted docket is in one visit, and no other docket is in any. A visit starts with one of its
  farm's collections and lasts no longer than the longest visit, and the farm's next starts after that.
- A sample matches at most one collection, which named its bottle and wasn't made after the sample was
  tested. No other pasted docket named that bottle after the collection and before the test.
- A collection never gets a sample if a line that's left out or won't read holds its bottle after it and
  no later than the test, or at a time that won't read.
- A sample with only a date fits a docket only if it would at every time on that date, and its window
  runs to the midnight that ends the date. It comes after that date's tests that have a time.
- A docket is matched just when a sample fits it, by those rules and the ones for visits, the window and
  the turnaround. It gets the earliest that fits. That can be a rerun, if the first test's time won't
  read, if its line has too many cells, or if it has only a date and was made on the day of the collection.
- Every sample is either matched with an accepted collection or on the list of unmatched ones. The
  reason that's given, and which tanks are said to share a bottle, are only tested.
- A result that isn't marked as borrowed is the one in the collection's own sample, which is used just
  if it's in the believable ranges.
- A borrowed result comes only from the same farm's measured results. If its own visit has any, it's
  their average by liters. Otherwise the chosen way of borrowing works it out from the farm's latest
  earlier visits, using all of their results that are within the look-back.
- With borrowing off, nothing is borrowed or shared. With it on, a test is only left missing if there's
  nothing to borrow.
- Each accepted collection is on exactly one statement, which is its own farm's for its own month.
  Statement liters add up exactly to the accepted collections.
- Changing the longest visit changes no statement's liters. The join is never given the farms' tanks.
- A statement's fat and protein are the averages, by liters, of its collections that have a result,
  to the nearest hundredth.
- Every accepted collection and every load is in exactly one run, which is its route's for its day,
  and loads with the same route, time and liters count once. A run's totals, whether it agrees with the
  factory, and the lines that are listed as repeats are only tested.

**Tanks** (site/src/tanks.stet)

- A collection is in a doubtful visit just if that visit has more collections than its farm has tanks.
  Setting one farm's tanks changes no other's. Which farm a saved number of tanks belongs to, doubts
  about a docket's farm, and the count of doubtful dockets are only tested.

**Dockets that may undo a correction** (site/src/copies.stet)

- An accepted docket is doubtful as a copy just if another farm's accepted docket has its time, liters
  and bottle, or a left-out line above it has those and its farm. The line that's named is such a one.
  The join is never given these doubts. Reading a left-out line, and finding its farm, are only tested.

**What the clerk takes away** (site/src/join/monthly.stet, exports.stet and explaining.stet)

- The list of a month's statements has all of them, and a statement's lines are all of its
  collections.
- The figures under "Every liter accounted for" balance. That's of the liters that were read, so it
  says nothing of a line that's left out or won't read.
- The words beside a result begin with "Borrowed" just if it's borrowed. Whether they go on to name the
  same visit or the right days is only tested.
- The rows for the file of collections have each line's farm and liters, and that mark. Their other
  cells, writing them as CSV, and the other two files are only tested.

### Only tested

No proof says what's drawn, or that the page hands each stage's answer to the next. So generated
records are followed from end to end, and compared with a slow, plain model (site/src/join/model.tests).

- The join and the runs are compared with it in full, but for the reasons and the hints.
- Records are written in many styles and read back. A damaged line has to be reported, and to change
  no other.
- Dockets' lines are damaged or left out at random, and no sample may go to an earlier collection. With
  any mix of separators, such a line has to hold its bottle.
- Files are corrected at random and pasted again, and Check has to list each docket that came back.
- Lab lines with and without times are mixed. One that has none is read back by its date alone from the
  list of unmatched samples, Pair's drawing and the download. Statements don't say when a test was made.
- Farms' numbers and names, the lab's remarks and quotes, decimal commas, other columns of dates, and
  columns that aren't needed are tried in many combinations.
- Pasted text is followed to all three files. Six such pastes also go through the page in Chromium, to
  the downloads, the runs and the statements in their print styles.

The reasons and hints, corrections, clearing the example, saving, Undo and the drawings have fixed
examples. test/print.py prints statements of many lengths to PDF, and checks that each farm starts a new
sheet, and that every sheet names its own farm and month. The browser repeats that heading, so try a
long statement before you print from one that isn't Chromium.

## Where the brief was silent

- **A docket is set aside** if it has no liters, has too few or too many, or repeats another's farm,
  time, liters and bottle. Two that differ only in liters are both accepted, as a farm may have two tanks,
  but are doubtful if it hasn't.
- **A bottle holds what was last put in it,** even by a docket that was set aside for its liters. So a
  sample never falls back on an older collection. If two dockets name a bottle within the turnaround,
  and aren't of one visit, neither gets the sample. A docket can't be allowed for if it was never pasted,
  so keep the window short.
- **The first test stands,** even if it's spoiled. To use a second, leave out the first one's line.
- **A sample is spoiled** if it has no figures, a Spoiled or Rejected column says so, or any of its
  notes has a spoiling word that isn't denied. Its notes are its status, its condition, its flag and any
  column of notes, remarks or comments. A result outside the believable ranges is treated in the same way.
- **The spoiling words** are broken, clotted, curdled, fail, failed, frozen, invalid, leaked, leaking,
  reject, rejected, sour, soured, spoilage, spoiled, spoilt and void, and "not valid". One is denied if
  "no" or "not" comes directly before it, or if "or" joins it directly to a denied one, as in "not sour
  or frozen".
  *Choices:* "Not valid" has its own "not", so nothing denies it.
  *Limits:* The page doesn't understand sentences. "Retest after failed run" still spoils a sample, and
  so does "No label or broken seal".
- **Outside its visit, a collection only borrows earlier results,** and a borrowed one is never lent again.
- **Untested liters count** in a statement's total, but not in its fat or protein.
- **A difference at the factory** is reported, and never changes a farm's liters.
- **Farms** are told apart by their numbers, in a column such as "Farm no", "Farm #" or "Supplier code".
  Case is ignored, and so are zeros in front of a farm's, a route's or a bottle's number.

## The code

In site/src, join/ has the stages, reading/ turns text into records, desk.stet has the state, and
views/ has the screens. A month of 300 farms, which is 9,300 dockets, took under 0.2 s for each
change when it was measured.

The page uses Stet's look, data tables, code field, tabs, dialogs, menus, toasts, tooltips, range
slider, uploads and undo. It leaves extra/data_table in two places. A printed statement is a plain
table, since it's a document with nothing to sort or page, and hundreds may be open at once. The
calendar of farms is a drawing, whose figures are also in the statements. The table's editable grid
isn't used for corrections, since a line that won't read has no row in any table.
