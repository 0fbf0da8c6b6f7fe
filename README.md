# Milk Dockets Meet Samples

This page is for the clerk of a dairy co-op. Tanker drivers write a docket for each collection, with its
liters and the number of its sample bottle, and the laboratory later reports fat and protein by bottle.
You paste both, and the page makes each farm's monthly statement of liters, fat and protein. It allows for
bottles that are reused and samples that spoil, and it can compare each route with the factory's intake.

There's no server, so what you paste stays in your browser. The page is written in Stet, whose pages are
experimental, and it has only been tried in Chromium.

## Getting a month's statements

1. Run `stet run --watch` in this folder, which needs Node 22.15 or later, and open http://127.0.0.1:8080.
2. The page opens on a made-up month. Click **Clear the example**.
3. Paste these lines into the **Dockets** box.

```
Collected,Route,Farm,Liters,Bottle
2027-03-01 06:00,North,Ash,1000,7
2027-03-02 06:00,North,Ash,3000,8
2027-03-03 06:00,North,Ash,2000,7
```

4. Paste these lines into the **Lab results** box.

```
Tested,Bottle,Fat,Protein,Note
2027-03-01 14:00,7,4.00,3.40,
2027-03-02 14:00,8,4.40,3.60,
2027-03-03 14:00,7,,,Sour
```

5. Click **Statements** in the row of stages, and then click **Ash**. You get this statement, which also
   has a small chart of fat and one of protein.

> **Ash**
>
> Milk statement for March 2027
>
> | Liters | Fat | Protein |
> |-|-|-|
> | 6,000 | 4.30% | 3.55% |
>
> | Collected | Bottle | Liters | Fat | Protein | Result |
> |-|-|-|-|-|-|
> | 1 Mar 06:00 | 7 | 1,000 | 4.00% | 3.40% | Tested |
> | 2 Mar 06:00 | 8 | 3,000 | 4.40% | 3.60% | Tested |
> | 3 Mar 06:00 | 7 | 2,000 | 4.30% | 3.55% | Borrowed from 1 Mar, 2 Mar · Sample spoiled or unreadable |
>
> Fat and protein are weighted by liters. Collections within 45 minutes of the first are one visit, and
> may share a bottle. A missing test takes the average, by volume, of the results from the same visit. If
> there are none, it takes the average, by volume, of the farm's latest 3 tested visits in the 7 days
> before it.

For a real month, include the last days of the month before, so that the first missing tests have
something to borrow. Then go through the six stages from left to right.

1. **Paste** the dockets, the lab results and, if you have it, the factory's intake.
2. **Check** which dockets are doubtful or were set aside, and say which farms have several tanks.
3. **Pair** samples with dockets, and see each bottle's month.
4. **Fill** the missing tests, and see what each way of borrowing would give each farm.
5. **Compare** each route's day with what the factory took in.
6. **Statements** are then ready to print, or to download as CSV.

## What's proved, and what's only tested

A rule that's proved holds for any text, records and settings, if Stet's own library, such as its
calendar, is right. A rule that's only tested has held for the cases that were tried.

**The proofs don't say that a line is read correctly.** Its cells, columns, figures, date, time, farm and
bottles are only tested, and so is whether a note spoils it. The proofs take them as they were read, so a
misread line can still put a wrong result on a statement. That the page shows the proved answers, and
never stops with an error, is also only tested.

### Proved

- **No pasted line is dropped in silence.** Unless it's blank, left out or taken for a heading, it becomes
  a record or is reported under its own number. It never becomes two records, and a line that only holds
  a bottle is never a docket too. A line with a cell that begins with a digit is never taken for a
  heading, but the rest of telling a heading from a record is only tested.
- **No docket is lost or counted twice.** Dockets are accepted, set aside and put into visits just as
  Check's rules say.
- **A sample matches at most one collection,** which named its bottle and wasn't made after the test. No
  other pasted docket, and no line that holds the bottle, can have filled it in between.
- **A docket is matched just when a sample fits it** by Pair's rules, and it gets the first that fits. A
  sample with only a date fits only if it would at every time on that date.
- **Every sample is either matched with an accepted collection or listed as unmatched.** The reason that's
  given, and which tanks are said to share a bottle, are only tested.
- **A result that isn't marked as borrowed is the one in the collection's own sample,** which is used just
  if it's in the believable ranges.
- **A borrowed result comes only from the same farm's measured results,** and is worked out as Fill's
  rules say. With borrowing off, nothing is borrowed. With it on, a test is only left missing if there's
  nothing to borrow.
- **The words beside a result begin with "Borrowed" just if it's borrowed.** Whether they go on to name
  the same visit or the right days is only tested.
- **Statement liters add up exactly to the accepted collections.** Each of those is on exactly one
  statement, which is its own farm's for its own month, and changing the longest visit changes no
  statement's liters. A month's list has all of its statements, and each has all of its collections.
- **A statement's fat and protein are the averages** that Statements' rules give.
- **The figures under "Every liter accounted for" balance.** They're of the liters that were read, so they
  say nothing of a line that's left out or won't read.
- **The rows for the file of collections have each line's farm and liters, and mark what's borrowed.**
  Their other cells, writing them as CSV, and the other two files are only tested.
- **Every accepted collection and every intake is in exactly one run,** which is its route's for its day,
  and a repeated intake counts once. A run's totals, whether it agrees, and the lines that are listed as
  repeats are only tested.
- **A docket is doubtful as a copy, or for want of tanks, just as Check's rules say,** and a line that's
  named as its match really is one. Setting one farm's tanks changes no other's. The code that makes
  statements is never given the doubts or the tanks. Doubts about a docket's farm, which farm a left-out
  line or a saved number of tanks belongs to, and the count of doubtful dockets are only tested.

### Only tested

No proof says what's drawn, or that the page hands each stage's answer to the next. So generated records
are followed from end to end, and compared with a slow, plain model.

- The matches, the borrowing, the statements and the runs are compared with it in full, but for the
  reasons and the hints.
- Records are written in many styles and read back. A damaged line has to be reported, and to change no
  other.
- Dockets' lines are damaged or left out at random, and no sample may go to an earlier collection. With
  any mix of separators, such a line has to hold its bottle.
- Files are corrected at random and pasted again, and Check has to list each docket that came back.
- Lab lines with and without times are mixed. One that has none is read back by its date alone from the
  list of unmatched samples, Pair's drawing and the download.
- Farms' numbers and names, the lab's remarks and quotes, decimal commas, other columns of dates, and
  columns that aren't needed are tried in many combinations.
- Pasted text is followed to all three files. Six such pastes also go through the page in Chromium, to the
  downloads, the runs and the statements in their print styles.
- Statements of many lengths are printed to PDF, and each sheet's farm and month are checked.
- The reasons and hints, corrections, clearing the example, saving, Undo, Reset and the drawings have
  fixed examples, and the steps above are followed word for word.

## The rules, by stage

### On every stage

- **The sheets, the rules and the farms' tanks are saved in the browser,** and Undo covers all three. A
  stage's settings are at its top, and its Reset puts back only those. Rules that were saved without a
  smallest collection or a longest visit open with the usual ones.
- **Correct,** beside a row, changes that line of the pasted text, or leaves it out by putting `//` before
  it. A line that's already left out is changed in Paste's box.
  *Limits:* Correct drops extra cells that are blank, so saving a line unchanged accepts it without them.
  Check its figures first, or `4.12,3,48,` is accepted with protein 3.00.
- **A long table can be searched.**
  *Limits:* The search misses times and Compare's outcomes, and it finds days by the browser's time zone.

### Paste

| Sheet | Columns, in the order that's assumed if there's no heading |
|-|-|
| Dockets | Collected, Route, Farm, Liters, Bottle |
| Lab results | Tested, Bottle, Fat, Protein, Note |
| Factory intake | Received, Route, Liters |

- **In each box, the example gives way to the lines that you paste there.** Lines that you've added to it
  stay, and so does one whose time, or more than one cell, you've changed.
  *Limits:* The example's results can reach a real statement until it's cleared. "Load the example" puts
  the order of dates back to "Day first".

#### Cells and columns

- **Cells are separated by tabs, semicolons or commas,** and a record has to be on one line. A line that
  won't read is reported under its box.
- **Under a heading, columns can be in any order,** and can have the usual other names. A line that fills
  two columns of the same name, such as "Liters 1" and "Liters 2", is reported.
  *Limits:* A heading with a cell that begins with a digit is reported, and isn't used for the lines under
  it. A lab line with no date and no cell that begins with a digit can be taken for a heading.
- **A column that the page doesn't use is named under the box.**
  *Limits:* It's only named, even if it has a test's time. To have it read, change its heading.
- **Between commas, a number that has a comma needs quotes.** Without them the line has a cell too many,
  and is reported even if the extra cells are blank. So is a good line that ends in a spare comma, unless
  its heading has as many cells. Between tabs or semicolons, blank extra cells do no harm.
  *Limits:* A line that also stops short of its last column isn't caught. With no comma for its Note,
  `7,4.12,3,48` gives protein 3.00. `Ash,1,240` reads as 1 liter in bottle 240, so it's set aside as too
  small, and has to be corrected to be paid.
- **A mark before exactly three digits groups thousands,** so 12.500 is 12,500 liters.
- **Case is ignored,** and so are zeros in front of a farm's, a route's or a bottle's number.
- **A lab line with a cell that begins with a quote and never closes it is reported,** and its result is
  unreadable. The same goes for the line that closes the quote.
  *Limits:* The lines aren't joined, so read the whole note before you correct the first. If a note runs
  on without quotes, only its second line is reported. A docket's note that runs over two lines, ahead of
  its Bottle column, loses the bottle.

#### Dates and times

- **Dockets need a time of day, but lab results and the intake can have a date alone.** A time is read as
  the wall clock's, with no zone, and can have a column of its own. `00:00` is a real time, and a blank
  Time cell is no time. Unless it's taken for a heading, a line is reported if its time won't read or it
  has no date. So is a lab line whose time has slipped into its Bottle column.
- **"Analysis date" and "Analysis time" are the test's,** ahead of a plain "Date" or "Time".
- **A plain "Time" goes with the nearest column of dates,** however that's headed, or between two, with
  the one before it. If that isn't the record's own date, Time is ignored. A column that the page doesn't
  use is one of dates if any line has a date in it, such as 1/3/27 or 1 Mar.
  *Limits:* If that column is blank on every line, or its dates are like 1/3 or 20270301, put "date" at
  the end of its heading.

#### Spoiled samples

- **A sample is spoiled** if it has no figures, a Spoiled or Rejected column says so, or any of its notes
  has a spoiling word that isn't denied. Its notes are its status, its condition, its flag and any column
  of notes, remarks or comments.
- **The spoiling words** are broken, clotted, curdled, fail, failed, frozen, invalid, leaked, leaking,
  reject, rejected, sour, soured, spoilage, spoiled, spoilt and void, and "not valid". One is denied if
  "no" or "not" comes directly before it, or if "or" joins it directly to a denied one, as in "not sour or
  frozen". "Not valid" has its own "not", so nothing denies it.
  *Limits:* The page doesn't understand sentences. "Retest after failed run" still spoils a sample, and so
  does "No label or broken seal".

### Check

#### Which dockets are accepted

- **A docket is accepted unless it's set aside,** which it is if it has no liters, is under the smallest
  collection or over the largest, or repeats another's farm, time, liters and bottle. A copy that differs
  in any of those counts again, even if only in its liters, since a farm may have two tanks.
- **The smallest collection is usually 20 liters, and the largest 15,000.** Exactly either is accepted,
  and a smallest of 0 turns that rule off.
- **If only a line's farm or liters won't read, it's listed as set aside, with no liters.**

#### Which farm a docket is from

- **The number decides the farm.** It's in a column such as "Farm no", "Farm #" or "Supplier code". The
  statement is headed with the name that most of that number's dockets give, or on a tie, the first
  pasted. Lines that are set aside count toward the name, and lines that are left out don't.
  *Limits:* A supplier code that's all letters goes by code and name, so a second spelling splits the farm.
- **A docket with a blank number,** or "-", belongs to the numbered farm that's headed with its name, if
  there's exactly one. Otherwise it goes by its name. One with "n/a" or "0" goes by that and its name.
- **Names are compared ignoring case, repeated spaces, and ' against ’.**
  *Limits:* Any other spelling is another farm, so OBrien isn't O'Brien. `#N/A` and `-` are taken for
  farms' names.

#### Visits and tanks

- **A farm's accepted collections make up visits.** In time order, the earliest starts one, which has
  every collection up to and including the longest visit after it. The next starts another. The longest
  visit is from 0 to 180 minutes, and is usually 45. Routes, midnight and the month's end don't split a
  visit, though each docket keeps its own line, month and run. A docket that's set aside, left out or
  unreadable is in no visit.
- **A farm has one tank, or up to 9 if you say so.** Tanks go by the farm's number, or by its name if it
  has none, just as its dockets do. They outlast a new paste and Reset, and change no result.
  *Limits:* A farm that gets its first number starts again with one tank.

#### Doubtful dockets

Check has a list for each of three doubts. A doubt changes nothing, so an accepted docket is still paid,
and lends its result, under the farm that's shown. Statements and Check's step count each doubtful docket
once, for whatever reasons and in whichever month.

- **It may be another farm's** if it gives a name that its number's statement isn't headed with, or if it
  has no number and several numbered farms have its name. A blank name raises no doubt.
  *Limits:* A wrong number that no other docket has raises no doubt, and nor does a wrong year.
- **It may undo a correction,** as when a file is opened again. That's each of the accepted dockets of
  different farms that have the same time, liters and bottle, and one that has the farm, time, liters and
  bottle of a left-out line above it. Blank bottles count as the same. Check names the other line, or if
  there are several, the first of each kind. A left-out line's farm is found as a docket's is, or by its
  name if no docket has its number.
  *Limits:* A corrected time may go unnoticed. So may corrected liters or a corrected bottle, if the farm
  has a tank to spare, and a line that was corrected and then left out, or had its farm and more changed.
- **It may have been sent twice** if its visit has more collections than its farm has tanks. Check lists
  the visit's dockets together, and you can give the farm more tanks there.
  *Limits:* A docket that's sent again raises no doubt if the farm has a tank to spare that day, or if its
  time puts it in another visit.

### Pair

These are all of the rules for when a sample is matched.

1. **A bottle holds what was last put in it.** A sample is of the last docket that named its bottle no
   later than the test, and never falls back on an older one. If that docket was set aside for its
   liters, the sample is unmatched.
   *Limits:* A docket can't be allowed for if it was never pasted, so keep the window short.
2. **A visit's tanks may share a bottle.** Of those that named it no later than the test, the last is
   matched, or on a tie, the one with most liters. The others have the reason "Same bottle as another
   tank", and aren't drawn or suggested as lacking a sample. A tank that named the bottle after that test
   does lack one.
3. **The test has to be within the window** after the matched docket. That's "Tested within", which is
   usually 48 hours.
4. **If two dockets name a bottle within the turnaround, and aren't of one visit, neither gets the
   sample.** The turnaround is usually 8 hours. A docket that contests any of a visit's tanks stops the
   sample, and so does one that names the bottle between two of them, however short the turnaround.
   *Limits:* A second tank that's set aside as too small contests a shared bottle.
5. **A docket's line that's left out, or reported as unreadable, still holds its bottle.** If its time is
   after the matched docket's and no later than the test, the sample is unmatched, and the line is named.
   It never takes a sample, or contests a docket at the same time or later. If its time won't read, it
   stops every sample of its bottle until it's corrected or deleted, and leaving it out isn't enough.
   *Limits:* A resent docket that's later than the real one has to be deleted, since it still holds the
   bottle when it's left out. A `//` remark with enough separators is taken for a docket.
6. **If it's unclear which cell of such a line is the bottle, it holds each one that may be,** whatever
   mix of commas, semicolons and tabs it has. With too many cells, or no Bottle column, that's every cell.
   But a line of commas whose extra cells are blank, and whose time and liters read, holds just the cells
   from its Bottle column on.
   *Limits:* A line that's deleted, or stops short of its Bottle column, holds nothing. A line that has
   slipped along, but still has no more cells than columns, may hold the wrong cell.
7. **A test with only a date is matched only with a collection that it would be of at any time on that
   date.** Its window runs to the midnight that ends the date. If a docket named its bottle on that date,
   after 00:00, the test may have come before or after it. So neither that docket nor an earlier one gets
   the sample, even in one visit, until you type the test's time, which the reason asks for. A line of
   that date that holds the bottle stops it too. In other ways it's like any other test, and the two kinds
   can be mixed. It's shown by its date alone, on the page and in the download, and is drawn across its
   whole day. Correct keeps it without a time, unless you type one.
   *Limits:* A laboratory that tests on the day of collection, or whose bottles go out again that day,
   still has to give times.
8. **The first test stands,** even if it's spoiled or its result won't read. Of a bottle's tests on one
   date, those with a time come first, and then the rest, as pasted. To use a second test, leave out the
   first one's line.
   *Limits:* A rerun stands in its place if the first test's time won't read, if its line has too many
   cells, or if it has only a date and its bottle was filled on that date.

### Fill

- **A collection's own result is used unless it's spoiled, unreadable or outside the believable ranges.**
  Those are usually 2.5% to 7% for fat, and 2.5% to 5% for protein.
- **A collection with no usable result shares its visit's.** It takes the average, by liters, of the
  visit's measured results, before or after it. It's marked "Borrowed from the same visit", and counts as
  borrowed. If it also shares a bottle, it's left out of "Missing tests", which says how many were.
- **If its visit has none, it borrows from the farm's earlier visits.** "Use at most", which is usually 3,
  and "Latest result" count the latest visits that have a measured result within the look-back, which is
  usually 7 days. All such results of those visits go in, averaged by their own liters, or for "Recent
  lowest", the lowest. The mark names each day once. The look-back runs from docket to docket, so it may
  take in only part of the oldest visit.
- **A borrowed result is never lent again,** and under "Don't borrow", nothing is borrowed or shared.

### Compare

- **A run is one route's accepted collections and intakes for one day.** The day usually begins at
  midnight, and a run agrees if the two totals are within the tolerance, which is usually 0.5%. A
  difference is reported, and never changes a farm's liters.
  *Limits:* An intake with no time is taken as 23:59, is listed so if it's repeated, and can miss a night
  run.
- **An intake that repeats another's route, time and liters counts once,** and the repeat is listed.
  *Limits:* Two real loads of the same size on one day need times to tell them apart.

### Statements

- **A statement has one farm's accepted collections for one month.** Its fat and protein are the averages,
  by liters and to the nearest hundredth, of those that have a result. Untested liters count in its total,
  but not in its fat or protein. It doesn't say when a test was made.
- **Unmatched samples are listed under the statements,** each with its reason.
- **In print, each farm starts a new sheet,** and every sheet names its farm and month.
  *Limits:* The browser repeats that heading, so try a long statement before you print from one that isn't
  Chromium.

## For the programmer

    stet prove          # proves the claims
    stet test           # runs the tests, many of them in Chromium
    stet test --scripts # also runs test/print.py, which needs Python 3.10 or later
    stet release        # writes the site to site/dist

| In site/src | What it has |
|-|-|
| reading/ | Turns text into records. reader.stet has the proved loop, splitting.stet splits a line, values.stet reads its values, dockets.stet gives dockets their farms, and holds.stet guesses a broken line's bottle. |
| join/ | The rules of Check, Pair, Fill, Compare and Statements. report.stet has the main claims, and model.tests has the slow model. |
| doubts.stet, tanks.stet | The doubtful dockets, and the farms' tanks. |
| explaining.stet, exports.stet | The reasons and marks, and the files to download. |
| desk.stet, views/ | The state and the screens. |

A module's tests are beside it. They share pasting.tests for pasted text, and coop.tests for the page. The
spec functions, the model and the tests' own ways of writing records and figures look like copies of the
code on purpose, so keep them apart from it. A month of 300 farms, which is 9,300 dockets, took under
0.2 s for each change when it was measured.

The page uses Stet's look, data tables, code field, tabs, dialogs, menus, toasts, tooltips, range slider,
uploads and undo. It leaves extra/data_table in two places. A printed statement is a plain table, since
it's a document with nothing to sort or page, and hundreds may be open at once. The calendar of farms is a
drawing, whose figures are also in the statements. The table's editable grid isn't used for corrections,
since a line that won't read may have no row in any table.
