# Reviews

## 9 January 2027, of 8966268

I tried the built page in Chromium: the ticket's cases, odd headings and cells, years 0 and 9999, other
time zones, real pastes, the same file twice, Correct, Undo, and loading the example over real work. A
hundred random months, with half of their tests timed, gave the same collections and the same number of
unmatched samples as a model that I wrote from the rules. No proved rule failed. With 9,300 dockets, each
stage opened in about half a second or less, and all 300 statements in under 3 s.

The rules are the usual ones. "Ash's docket" is `2027-03-01 06:00,N,Ash,1000,7`.

### Bugs, worst first

1. **The time of sampling is taken for the time of the test, and one farm gets another's result.**

       Dockets:      2027-03-01 18:00,N,Ash,1000,7
                     2027-03-02 17:00,N,Birch,900,7
       Lab results:  Sampled,Time,Bottle,Fat,Protein,Tested
                     2027-03-01,18:00,7,5.50,3.90,2027-03-02

   *Right:* The test has only a date, since README.md says that a plain "Time" goes with the nearest
   date. So the sample is unmatched, as it is when the first heading is "Collected" or "Sample date".
   It's Ash's milk, and mustn't go to Birch, whose collection may have come after the test.
   *Seen:* Birch has 5.50 and 3.90, Tested. Ash is untested, and nothing is unmatched or unreadable. Pair
   shows the test at "2 Mar 18:00", which the ticket rules out too. Paste names only "Sampled" as
   ignored. Birch also gets the result under "Collected on", "Sampled on" and "Taken".

2. **A decimal comma silently cuts a figure short when the line's last cell is blank.** With Ash's
   docket, the lab has `2027-03-01 14:00,7,4.12,3,48,`, whose Note is blank, as most are.
   *Right:* The line is reported. It has six cells for five columns and doesn't stop short, and README.md
   says that such a line "has a cell too many, and is reported".
   *Seen:* Nothing is reported, and Ash's statement has protein 3.00, Tested, for 3.48. It's the same
   with a heading and a date alone. Under `Tested,Bottle,Protein,Fat,Note`, the line
   `2027-03-02,7,3.40,4,85,` gives fat 4.00. The docket `2027-03-01 06:00,N,Ash,1240,5,`, for 1,240.5
   liters with no bottle, is accepted as 1,240 liters in bottle 5, and contests that bottle's real docket.

3. **A supplier code that's all letters doesn't keep a farm together.**

       Dockets:      Collected,Supplier code,Supplier,Liters,Bottle
                     2027-03-01 06:00,ASH,Ashgrove,1000,1
                     2027-03-02 06:00,ASH,Ashgrove Farm,1000,2
                     2027-03-03 06:00,ASH,,1000,3
       Lab results:  2027-03-01 14:00,1,4.00,3.40,

   *Right:* One statement of 3,000 liters at 4.00 and 3.40, with line 3 doubtful, as with the code `ASH1`.
   README.md says that farms are told apart by a column such as "Supplier code", whatever their names.
   The exceptions that it gives are a blank, "-", "n/a" and "0".
   *Seen:* Three statements of 1,000 liters, for "ASH", "Ashgrove (ASH)" and "Ashgrove Farm (ASH)". Two
   have no fat or protein, and no docket is doubtful.

4. **Searching a table for a day misses that day's rows, unless the browser is on UTC.** Set it to
   Europe/Paris. With Ash's docket, the lab has `2027-03-14,99,4.00,3.40,` and 30 other unmatched lines,
   so that the list has a search box. Search "Unmatched samples" for `14 Mar`.
   *Right:* The row that's shown as "14 Mar" is found, as on UTC. README.md says that times have no zone.
   *Seen:* It isn't found, but `15 Mar` finds it. In Check's "Accepted", `14 Mar` misses a docket of 14 Mar
   04:30 in America/Chicago, and one of 14 Mar 17:00 in Pacific/Auckland. No figure changes.

5. **Compare gives an intake a time that its line doesn't have.** The intake has `2027-03-01,N,1000` twice.
   *Right:* The repeat is listed as received on "1 Mar".
   *Seen:* "1 Mar 23:59". No figure changes.

### For the owner to decide

I saw each of these. README.md allows for them, or is silent, but they could hurt a farm.

- **Tests with only a date are unmatched if the bottle was filled that day.** That's README.md's open
  question. With Ash's docket, `2027-03-01,7,4.00,3.40,` leaves Ash untested. So does the same test on
  2 March, if Birch fills the bottle at 06:00 that day. A co-op that works like that still needs times.
- **A rerun can then stand in place of the first test.** With Ash's docket, `2027-03-01,7,,,Sour` and
  `2027-03-02,7,5.00,3.80,Rerun` give Ash 5.00, Tested, though "the first test stands, even if it's
  spoiled". The same happens if the first test's time won't read, but that line is reported.
- **Such a test can be given a misleading reason.** Add `2027-03-02 10:00,N,Birch,900,7` to Ash's docket,
  with `2027-03-02,7,4.00,3.40,` and `2027-03-02 15:00,7,5.00,3.80,`. The first may well be Ash's, but its
  reason is that Birch's milk "had already been tested", and doesn't ask for its time.
- **A column that's ignored is named on Paste, and nothing warns of it on Statements.** Under "Time of
  test", a 15:00 rerun that's pasted first stands over the 09:00 test. "Rejected" under "Result" is used
  as a good test. Two Murphys with different numbers under "Member no" share one statement and its results.
- **A line that stops short isn't reported.** `2027-03-02,7,4.12,3,48` gives protein 3.00, Tested. With
  Ash's docket and `2027-03-02 06:00,N,Birch,900`, which has lost its bottle, a test of bottle 7 at 14:00
  on 2 March goes to Ash. `Ash,1,240` is unpaid, though it's listed as set aside.
- **A docket that's sent again an hour later is paid twice,** and isn't doubtful.
- **A farm can be split with no doubt raised,** by a miswritten number such as 140 for 104, or by OBrien
  for O'Brien. A docket with another farm's number is doubtful, but is paid and lends its result there.
- **Notes are judged by single words.** "Spoilage" leaves a result in use, and so does "Arrived warm"
  with "and sour" on the next line, which is reported. "Not sour or clotted", "Antibiotics: fail" and
  "Pass" in a Rejected column each spoil a sample.
- **A second tank that's set aside as too small costs the first its sample,** if they share a bottle.
- **Intakes with only a date can put a good run in question.** Two real loads of one size count once.
  With the day beginning at 18:00, dockets at 22:00 on 1 March and 01:00 on 2 March miss the load that's
  dated 2 March, and show as "No intake" and "No dockets".

## 9 January 2027, a second review, of a12188d

The code is the same as in the review above, whose bugs I didn't try again. I looked where it didn't, in
Chromium: two tabs typing at once, full storage, printing to PDF (in dark mode, from a phone's width, and
300 statements), files with byte order marks and odd line ends, notes that look like separators or
headings, Correct under each separator, the rules' controls, and the tables' sorting and search.

Forty random pastes, each under its own rules and across New Year or a leap day, agreed with my own sums
for borrowing, the statements, their downloads and Compare's runs. Every sample was used once or listed,
and none went to a later collection. The file of collections, opened as dockets, gave the same liters.
With 46,500 dockets, no paste or stage took over about 3 s. Full storage gives a warning that stays up.

The rules are the usual ones. "Ash's docket" is `2027-03-01 06:00,N,Ash,1000,7`.

### Bugs, worst first

1. **An unreadable docket with a semicolon or a tab doesn't hold its bottle, and one farm gets another's
   result.**

       Dockets:      Collected,Route,Farm,Liters,Bottle,Note
                     2027-03-01 06:00,N,Ash,1000,7,
                     2027-03-02 06:00,N,Birch,900,7,late; gate shut, dog loose
       Lab results:  2027-03-02 14:00,7,5.00,3.80,

   *Right:* The sample is unmatched and line 3 is named, as when the note has a comma for its semicolon.
   README.md says that a line that's left out or unreadable "still holds its bottle", and with too many
   cells, "each bottle that any cell names". This line gives its time and its bottle, and isn't short.
   *Seen:* Line 3 is reported, but Ash has Birch's 5.00 and 3.80, Tested, and nothing is unmatched. After
   "Leave this line out", Ash still has them, and Statements has no warning. Ash also gets them with no
   notes at all, if the clerk presses Tab at the end of Birch's line, which types a tab there.

2. **A rejected sample's line is taken for a heading, and the results under it are refused.**

       Dockets:      2027-03-01 06:00,N,Ash,1000,A17
                     2027-03-01 07:00,N,Birch,900,A18
       Lab results:  Tested,Bottle,Fat,Protein,Status,Comment
                     ,A17,,,Rejected,See note
                     2027-03-02,A18,4.00,3.40,,

   *Right:* Line 2 is reported, and Birch has 4.00 and 3.40, Tested, as when the comment is "Leaked". The
   ticket and README.md both say that a lab line with no date is reported.
   *Seen:* Line 2 isn't reported, so it has no Correct button. Line 3, which is good, gets "The heading has
   no Tested column", and Birch is untested. If A17's line comes last, it's dropped with "none unreadable".
   A quoted note whose second line is `see note, rejected"` also goes unreported and stops the next result.

3. **"Load the example" changes the order of dates, and it stays changed.** With empty boxes, choose
   "Month first" and click "Load the example". Paste these dockets, and click "Clear the example".

       03/01/2027 06:00,N,Ash,1000,7
       03/02/2027 06:00,N,Ash,1000,8
       03/03/2027 06:00,N,Ash,1000,9

   *Right:* One statement of 3,000 liters for March. The example only offers to replace records, leaves
   the rules and tanks alone, and reads the same in either order.
   *Seen:* The menu has gone back to "Day first", with no question asked. Ash has 1,000 liters in each of
   January, February and March, and nothing is unreadable. Only a day after the 12th would be reported.

4. **A table's search misses what its rows show, even on UTC.** Use the example.
   *Right:* In Compare, `Factory got less` finds the run of 14 Dec, and `Factory got more` finds two runs.
   In Check's "Accepted", `28 Nov 05:34` finds the first row, which shows just that.
   *Seen:* None finds anything, and nor does `05:34`. So it looks as if no run was short. `short` and
   `over` do find those runs, though the table shows neither word. No figure changes.

### For the owner to decide

I saw each of these. README.md allows for them, or is silent, but they could hurt a farm.

- **A docket's note that runs over two lines can give its sample to another farm.** In bug 1, put Note
  before Bottle, and give Birch a spreadsheet's quoted note with a line break in it. Birch is accepted
  with no bottle, and Ash has its result. Only the second line is reported, and leaving that out ends the
  warning. README.md's rule for a quote that isn't closed covers only the lab's lines.
- **Opening a file again brings back what was corrected.** Open three of Ash's dockets, of 1,000, 900 and
  800 liters. Correct the second's farm to Birch, leave out the third, and open the file again, as one
  would with an export that grows through the month. Both farms are paid for the 900, and Ash for the 800.
  Nothing is doubtful.
- **Leaving out a docket that was sent twice costs the real one its sample.** Send Ash's docket again at
  06:05, and test bottle 7 at 14:00. Both are doubtful. Leave out the second, and Ash is untested. The
  sample's reason names that line, but doesn't say that it has to be deleted.
- **A heading with a cell that begins with a digit can swap fat and protein.** Under
  `Tested,Bottle,Protein,Fat,2nd test`, the line `2027-03-01 14:00,7,3.40,4.00,` gives Ash fat 3.40, Tested.
  The heading is reported as "“Tested” isn't a date and time", and leaving it out ends the warning.
- **A stand-in for a name is taken for a farm.** Two routes' dockets with `#N/A` or `-` as their farm share
  one statement, and one borrows the other's result. Neither is doubtful or unreadable.
- **A docket with the wrong year raises no doubt.** One of 2026 among March 2027's is missing from its
  farm's statement. Its liters are under "In other months", where last month's final days are expected.
- **The example's results can be printed on a real farm's statement.** Paste dockets alone on a first
  visit, with `2026-12-01 05:00,N,Ash,1000,435` among them. Ash has the made-up 4.12 and 3.39, Tested. The
  page says that made-up records are still in, but the statement doesn't.
