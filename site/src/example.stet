// A month at a made-up co-op, with one of each thing that goes wrong at a real one.
import random
import time { Date }
import ./join/records { Percent }
import ./reading/columns { Sheet }
import ./reading/rows { left_out_mark }
import ./sheets { Sheets }
import ./wording

// Each of the example's sheets begins with this line, and then a heading.
const mark = "// Example records"

// Fat and protein are in hundredths of a percent.
table Farm    | title: Str     | route: Str | liters: Int | fat: Int | protein: Int | every_days: Int {
  ashgrove    | "Ashgrove"     | "Coast"    | 2650        | 412      | 338          | 1
  ballyroe    | "Ballyroe"     | "Coast"    | 1480        | 431      | 349          | 1
  cloverhill  | "Cloverhill"   | "Coast"    | 3320        | 398      | 331          | 1
  dunmore     | "Dunmore"      | "Coast"    | 1150        | 548      | 392          | 2
  elm_bank    | "Elm Bank"     | "Hills"    | 1890        | 424      | 344          | 1
  foxcover    | "Foxcover"     | "Hills"    | 980         | 452      | 357          | 1
  glenview    | "Glenview"     | "Hills"    | 2240        | 407      | 335          | 1
  high_meadow | "High Meadow"  | "Hills"    | 1320        | 476      | 368          | 2
  islandmore  | "Islandmore"   | "River"    | 4100        | 389      | 326          | 1
  juniper     | "Juniper Lane" | "River"    | 1710        | 519      | 384          | 1
  kilbrack    | "Kilbrack"     | "River"    | 2870        | 416      | 341          | 1
  longacre    | "Longacre"     | "River"    | 2060        | 438      | 352          | 1
}

type Mishap =
  | nothing
  | entered_twice
  | extra_zero
  | no_bottle
  | neighbors_bottle
  | digits_swapped
  | tested_twice
  | held_over
  | lost
  | sour
  | unstirred
  | smudged

// Days are counted from 30 November, so that they're December's dates.
table mishap(farm: Farm, day: Int) -> Mishap {
  :ballyroe   | 8             => :entered_twice
  :glenview   | 17            => :extra_zero
  :elm_bank   | 1 or 21       => :no_bottle
  :kilbrack   | 4             => :neighbors_bottle
  :cloverhill | 9             => :digits_swapped
  :juniper    | 15            => :tested_twice
  :longacre   | 5 or 6 or 19  => :lost
  :dunmore    | 12            => :lost
  :foxcover   | 9..=17        => :sour
  :ashgrove   | 7 or 22 or 23 => :sour
  :glenview   | 2 or 29       => :sour
  :islandmore | 11            => :unstirred
  :ballyroe   | 20            => :smudged
  _           | 25            => :held_over
  _           | _             => :nothing
}

const bottles_owned = 36

type Writer {
  rng: random.Rng,
  bottles_filled: Int = 0,
  dockets: Text = "{mark}\nCollected,Route,Farm,Liters,Bottle\n",
  samples: List<(Moment, Text)> = [],
  intake: Text = "{mark}\nReceived,Route,Liters\n",
}

pub fn sheets() -> Sheets {
  var writer = Writer { rng: random.new(12) }
  for day in -2..=31 {
    for route in ["Coast", "Hills", "River"] { writer.drive(route, day) }
  }

  results = writer.samples.sorted().map(((at, rest)) => "{wording.stamp(at)},{rest}\n").join("")
  Sheets {
    dockets: writer.dockets,
    samples: "{mark}\nTested,Bottle,Fat,Protein,Note\n{results}",
    intake: writer.intake,
  }
}

// Worked out once, since every change to a sheet is compared with it.
const original: Sheets = sheets()

// The sheets that still have the example in them.
pub fn found_in(pasted: Sheets) -> List<Sheet> {
  Sheet.all.filter(sheet => {
    made_up = Set.of(records_in(sheet))
    pasted.text(sheet).lines().any(line => line == mark or made_up.has(line))
  })
}

// Keeps whatever the clerk has added to the sheet.
pub fn removed_from(pasted: Sheets, sheet: Sheet) -> Sheets {
  (lines, made_up) = (pasted.text(sheet).lines(), records_in(sheet))

  // A real month may have a line that's nearly one of these, but pasting it removes the mark.
  corrections = if lines.any(line => line == mark) { 1 } else { 0 }
  kept = lines.filter(
    line => line != mark and not made_up.any(record => is_copy(line, record, corrections))
  )

  heading = original.text(sheet).lines()[1]
  is_bare = kept.all(line => line.is_blank() or line == heading)
  pasted.with_text(sheet, if is_bare { "" } else { kept.map(line => "{line}\n").join("") })
}

fn records_in(sheet: Sheet) -> List<Text> { original.text(sheet).lines()[2..].map(it => Text(it)) }

// The copy may have been left out, and may have corrections in the cells after its time.
fn is_copy(line: Str, record: Str, corrections: Int) -> Bool {
  bare = (line.strip_prefix(left_out_mark) else line).trim()
  if bare.cut(',').0 != record.cut(',').0 { return false }
  (cells, originals) = (bare.split(',').list(), record.split(',').list())
  if cells.size != originals.size { return false }
  List.filled_by(cells.size, at => cells[at] != originals[at]).count(it => it) <= corrections
}

fn Writer.drive(edit self, route: Str, day: Int) {
  var at = (Date.of(2026, 11, 30) else panic("that's a date")).start_of_day() + 24h * day + 5h
  var load = 0
  for farm in Farm.all {
    if farm.route != route or day % farm.every_days != 0 { continue }
    at += 1m * @rng.between(25, 55)
    liters = farm.liters * (@rng.between(950, 1050) - 2 * day) / 1000
    @collect(farm, day, at, liters)
    load += liters
  }

  drift = match (route, day) {
    ("Coast", 14) => -190
    ("River", 22) => 120
    ("Hills", 28) => return
    else => load * @rng.between(-38, 24) / 10_000
  }

  @intake.add("{wording.stamp(at + 50m)},{route},{load + drift}\n")
}

fn Writer.collect(edit self, farm: Farm, day: Int, at: Moment, liters: Int) {
  trouble = mishap(farm, day)
  bottle = 401 + @bottles_filled % bottles_owned
  @bottles_filled += 1
  ending = match trouble {
    :extra_zero => "{liters}0,{bottle}"
    :no_bottle => "{liters},"
    :neighbors_bottle => "{liters},{bottle - 1}"
    else => "{liters},{bottle}"
  }

  line = "{wording.stamp(at)},{farm.route},{farm.title},{ending}\n"
  @dockets.add(line.repeat(if trouble == :entered_twice { 2 } else { 1 }))
  if trouble is not (:no_bottle | :lost) { @analyze(farm, day, at, bottle) }
}

fn Writer.analyze(edit self, farm: Farm, day: Int, collected: Moment, bottle: Int) {
  trouble = mishap(farm, day)
  fat = Percent.units(farm.fat + day / 2 + @rng.between(-11, 11))
  protein = Percent.units(farm.protein + day / 5 + @rng.between(-5, 5))
  hours = if trouble == :held_over { 50 } else if day % 7 == 6 { 27 } else { 8 }
  tested = collected + 1h * hours + 1m * @rng.below(150)
  report = match trouble {
    :digits_swapped => "4{bottle % 10}{bottle / 10 % 10},{fat},{protein},"
    :sour => "{bottle},,,Sour"
    :unstirred => "{bottle},9.84,{protein},"
    :smudged => "{bottle},4.3?,{protein},"
    else => "{bottle},{fat},{protein},"
  }

  @samples.push((tested, report))
  if trouble == :tested_twice {
    @samples.push((tested + 3h, "{bottle},{fat + 0.03},{protein},Rerun"))
  }
}
