import ../join/fixtures { dated, hour }
import ../join/records { Sample }
import ../pasting { ash, complaints, joined, listed, read_one, results }
import ../sheets { Sheets }
import ./reader { Records }

test "a missing column is named" {
  expect complaints(read_one(:dockets, "Date,Farm,Liters\n2027-03-01 06:00,Ash,100"))
    == ["2: The heading has no Bottle column."]
  expect complaints(read_one(:samples, "Tested,Bottle\n2027-03-01 06:00,7"))
    == ["2: The heading has no Fat column."]
}

test "a sample is spoiled if the laboratory says so, or gives no figures" {
  line = each("4.1,3.4,Sour on arrival,", "SPOILED,,,", ",,,", "-,-,,", "4.1,3.4,,yes")
  expect read_one(:samples, "Tested,Bottle,Fat,Protein,Note,Spoiled\n2027-03-01 12:00,7,{line}")
    == Records { samples: [Sample { line: 2, tested: :at(hour(12)), bottle: "7", quality: none }] }
}

test "a harmless note doesn't spoil a sample, and the time of the test is the one that's read" {
  records = read_one(
    :samples,
    "Date,Tested,Bottle,Fat %,Protein %,Note,Spoiled\n2027-03-01 06:00,2027-03-01 12:00,7,4.1,3.4,ok,no",
  )
  expect records.samples == [
    Sample {
      line: 2,
      tested: :at(hour(12)),
      bottle: "7",
      quality: Quality { fat: 4.1, protein: 3.4 },
    },
  ]
}

test "a sample is spoiled by any of its notes" {
  notes = each("Final,Sour", "Rejected,", "No,Sour")
  records =
    read_one(:samples, "Tested,Bottle,Fat,Protein,Status,Note\n2027-03-01 12:00,7,4.1,3.4,{notes}")
  expect records.samples.map(it => it.quality) == [none]
}

test "a sample that the laboratory calls spoiled isn't used, wherever it says so" {
  (heading, cells) = each(
    ("Comments", "Sour"),
    ("Sample condition", "Clotted"),
    ("Spoiled,Rejected", "no,yes"),
    ("Note", "No - spoiled"),
  )
  records =
    read_one(:samples, "Tested,Bottle,Fat,Protein,{heading}\n2027-03-01 12:00,7,4.1,3.4,{cells}")
  expect records.samples.map(it => it.quality) == [none]
}

fn is_used(note: Str) -> Bool {
  shown =
    results(joined(Sheets { dockets: ash, samples: "2027-03-01 14:00,7,4.00,3.40,\"{note}\"" }))
  expect shown == ["1,000 4.00 3.40 Tested"] or shown == ["1,000 - - Untested"]
  shown[0].ends_with(" Tested")
}

test is_used {
  "Not valid"                     => false
  "Spoilage"                      => false
  "Not sour, but frozen"          => false
  "No label or broken seal"       => false
  "Retest after failed run"       => false
  "Valid"                         => true
  "No spoilage"                   => true
  "not sour or frozen"            => true
  "Not sour or clotted or frozen" => true
}

test "a lab line may have a date alone, or a blank Time" {
  records = read_one(
    :samples,
    each(
      "2027-03-02,7,4.00,3.40,",
      "02/03/2027,7,4.00,3.40,",
      "2027-03-02,{each("14", "1400", "140000")},4.00,3.40,",
      "Date,Time,Bottle,Fat,Protein\n2027-03-02,,7,4.00,3.40",
    ),
  )
  expect complaints(records).is_empty()
  expect records.samples.map(it => it.tested) == [dated(2, "7").tested]
}

test "00:00 is a real time" {
  expect read_one(:samples, "2027-03-02 00:00,7,4.00,3.40,").samples.map(it => it.tested)
    == [:at(hour(24))]
}

test "a lab line is reported if it has no date, or its time won't read or is in the wrong column" {
  heading = "Date,Time,Bottle,Fat,Protein"
  (text, complaint) = each(
    ("2027-03-02 noon,7,4.00,3.40,", "1: “2027-03-02 noon” isn't a date and time."),
    (",7,4.00,3.40,", "1: Tested is blank."),
    ("{heading}\n2027-03-02,noon,7,4.00,3.40", "2: “2027-03-02 noon” isn't a date and time."),
    ("{heading}\n,14:00,7,4.00,3.40", "2: Tested is blank."),
    ("2027-03-02,14:00,7,4.00,3.40", "1: “2027-03-02” has no time of day."),
    ("{heading},Time 2\n2027-03-02,,7,4.00,3.40,14:00", "2: “2027-03-02” has no time of day."),
  )
  expect complaints(read_one(:samples, text)) == [complaint]
    and read_one(:samples, text).samples.is_empty()
}

test "a second tank's column of liters isn't dropped in silence" {
  records = read_one(:dockets, """
    Date,Farm,Liters 1,Liters 2,Bottle
    2027-03-01 06:00,Ash,1000,900,7
    2027-03-01 07:00,Birch,800,,8
    """)
  expect complaints(records) == ["2: It has more than one Liters cell."]
  expect listed(records).map(it => (it.liters, it.bottle)) == [(0, "7"), (800, "8")]
}
