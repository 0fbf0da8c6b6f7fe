// The bottles that a docket's line still holds if it's left out or won't read.
import ../pasting { ash, complaints, headed, joined, results, unmatched }

const early_sample = "2027-03-01 14:00,7,4.00,3.40,"

test "a line whose liters won't read doesn't contest a later docket, though one of 0 liters does" {
  unread = headed("2027-03-01 05:00,N,Birch,9oo,7\n{ash}", samples: early_sample)
  expect complaints(unread.records()) == ["2: “9oo” isn't a number of liters."]
  expect results(joined(unread)) == ["1,000 4.00 3.40 Tested"]
  expect unmatched(joined(unread)).is_empty()

  empty = headed("2027-03-01 05:00,N,Birch,0,7\n{ash}", samples: early_sample)
  expect complaints(empty.records()).is_empty() and results(joined(empty)) == ["1,000 - - Untested"]
  expect unmatched(joined(empty))
    == ["Two dockets name it: Birch (1 Mar 05:00) and Ash (1 Mar 06:00)."]
}

test "if such a line and a docket of 0 liters repeat each other, the first decides" {
  (first, second, line) =
    each(("9oo", "0", "1,000 4.00 3.40 Tested"), ("0", "9oo", "1,000 - - Untested"))
  birch = "2027-03-01 05:00,N,Birch,{first},7\n2027-03-01 05:00,N,Birch,{second},7"
  expect results(joined(headed("{birch}\n{ash}", samples: early_sample))) == [line]
}

// The line that's named when two lines of 1 March, under Ash's, both stop its sample.
fn named_line(third: Str, fourth: Str) -> Text {
  [why] = unmatched(joined(headed("{ash}\n{third}\n{fourth}", samples: early_sample)))
    else panic("there's one sample")
  why.cut_text(" of the dockets").0
}

test named_line {
  "// 2027-03-01 09:00,N,Elm,900,7", "// 2027-03-01 08:00,N,Oak,900,7" => "Line 4"
  "2027-03-01 09:00,N,Elm,9oo,7", "// 2027-03-01 08:00,N,Oak,900,7"    => "Line 3"
  "2027-03-01 09:00,N,Elm,9oo,7", "2027-03-01 09:00,N,Oak,9oo,7"       => "Line 3"
  "2027-03-01 08:00,N,Elm,9oo,7", "2027-03-01 09:00,N,Oak,9oo,7"       => "Line 4"
  "// 2027-03-01 09:00,N,Elm,900,7", "2027-03-01 08:00,N,Oak,9oo,7"    => "Line 3"
  "2027-03-01 dawn,N,Elm,900,7", "2027-03-01 09:00,N,Oak,9oo,7"        => "Line 3"
}

test "a line that's listed as set aside counts as naming its bottle, even after the test" {
  (birch, why) = each(
    ("2027-03-02 06:00,N,Birch,9oo,7", "Every docket for this bottle is later than the test."),
    ("// 2027-03-02 06:00,N,Birch,900,7", "No docket names this bottle."),
  )
  expect unmatched(joined(headed(birch, samples: early_sample))) == [why]
}

test "a line whose liters won't read holds its bottle with a stray quote, and without it" {
  sample = early_sample.replace(",7,", each(",7,", `,7",`))
  expect unmatched(joined(headed(`2027-03-01 06:00,N,Birch,9oo,7"`, samples: sample)))
    == ["Line 2 of the dockets (1 Mar 06:00) holds this bottle, but is left out or won't read."]
}
