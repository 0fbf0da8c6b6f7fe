import ./pasting { ash, joined }
import ./sheets { Sheets }

// Each doubtful docket's line, and the lines that it names.
fn suspects(dockets: Str) -> List<Text> {
  pasted = Sheets { dockets }
  accepted = joined(pasted).collections.map(it => it.docket)
  copy_doubts(accepted, pasted.records().left_out).map(it => {
    :same_as(other_farms, left_out) = it.cause else panic("that's the cause")
    "{it.docket.line}: {other_farms?.line else 0} {left_out?.line else 0}"
  })
}

test "two farms' dockets are doubtful if they have the same time, liters and bottle" {
  bottle = each("7", "")
  expect suspects("2027-03-01 06:00,N,Ash,1000,{bottle}\n2027-03-01 06:00,S,Birch,1000,{bottle}")
    == ["1: 2 0", "2: 1 0"]
}

test "they aren't if any of those differs, or if they're set aside" {
  other = each(
    "06:00,S,Birch,1000,8",
    "06:00,S,Birch,1000,",
    "06:01,N,Birch,1000,7",
    "06:00,N,Birch,999,7",
  )
  expect suspects("{ash}\n2027-03-01 {other}").is_empty()
  expect suspects("2027-03-01 06:00,N,Ash,5,7\n2027-03-01 06:00,N,Birch,5,7").is_empty()
}

test "a line that's left out only raises a doubt if it's above the docket, and its farm's" {
  expect suspects("// {ash}\n{ash}") == ["2: 0 1"]
  expect suspects("{ash}\n// {ash}{each("", "\n{ash}")}").is_empty()
  expect suspects("// {ash.replace("Ash", "Birch")}\n{ash}").is_empty()
}

test "a docket with both reasons is listed once" {
  expect suspects("// {ash}\n{ash}\n{ash.replace("Ash", "Birch")}") == ["2: 3 1", "3: 2 0"]
}

fn is_same_farm(left_out: Str, accepted: Str) -> Bool {
  not suspects("""
    Date,Farm no,Farm,Liters,Bottle
    // 1/3/27 6:00,{left_out},"1,000",007
    2027-03-01 06:00,{accepted},1000,7
    """)
    .is_empty()
}

test is_same_farm {
  "104,Murphy", "0104,J. Murphy"   => true
  "104,Murphy", "221,Murphy"       => false
  ",Murphy", "104,Murphy"          => true
  "104,Murphy", ",Murphy"          => true
  "104,Kelly", ",Murphy"           => false
  ",Pat O'Brien", "-,PAT  O’BRIEN" => true
  "n/a,Ash", "N/A,ash"             => true
  "n/a,Ash", "n/a,Birch"           => false
}

test "a line that's left out raises its doubt whatever its separators" {
  left_out = each("{ash}\t", "{ash},late; gate shut, dog loose", "2027-03-01 06:00;N,Ash\t1000,7")
  expect suspects("// {left_out}\n{ash}") == ["2: 0 1"]
}
