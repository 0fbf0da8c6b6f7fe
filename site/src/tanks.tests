import ./coop { two_tanks }
import ./doubts { crowded_visits, crowding_doubts }
import ./join/rules { Rules }
import ./pasting { joined }
import ./sheets { Sheets }

// The lines of each doubtful visit.
fn crowded(pasted: Sheets, tanks: Tanks = Tanks {}, rules: Rules = Rules {}) -> List<List<Int>> {
  collections = joined(pasted, rules: rules).collections
  crowded_visits(crowding_doubts(collections, pasted.records().farm_keys(), tanks))
    .map(visit => visit.map(it => it.line))
}

// Gives two tanks to the first farm that's pasted.
fn two_for_first(pasted: Sheets) -> Tanks {
  records = pasted.records()
  farm = records.dockets[0].farm
  Tanks {}.with_setting(records.farm_keys()[farm], Setting { farm, count: 2 })
}

test "all of a visit's collections are doubtful if they outnumber the tanks" {
  tanks = two_for_first(two_tanks)
  expect crowded(two_tanks) == [[1, 2]] and crowded(two_tanks, tanks: tanks).is_empty()
  expect crowded(two_tanks.with_more(:dockets, "2027-03-01 06:10,N,Ash,850,7"), tanks: tanks)
    == [[1, 2, 3]]
}

test "dockets of different visits aren't doubtful" {
  expect crowded(two_tanks.with_text(:dockets, two_tanks.dockets.replace("06:10", "06:46")))
    .is_empty()
  expect crowded(two_tanks, rules: Rules { longest_visit_minutes: 9 }).is_empty()
}

test "a docket that's set aside, left out, unreadable or another farm's takes up no tank" {
  other = each(
    "2027-03-01 06:10,N,Ash,800,7",
    "2027-03-01 06:20,N,Ash,22000,7",
    "// 2027-03-01 06:20,N,Ash,700,7",
    "2027-03-01 06:20,N,Ash,7oo,7",
    "2027-03-01 06:00,N,Birch,700,8",
  )
  expect crowded(two_tanks.with_more(:dockets, other), tanks: two_for_first(two_tanks)).is_empty()
}

fn visit_to(farm: Str) -> Sheets {
  Sheets {
    dockets: "Date,Farm no,Farm,Liters,Bottle\n2027-03-01 06:00,{farm},900,7\n2027-03-01 06:10,{farm},800,7",
  }
}

fn keeps_its_tanks(this_month: Str, next_month: Str) -> Bool {
  crowded(visit_to(next_month), tanks: two_for_first(visit_to(this_month))).is_empty()
}

test keeps_its_tanks {
  "104,Murphy", "0104,J. Murphy"   => true
  "104,Murphy", "104,"             => true
  "104,Murphy", "221,Murphy"       => false
  "104,Murphy", ",Murphy"          => false
  "104,", ",104"                   => false
  ",Pat O'Brien", "-,PAT  O’BRIEN" => true
  ",Ash", ",Birch"                 => false
  "n/a,Ash", "N/A,ash"             => true
  "n/a,Ash", "n/a,Birch"           => false
  "0,Ash", "0,Birch"               => false
}

test "a docket with no number has the tanks of the numbered farm that it's given to" {
  mixed = visit_to(",Ash").with_more(:dockets, "2027-03-02 06:00,17,Ash,900,7")
  expect crowded(mixed) == [[2, 3]]
    and crowded(mixed, tanks: two_for_first(visit_to("17,Ashe"))).is_empty()
}
