// The rules for pairing, and what came of them.
import ../desk
import ../join/rules { Rules }
import ../navigation
import ./bottles { Bottles }
import ./dials { Dial, RuleBar }
import ./parts { MonthPicker, NothingYet, StageHead }
import ./unmatched { UnmatchedSamples }

const usual = Rules {}

pub view PairStage() {
  <StageHead
    title="Pair samples with dockets"
    lead="A sample belongs to the last docket that named its bottle before the test. A visit's tanks may share a bottle, and on a tie the one with most liters gets the sample. If any other docket names it within the turnaround, none gets it. A test with no time is counted to the midnight that ends its date, and is unmatched if its bottle was filled during that day."
  >
    <MonthPicker/>
  </StageHead>
  <RuleBar
    usual={Rules {
      ..desk.rules,
      window_hours: usual.window_hours,
      turnaround_hours: usual.turnaround_hours,
    }}
  >
    <Dial
      label="Tested within"
      shown="{desk.rules.window_hours} h"
      setting={desk.rules.window_hours}
      low={1}
      high={168}
      on.turn={desk.set_rules(Rules { ..desk.rules, window_hours: value }, control: "window")}
    />
    <Dial
      label="Bottle turnaround"
      shown="{desk.rules.turnaround_hours} h"
      setting={desk.rules.turnaround_hours}
      low={0}
      high={24}
      on.turn={desk.set_rules(
        Rules { ..desk.rules, turnaround_hours: value },
        control: "turnaround",
      )}
    />
  </RuleBar>
  if desk.report.samples.is_empty() {
    <NothingYet message="There are no lab results to pair."/>
  } else {
    if navigation.month is some(month) { <Bottles month={month}/> }
    <UnmatchedSamples/>
  }
}
