import test_tabs
import ../coop { go_to, open_stage }
import ../navigation { Stage }

with test_tabs

// One rule from each stage that has any. The tolerance is in tenths of a percent.
table Setting | stage: Stage | label: Str      | usual: Str | changed: Str {
  visit       | :check       | "Longest visit" | "45"       | "60"
  window      | :pair        | "Tested within" | "48"       | "24"
  look_back   | :fill        | "Look back"     | "7"        | "5"
  tolerance   | :compare     | "Tolerance"     | "5"        | "10"
}

test "Reset puts back its own stage's rules, and no other's" {
  set_time_limit(120s)
  reset = each(Setting.all)
  tab = open_stage(:check)
  for setting in Setting.all {
    go_to(tab, setting.stage)
    tab.type(setting.label, setting.changed)
  }

  go_to(tab, reset.stage)
  tab.click("Reset")
  for setting in Setting.all {
    go_to(tab, setting.stage)
    expect tab.value(setting.label)
      == (if setting == reset { setting.usual } else { setting.changed })
  }
}
