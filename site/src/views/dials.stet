// The controls for the rules. Each stage has its own at its top, beside what they change.
import widgets/range_slider { Range, Slider }
import ../desk
import ../explaining
import ../join/rules { Limits, Rules }

// `usual` is the present rules with this stage's put back as they were at first.
pub view RuleBar(usual: Rules, children: view()) {
  <section class="rule-bar card" aria-label="Rules" on.focusout={desk.end_step()}>
    children()
    <button class="ghost small" disabled={desk.rules == usual} on.click={desk.set_rules(usual)}>
      "Reset"
    </button>
  </section>
}

pub view Dial(
  label: Str,
  shown: Str,
  setting: Int,
  low: Int,
  high: Int,
  is_off: Bool = false,
  on.turn: Int,
) {
  <label class="dial" class.off={is_off}>
    <span>{label} <strong>{shown}</strong></span>
    <input
      type="range"
      aria-label={label}
      aria-valuetext={shown}
      min={low}
      max={high}
      disabled={is_off}
      value={setting}
      on.input={on.turn(value)}
    />
  </label>
}

// The type of its `value` decides which numbers are taken, and what's said of any other.
pub view NumberDial(label: Str, ...input) {
  <label class="dial">
    <span>{label}</span>
    <input inputmode="numeric" .../>
  </label>
}

pub view LimitsDial(label: Str, limits: Limits, on.turn: Limits) {
  live saved = Range { low: limits.low, high: max(limits.low, limits.high) }
  var range = @saved

  // The slider needs a var of its own, which has to follow Reset, Undo and other tabs.
  task follow_saved {
    restart on @saved

    @range = @saved
  }

  <div class="dial" on.input={on.turn(Limits { low: @range.low, high: @range.high })}>
    <span>{label} <strong>{explaining.limits(limits)}</strong></span>
    <Slider
      aria-label={label}
      low_label="{label} from"
      high_label="{label} to"
      min={0}
      max={120}
      value={edit @range}
    />
  </div>
}
