// The controls for the rules. Each stage has its own at its top, beside what they change.
import ../desk
import ../join/rules { Rules }

// `usual` is the present rules with this stage's put back as they were at first.
pub view RuleBar(usual: Rules, children: view()) {
  <section class="rule-bar card" aria-label="Rules" on.focusout={desk.end_step()}>
    children()
    <button class="ghost small" disabled={desk.rules == usual} on.click={desk.set_rules(usual)}>
      "Reset"
    </button>
  </section>
}

pub view Dial(
  label: Str,
  shown: Str,
  setting: Int,
  low: Int,
  high: Int,
  is_off: Bool = false,
  on.turn: Int,
) {
  <label class="dial" class.off={is_off}>
    <span>{label} <strong>{shown}</strong></span>
    <input
      type="range"
      aria-label={label}
      aria-valuetext={shown}
      min={low}
      max={high}
      disabled={is_off}
      value={setting}
      on.input={on.turn(value)}
    />
  </label>
}
