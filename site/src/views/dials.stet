// The controls for the rules. Each stage has its own at its top, beside what they change.
import ../desk
import ../join/rules { Rules }

// `usual` is the present rules with this stage's put back as they were at first.
pub view RuleBar(usual: Rules, children: view()) {
  <section class="rule-bar card" aria-label="Rules" on.focusout={desk.end_step()}>
    children()
    <button class="ghost small" disabled={desk.rules == usual} on.click={desk.set_rules(usual)}>
      "Reset"
    </button>
  </section>
}
