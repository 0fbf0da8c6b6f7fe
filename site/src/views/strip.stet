// The stages in a row, each with what it has done to all that was pasted.
import widgets/tabs
import ../desk
import ../navigation { Stage }
import ../reading/columns { Sheet }
import ../wording

// `trouble` is blank if there's nothing to look into.
data Summary { done: Text, trouble: Text = "", all_clear: Text }

pub view StageStrip() {
  <tabs.Tabs
    id="stages"
    class="strip"
    aria-label="Stages"
    items={Stage.all}
    selected={navigation.stage}
    on.select={navigation.go_to(value)}
  >
    view label(stage) {
      summary = summarize(stage)
      <span class="strip-title" data-stage={stage.name}>
        <i>"{Int(stage) + 1}"</i>{stage.title}
      </span>
      <span class="strip-done">{summary.done}</span>
      <span class="strip-note" class.trouble={not summary.trouble.is_empty()}>
        if summary.trouble.is_empty() { {summary.all_clear} } else { {summary.trouble} }
      </span>
    }
  </tabs.Tabs>
}

fn summarize(stage: Stage) -> Summary {
  (records, report) = (desk.records, desk.report)
  match stage {
    :paste => {
      count = Sheet.all.sum(sheet => records.count(sheet))
      summary(
        count,
        if count == 1 { "record" } else { "records" },
        records.problems.size,
        "unreadable",
      )
    }
    :check => summary(report.collections.size, "accepted", report.set_aside_count(), "set aside")
      .with_trouble(desk.doubtful_count, "doubtful")
    :pair => summary(
      report.samples.size - desk.unmatched.size,
      "matched",
      desk.unmatched.size,
      "unmatched",
    )
    :fill => {
      borrowed = report.collections.count(it => it.test is :borrowed(_, _))
      summary(borrowed, "borrowed", report.collections.count(it => it.test is :missing), "untested")
    }
    :compare => {
      agreed = desk.runs.count(run => run.standing(desk.rules) == :agrees)
      summary(agreed, "agreed", desk.runs.size - agreed, "in question")
    }
    :statements => Summary {
      done: "{wording.liters(report.statements.sum(it => it.liters))} L",
      all_clear: "on {report.statements.size.with_noun("statement", "statements")}",
    }
  }
}

fn summary(done: Int, done_word: Str, troubles: Int, trouble_word: Str) -> Summary {
  Summary {
    done: "{done.with_commas()} {done_word}",
    trouble: if troubles == 0 { "" } else { "{troubles.with_commas()} {trouble_word}" },
    all_clear: "none {trouble_word}",
  }
}

fn Summary.with_trouble(self, troubles: Int, word: Str) -> Summary {
  if troubles == 0 { return self }
  more = "{troubles.with_commas()} {word}"
  Summary { ..self, trouble: if @trouble.is_empty() { more } else { "{@trouble}, {more}" } }
}
