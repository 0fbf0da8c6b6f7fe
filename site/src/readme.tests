// Follows README.md's example, taking the lines to paste and the statement from the file itself.
import test_tabs { css, open_tab }
import ./coop { go_to, rows }

const readme: Str = embed "../../README.md"

// The words of the quoted statement, without the marks that lay it out.
fn quoted_statement() -> Text {
  quoted = readme.lines().filter_map(line => line.strip_prefix(">").map(it => Text(it))).join(" ")
  plain = quoted.replace("**", "").replace("|", " ")
  plain.words().list().filter(it => it != "-").join(" ")
}

test "on a first visit, README.md's example gives the statement that it shows" with test_tabs {
  set_time_limit(120s)
  [_, dockets, _, samples, _] =
    readme.split_text("```\n").list().map(it => Text(it)) else panic("it has two blocks to paste")
  tab = open_tab("/")
  tab.click("Clear the example")
  tab.paste("Dockets", dockets)
  tab.paste("Lab results", samples)
  go_to(tab, :statements)
  tab.click("Ash")
  expect rows(tab, ".paper").size == 3

  shown = ["hgroup > *", "dt", "dd", "th", "td", ".small-print"].flat_map(
    part => tab.texts(css(".paper {part}"))
  )
  expect shown.join(" ") == quoted_statement()
}
