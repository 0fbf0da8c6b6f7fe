// Decides which farm each docket is from. That waits until all have been read, since any one of
// them may have the wrong name.
import unicode
import ./cells { without_zeros }

// A farm as one docket gives it. Either part may be blank.
pub data Mention { name: Text, number: Text }

// `farm` is the heading of its statement. `doubt` says why it may be the wrong one. `number` is the
// docket's, if it gives a real one.
pub data Finding { farm: Text, doubt: Text? = none, number: Text? = none }

// What a farm is known by from one paste to the next, since its heading may be spelled another way.
// These are saved.
pub type FarmKey = Text

pub fn farm_key(heading: Str, number: Str?) -> FarmKey {
  if number is some(known) { "number {number_key(known)}" } else { "name {name_key(heading)}" }
}

data Numbered { heading: Text, name_key: Text }

// Lines that are left out are given their farms too, but have no say in any other line's.
pub fn identify(mentions: [Mention], left_out: [Mention]) -> Map<Mention, Finding> {
  numbered = numbered_farms(mentions)
  by_name = numbered.values().group_by(farm => copy farm.name_key)
  var findings = Map<Mention, Finding>()

  // Several farms may have "n/a" or "0" in place of a number, so there the name counts too.
  var others = Map<(Text, Text), Text>()
  for mention in Set.of(mentions + left_out) {
    (number, name) = (number_key(mention.number), name_key(mention.name))
    findings[mention] = if numbered.get(number) is some(farm) {
      agrees = name.is_empty() or name == farm.name_key
      Finding {
        farm: farm.heading,
        doubt: if agrees { none } else { "Gives the name {mention.name}" },
        number: mention.number,
      }
    } else if mention.has_number() and others.get(("", name)) is some(unnumbered) {
      // Only lines that are left out have this number, so the farm goes by its name.
      Finding { farm: unnumbered }
    } else {
      apart = Finding { farm: others.get_or_insert((number, name), mention.heading()) }
      match by_name.get(name) {
        some([only]) if number.is_empty() => Finding { farm: only.heading }
        some(several) if number.is_empty() => Finding {
          ..apart,
          doubt: "May be {several.map(it => copy it.heading).join(" or ")}",
        }
        else => apart
      }
    }
  }

  findings
}

fn numbered_farms(mentions: [Mention]) -> Map<Text, Numbered> {
  var farms = Map<Text, Numbered>()
  for number, own in mentions.filter(it => it.has_number()).group_by(it => number_key(it.number)) {
    name = commonest_name(own)
    heading = Mention { name, number: own[0].number }.heading()
    farms[number] = Numbered { heading, name_key: name_key(name) }
  }

  farms
}

// The first that was pasted wins a tie, and gives the spelling.
fn commonest_name(mentions: [Mention]) -> Text {
  by_name = mentions.filter(it => not it.name.is_empty()).group_by(it => name_key(it.name))
  by_name.values().max_by(same => same.size).map(same => copy same[0].name) else ""
}

fn Mention.has_number(self) -> Bool { @number.bytes.any(it => it is '1'..='9') }

fn Mention.heading(self) -> Text {
  if @name.is_empty() or @number.is_empty() { @name + @number } else { "{@name} ({@number})" }
}

fn number_key(number: Str) -> Text { unicode.name_key(without_zeros(number)) }

fn name_key(name: Str) -> Text {
  unicode.name_key(unicode.words(without_zeros(name)).join(" ").replace("’", "'"))
}
