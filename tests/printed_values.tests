// How values and conditions are printed in an explanation.
import featureflags { Arm, Config, Decision, Flag, Prerequisite, Rule, Split }

type Texts = Config<Text, Text>

// No condition holds, and the subject has bucket 0.
fn decide_for_anyone<T: Owned + Copy + Equal>(config: Config<T, T>, flag: Str) -> Decision<T, T> {
  config.decide(flag, 0, (_, _) => false, _ => "key", _ => 0)
}

fn explain(config: Texts, flag: Str) -> Text { "{decide_for_anyone(config, flag)}" }

fn footer_with(banner: Str) -> Texts {
  Texts.build([
    Flag { name: "banner", default: banner },
    Flag {
      name: "footer",
      default: "Sale\n\"now\"",
      prerequisites: [Prerequisite { flag: "banner", value: " " }],
    },
  ])
}

test "text that couldn't be read is quoted, and other text isn't" {
  expect explain(footer_with(""), "footer").lines() == [
    `footer is "Sale\n\"now\"" by default, as prerequisite banner isn't met`,
    `  prerequisite banner: not met, as it's "" and not " "`,
    `banner is "" by default, as no rule matched`,
  ]

  expect explain(footer_with("Big sale"), "banner")
    == "banner is Big sale by default, as no rule matched"
}

// The characters that matter and some that don't, each with how it's written between quotes.
table Character | plain: Str | quoted: Str {
  space         | " "        | " "
  line_feed     | "\n"       | `\n`
  carriage      | "\r"       | `\r`
  quote         | `"`        | `\"`
  backslash     | `\`        | `\\`
  letter        | "n"        | "n"
  accented      | "é"        | "é"
  tab           | "\t"       | "\t"
}

// Deciding "top" reports `value` in every place that a value or a condition can be.
fn printed_everywhere<T: Owned + Copy>(value: T, other: T) -> Config<T, T> {
  split = Split<T>.new("salt", [Arm { name: "a", value, share: 100 }])
  Config<T, T>.build([
    Flag {
      name: "ruled",
      default: other,
      rules: [Rule { name: "few", when: [value], value: other }, Rule { name: "all", value }],
    },
    Flag { name: "split", default: other, rules: [Rule { name: "arms", split }] },
    Flag {
      name: "top",
      default: value,
      prerequisites: [
        Prerequisite { flag: "ruled", value },
        Prerequisite { flag: "split", value: other },
        Prerequisite { flag: "plain", value },
      ],
    },
    Flag { name: "plain", default: other },
  ])
}

test "any text can be read wherever it's printed, and adds no line" (characters: List<Character>) {
  text = characters.map(character => character.plain).join("")
  needs_quotes = characters is [] | [:space, ..] | [.., :space]
    or characters.any(character => character is :line_feed | :carriage)
  escaped = characters.map(character => character.quoted).join("")
  words = if needs_quotes { "\"{escaped}\"" } else { text }

  expect explain(printed_everywhere<Text>(text, "other"), "top") == """
    top is {words} by default, as prerequisite split isn't met
      prerequisite ruled: met, as it's {words}
      prerequisite split: not met, as it's {words} and not other
      prerequisite plain: not met, as it's other and not {words}
    plain is other by default, as no rule matched
    split is {words} by rule "arms"
      rule "arms": matched; split bucket 0 belongs to arm a
    ruled is {words} by rule "all"
      rule "few": condition {words} doesn't hold
      rule "all": matched
    """
}

test "an optional value prints as what it holds, or as none" {
  config = Config<Int?, Text>.build([
    Flag {
      name: "limit",
      default: none,
      rules: [Rule { name: "staff", when: ["staff"], value: some(5) }],
    },
  ])

  (role, line) = each(
    ("staff", `limit is 5 by rule "staff"`),
    ("shopper", "limit is none by default, as no rule matched"),
  )

  decision = config.decide("limit", role, (wanted, actual) => wanted == actual, _ => none, _ => 0)
  expect "{decision}".lines()[0] == line
}

test "any optional prints as what it holds or as none, wherever it is" (
  characters: List<Character>?,
) {
  text = characters.map(list => list.map(character => character.plain).join(""))
  decision = decide_for_anyone(printed_everywhere<Text?>(text, "other"), "top")
  expect "{decision}" == explain(printed_everywhere<Text>(text else "none", "other"), "top")
}

type Price = Int where it >= 0

Price is Shown {
  fn text(self) -> Text { "{Int(self)}\ncents" }
}

test "a type's own words are kept, and are quoted if need be" {
  expected = explain(printed_everywhere<Text>("5\ncents", "6\ncents"), "top")
  expect "{decide_for_anyone(printed_everywhere<Price>(5, 6), "top")}" == expected
  expect "{decide_for_anyone(printed_everywhere<Price?>(5, 6), "top")}" == expected
}
