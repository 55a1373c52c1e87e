// How values and conditions are printed in an explanation.
import featureflags { Config, Flag, Prerequisite }
import ./shop { hash }

type Texts = Config<Text, Text>

// No condition holds.
fn explain(config: Texts, flag: Str) -> Text {
  "{config.decide(flag, 0, (_, _) => false, _ => none, hash)}"
}

fn footer_with(banner: Str) -> Texts {
  Texts.build([
    Flag { name: "banner", default: banner },
    Flag {
      name: "footer",
      default: "Sale\n\"now\"",
      prerequisites: [Prerequisite { flag: "banner", value: " " }],
    },
  ])
}

test "text that couldn't be read is quoted, and other text isn't" {
  expect explain(footer_with(""), "footer").lines() == [
    `footer is "Sale\n\"now\"" by default, as prerequisite banner isn't met`,
    `  prerequisite banner: not met, as it's "" and not " "`,
    `banner is "" by default, as no rule matched`,
  ]

  expect explain(footer_with("Big sale"), "banner")
    == "banner is Big sale by default, as no rule matched"
}
