// A program that keeps the package's types inside saved types of its own, in JSON and in bytes.
import bytes { Bytes }
import codec
import json { Json }
import xxh
import acme/featureflags { Arm, Config, Exposure, Flag, Layer, Rule, Split, Verdict }

type Design = classic | one_page | express
type Condition = staff | country(Text)

// Every type of the package that can be saved is inside one of these.
data Archive {
  settings: Settings,
  verdicts: List<Verdict<Design, Condition>>,
  exposures: List<Exposure>,
}

Archive is Json { is_saved = true }

data Snapshot is Bytes { flags: List<Flag<Design, Condition>>, layers: List<Layer> }

// A Config has no format of its own. Saving one like this records the code of `build` too.
type Settings { config: Config<Design, Condition> }

Settings is StandIn {
  fn stand_in(self) -> Snapshot {
    Snapshot { flags: @config.flags.values(), layers: @config.layers.values() }
  }

  fn from_stand_in(take saved: Snapshot) -> Settings? {
    config = Config<Design, Condition>.build(saved.flags, saved.layers) catch _ { return none }
    Settings { config }
  }
}

fn main() {
  var pages = Layer.new("pages", salt: "pages-1")
  pages.add("fast-lane", 60)

  designs = Split<Design>.new("designs-1", [Arm { name: "a", value: :express, share: 100 }])
  checkout = Flag<Design, Condition> {
    name: "checkout",
    default: :classic,
    rules: [Rule { name: "trial", split: designs }],
  }

  config = Config<Design, Condition>.build([checkout], [pages])
  decision = config.decide("checkout", 7, (_, _) => true, id => "{id}", key => xxh.xxh64(key))
  archive = Archive {
    settings: Settings { config },
    verdicts: [decision.verdict],
    exposures: decision.exposures(),
  }

  Console.print(json.encode(json.decode<Archive>(json.encode(archive))))
  Console.print(codec.hex(bytes.encode(archive.settings.stand_in())))
}
