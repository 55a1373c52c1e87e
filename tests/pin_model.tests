// Compares a layer's pins with a plain list, through generated changes and restarts.
import featureflags { Experiment, Layer, Percent }
import ./fixtures/shop { ShopConfig, ShopDecision, Shopper, decide }

type Trial = left | right
type Id = Int where 0 <= it <= 3

type Step =
  | pin(Trial, Id)
  | unpin(Trial, Id)
  | grow(Trial, Percent)
  | shrink(Trial, Percent)
  | start_over(Trial)
  | restart

type Steps = List<Step> where it.size <= 16
type Pins = List<(Trial, Id)>

// There's a flag for each experiment, which is :express for those who are in it.
fn left_and_right() -> ShopConfig {
  var layer = Layer.new("pages", "pepper")
  layer.add("left", 0)
  layer.add("right", 50)
  flags =
    Trial.all.map(each => shop.trial(each.name, Experiment { layer: "pages", name: each.name }))
  ShopConfig.build(flags, [layer])
}

// Takes the step in the model, and says if the pins allow it.
fn step_pins(edit pins: Pins, step: Step) -> Bool {
  match step {
    :pin(trial, id) => {
      if not pins.any(pin => pin.1 == id) { pins.push((trial, id)) }
      pins.has((trial, id))
    }
    :unpin(trial, id) => {
      _ = pins.remove(pins.find((trial, id)) else return false)
      true
    }
    :start_over(trial) => not pins.any(pin => pin.0 == trial)
    :grow(_, _) | :shrink(_, _) | :restart => true
  }
}

fn step_config(edit config: ShopConfig, step: Step) -> Bool {
  {
    match step {
      :pin(trial, id) => config.pin("pages", trial.name, "{id}")
      :unpin(trial, id) => config.unpin("pages", trial.name, "{id}")
      :grow(trial, extra) => {
        layer = config.layers["pages"]
        share = layer.share(trial.name) else panic("both experiments are always there")
        config.grow("pages", trial.name, share + min(extra, layer.free()))
      }
      :shrink(trial, total) => {
        share =
          config.layers["pages"].share(trial.name) else panic("both experiments are always there")
        config.shrink("pages", trial.name, min(total, share))
      }
      :start_over(trial) => {
        var layer = copy config.layers["pages"]
        layer.remove(trial.name)
        layer.add(trial.name, 0)
        config = ShopConfig.build(config.flags.values(), [layer])
      }
      :restart => config = ShopConfig.from_json(config.to_json())
    }
  } catch _ {
    return false
  }

  true
}

fn decisions(config: ShopConfig, id: Int) -> List<ShopDecision> {
  Trial.all.map(trial => decide(config, trial.name, Shopper { id }))
}

test "pins follow a model, hold their keys in just one experiment, and touch nobody else" (
  steps: Steps,
) {
  var config = left_and_right(), pins = Pins()
  for step in steps {
    before = copy config
    is_allowed = step_pins(edit pins, step)
    expect step_config(edit config, step) == is_allowed
    expect is_allowed or config == before

    for trial in Trial.all {
      keys = pins.filter(pin => pin.0 == trial).map(pin => "{pin.1}")
      expect config.pinned_keys("pages", trial.name) == keys
    }

    for id in 0..=3 {
      entered = Trial.all.filter(trial => {
        decide(config, trial.name, Shopper { id }).value() == :express
      })

      expect entered.size <= 1
      if pins.first_where(pin => pin.1 == id) is some(pin) { expect entered == [pin.0] }
    }

    if step is :pin(_, moved) | :unpin(_, moved) {
      for id in 0..20 {
        expect id == moved or decisions(config, id) == decisions(before, id)
      }

      for trial in Trial.all {
        expect config.layers["pages"].share(trial.name) == before.layers["pages"].share(trial.name)
      }
    }
  }
}
