import ./fixtures/fast_lane { pages, pages_with_search, shop_with }

test "keys are listed in the order that they were pinned, and pinning one again changes nothing" {
  var config = shop_with([pages()])
  expect config.pinned_keys("pages", "fast-lane").is_empty()
  for key in ["9", "7", "9"] { config.pin("pages", "fast-lane", key) }
  expect config.pinned_keys("pages", "fast-lane") == ["9", "7"]
}

test "unpinning keeps the others in order, and a key that's pinned anew goes last" {
  var config = shop_with([pages()])
  for key in ["9", "7", "07", ""] { config.pin("pages", "fast-lane", key) }
  config.unpin("pages", "fast-lane", "9")
  expect config.pinned_keys("pages", "fast-lane") == ["7", "07", ""]

  config.pin("pages", "fast-lane", "9")
  expect config.pinned_keys("pages", "fast-lane") == ["7", "07", "", "9"]
}

test "a pin takes no bucket, and unpinning leaves no trace" {
  var config = shop_with([pages()])
  config.pin("pages", "fast-lane", "7")
  layer = config.layers["pages"]
  expect layer.share("fast-lane") == 20 and layer.free() == 80 and layer.owner(5425) is none

  config.unpin("pages", "fast-lane", "7")
  expect config == shop_with([pages()])
}

test "an unknown layer or experiment, or a key that isn't pinned, is refused with nothing changed" {
  var config = shop_with([pages()])
  config.pin("pages", "fast-lane", "7")
  before = copy config

  expect config.pin("nowhere", "fast-lane", "7") fails :unknown_layer("nowhere")
  expect config.pin("pages", "nothing", "7") fails :unknown_experiment("nothing")
  expect config.unpin("nowhere", "fast-lane", "7") fails :unknown_layer("nowhere")
  expect config.unpin("pages", "nothing", "7") fails :unknown_experiment("nothing")
  expect config.unpin("pages", "fast-lane", "9") fails :not_pinned("9", "fast-lane")
  expect config.pinned_keys("nowhere", "fast-lane") fails :unknown_layer("nowhere")
  expect config.pinned_keys("pages", "nothing") fails :unknown_experiment("nothing")
  expect config == before
}

test "an experiment can't be removed until its keys are unpinned" {
  var config = shop_with([pages(each(0, 20))])
  config.pin("pages", "fast-lane", "7")
  var layer = copy config.layers["pages"]
  expect layer.remove("fast-lane") fails :has_pins("fast-lane")
  expect layer == config.layers["pages"]

  config.unpin("pages", "fast-lane", "7")
  layer = copy config.layers["pages"]
  layer.remove("fast-lane")
  expect layer.experiments.is_empty() and layer.free() == 100
}

test "a key has one pin in a layer, which another experiment can neither take nor undo" {
  var config = shop_with([pages_with_search()])
  config.pin("pages", "fast-lane", "7")
  config.pin("pages", "search", "9")
  before = copy config

  expect config.pin("pages", "search", "7") fails :already_pinned("7", "fast-lane")
  expect config.unpin("pages", "search", "7") fails :not_pinned("7", "search")
  expect config == before

  config.unpin("pages", "fast-lane", "7")
  config.pin("pages", "search", "7")
  expect config.pinned_keys("pages", "search") == ["9", "7"]
  expect config.pinned_keys("pages", "fast-lane").is_empty()
}

test "pins outlast changes to the layer's other experiments, and building again" {
  var config = shop_with([pages_with_search()])
  for key in ["9", "7"] { config.pin("pages", "fast-lane", key) }

  var layer = copy config.layers["pages"]
  layer.remove("search")
  layer.add("menu", 10)
  layer.grow("menu", 80)
  expect shop_with([layer]).pinned_keys("pages", "fast-lane") == ["9", "7"]
}
