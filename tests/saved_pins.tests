import json
import ./fixtures/fast_lane { pages }
import ./fixtures/files { without_spaces }
import ./fixtures/shop { ShopConfig }

// This is how the layer was saved before there were pins.
const old_layer =
  `"name":"pages","salt":"pages-1","experiments":{"fast-lane":[{"first":0,"last":1999}],"menu":[]}`

const pins = `"pins":[{"key":"9","experiment":"fast-lane"},{"key":"8","experiment":"menu"},`
  + `{"key":"7","experiment":"fast-lane"}]`

fn file_with(layer: Str) -> Text { "\{\"flags\":[],\"layers\":[\{{layer}}]}" }

fn unpinned() -> ShopConfig {
  var layer = pages()
  layer.add("menu", 0)
  ShopConfig.build([], [layer])
}

test "pins are saved and loaded in their order" {
  var config = unpinned()
  config.pin("pages", "fast-lane", "9")
  config.pin("pages", "menu", "8")
  config.pin("pages", "fast-lane", "7")
  expect without_spaces(config.to_json()) == file_with("{old_layer},{pins}")

  loaded = ShopConfig.from_json(config.to_json())
  expect loaded == config and loaded.pinned_keys("pages", "fast-lane") == ["9", "7"]
}

test "an old file loads with no pins, and a layer whose last pin has gone is saved as it was" {
  var config = ShopConfig.from_json(file_with(old_layer))
  expect config == unpinned()
  expect ShopConfig.from_json(file_with("{old_layer},\"pins\":[]")) == unpinned()

  config.pin("pages", "menu", "8")
  config.unpin("pages", "menu", "8")
  expect without_spaces(config.to_json()) == file_with(old_layer)
}

test "a file is refused if it pins a key twice, or to an experiment that isn't there" {
  (good, bad) = each((`"8"`, `"9"`), (`"7"`, `"9"`), (`"menu"`, `"nothing"`))
  expect pins.contains(good)
  expect ShopConfig.from_json(file_with("{old_layer},{pins.replace(good, bad)}")) fails json.Error {
    path: "layers[0]",
    ..,
  }
}

test "any keys come back exactly" (keys: Set<Text>) {
  var config = unpinned()
  for key in keys { config.pin("pages", "menu", key) }
  expect ShopConfig.from_json(config.to_json()).pinned_keys("pages", "menu") == keys.keys()
}
