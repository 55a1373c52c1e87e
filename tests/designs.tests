// The trial of three designs that the tests of splits share.
import featureflags { Arm, Split }
import ./shop { Design }

pub fn designs() -> Split<Design> {
  Split<Design>.new("designs-1", [
    Arm { name: "a", value: :classic, share: 50 },
    Arm { name: "b", value: :one_page, share: 30 },
    Arm { name: "c", value: :express, share: 20 },
  ])
}

// Who holds every bucket, as in "a 0-4999, b 5000-9999".
pub fn layout(split: Split<Design>) -> Text {
  var runs = List<Text>(), first = 0
  for bucket in 0..10_000 {
    name = split.owner(bucket).name
    if bucket == 9999 or split.owner(bucket + 1).name != name {
      runs.push("{name} {first}-{bucket}")
      first = bucket + 1
    }
  }

  runs.join(", ")
}
