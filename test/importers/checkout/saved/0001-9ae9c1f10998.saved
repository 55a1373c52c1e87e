// `stet accept` wrote this. Don't edit it (stet doc SCHEMAS).
stet 55
program src/main.stet

type ./from_deps/acme_featureflags/saved_config.SavedConfig in json by std/format.Coded<std/jsonwalk.Format>
  sum -	889ae0f42d40a8a399cb4c241ed3bf81 read
  step 1 002f9318	-	7e940c9df50f95fd	new

type ./src/main.Condition in json by std/format.Coded<std/jsonwalk.Format>
  sum -	453e066f5603eeff8c06cd5e38cc711b read
  step 1 002f9318	-	1ad15c224bf71e0c	new

type ./src/main.Design in json by std/format.Coded<std/jsonwalk.Format>
  sum -	6aeddf00fe58a4e74b0066ec223e1f6e read
  step 1 002f9318	-	c93ada875cc3f6c1	new

copy from_deps/acme_featureflags/buckets.stet	bucket_count
  pub const bucket_count = 10_000

copy from_deps/acme_featureflags/buckets.stet	Bucket
  pub type Bucket = Int where 0 <= it < bucket_count

copy from_deps/acme_featureflags/buckets.stet	BucketCount
  pub type BucketCount = Int where 0 <= it <= bucket_count

copy from_deps/acme_featureflags/buckets.stet	Span
  pub data Span { first: Bucket, last: Bucket } where first <= last

copy from_deps/acme_featureflags/buckets.stet	Percent
  pub type Percent = Decimal(2) where 0 <= it <= 100

copy from_deps/acme_featureflags/buckets.stet	percent_of
  internal fn percent_of(count: BucketCount) -> Percent { Percent.units(count) }

copy from_deps/acme_featureflags/division.stet	import
  import ./buckets { Bucket, BucketCount, Span, bucket_count }

copy from_deps/acme_featureflags/division.stet	Run
  data Run { last: Bucket, arm: Size }

copy from_deps/acme_featureflags/division.stet	Division
  internal type Division { runs: List<Run> }
    claim @runs.last()?.last == bucket_count - 1

copy from_deps/acme_featureflags/division.stet	Division is Equal
  pub Division is Equal

copy from_deps/acme_featureflags/division.stet	Division.of
  internal fn Division.of(owners: [Size]) -> Division {
    require owners.size == bucket_count

    var runs = List<Run>()
    for bucket, arm in owners {
      if bucket == bucket_count - 1 or owners[bucket + 1] != arm {
        runs.push(Run { last: bucket, arm })
      }
    }

    Division { runs }
  }

copy from_deps/acme_featureflags/division.stet	Division.spans
  internal fn Division.spans(self, arm_count: Size) -> List<List<Span>> {
    var spans = List.filled(arm_count, List<Span>())
    for at, run in @runs {
      first = if at == 0 { 0 } else { @runs[at - 1].last + 1 }
      spans[run.arm].push(Span { first, last: run.last })
    }

    spans
  }

copy from_deps/acme_featureflags/division.stet	owners_from
  internal fn owners_from(spans: [List<Span>]) -> List<Size>? {
    var owners = List<Size>.filled(bucket_count, 0), is_listed = List.filled(bucket_count, false)
    for arm, held in spans {
      for at, span in held {
        for bucket in span.first..=span.last {
          if is_listed[bucket] { return none }
          is_listed[bucket] = true
          owners[bucket] = arm
        }
      }
    }

    if is_listed.has(false) { none } else { owners }
  }

copy from_deps/acme_featureflags/division.stet	tally
  internal fn tally(owners: [Size], arm_count: Size) -> List<BucketCount> {
    var counts = List<BucketCount>.filled(arm_count, 0)
    for done, arm in owners { counts[arm] += 1 }

    counts
  }

copy from_deps/acme_featureflags/flag.stet	import
  import ./buckets { Percent }
  import ./layer

copy from_deps/acme_featureflags/flag.stet	Prerequisite
  pub data Prerequisite<Value: Owned> { flag: Text, value: Value }

copy from_deps/acme_featureflags/flag.stet	Experiment
  pub data Experiment { layer: Text, name: Text }

copy from_deps/acme_featureflags/flag.stet	Rollout
  pub data Rollout { percent: Percent, salt: Text }

copy from_deps/acme_featureflags/layer.stet	import
  import ./buckets { Bucket, Span, bucket_count }

copy from_deps/acme_featureflags/layer.stet	Layer
  pub type Layer {
    pub readonly name: Text,
    pub readonly salt: Text,
    pub readonly experiments: Set<Text>,
    owners: List<Frozen<Text>?>,
    pins: Map<Text, Text>,
  } where owners.size == bucket_count
    claim every owner in @owners {
      if owner is some(name) { @experiments.has(name) }
    }
    claim every _, experiment in @pins { @experiments.has(experiment) }

copy from_deps/acme_featureflags/layer.stet	Layer is Equal
  pub Layer is Equal

copy from_deps/acme_featureflags/layer.stet	Layer.new
  pub fn Layer.new(name: Str, salt: Str) -> Layer {
    Layer { name, salt, experiments: Set(), owners: List.filled(bucket_count, none), pins: Map() }
  }

copy from_deps/acme_featureflags/layer.stet	Layer.owner
  pub fn Layer.owner(self, bucket: Bucket) -> Str? {
    name = try @owners[bucket]
    name[..]
  }

copy from_deps/acme_featureflags/layer.stet	SavedLayer
  pub data SavedLayer {
    name: Text,
    salt: Text,
    experiments: Map<Text, List<Span>>,
    pins: List<SavedPin>? = none,
  }

copy from_deps/acme_featureflags/layer.stet	SavedPin
  pub data SavedPin { key: Text, experiment: Text }

copy from_deps/acme_featureflags/layer.stet	Layer is StandIn
  pub Layer is StandIn {
    rejection =
      "must list each bucket at most once, and pin a key only once, to an experiment that it has"

    fn stand_in(self) -> SavedLayer {
      var experiments = Map<Text, List<Span>>()
      for name in @experiments { experiments[name] = [] }
      for bucket in 0..bucket_count {
        edit spans = experiments[@owner(bucket) else continue]
        if edit spans.last() is some(span) and span.last == bucket - 1 {
          span.last = bucket
        } else {
          spans.push(Span { first: bucket, last: bucket })
        }
      }

      pins = @pins.map((key, experiment) => SavedPin { key, experiment })
      SavedLayer {
        name: @name,
        salt: @salt,
        experiments,
        pins: if pins.is_empty() { none } else { pins },
      }
    }

    fn from_stand_in(take saved: SavedLayer) -> Layer? {
      var layer = Layer.new(saved.name, saved.salt)
      for experiment, spans in saved.experiments {
        layer.experiments.add(experiment)
        name = Frozen<Text>.of(experiment)
        for at, span in spans {
          for bucket in span.first..=span.last {
            if layer.owners[bucket] is not none { return none }
            layer.owners[bucket] = name
          }
        }
      }

      pins = saved.pins else return layer
      if not pins.all(pin => layer.experiments.has(pin.experiment)) { return none }
      layer.pins = Map.of(pins, pin => (pin.key, pin.experiment))
      if layer.pins.size == pins.size { layer } else { none }
    }
  }

copy from_deps/acme_featureflags/saved_config.stet	import
  import json { Json, RawJson }
  import ./flag { Experiment, Prerequisite, Rollout }
  import ./layer { Layer }
  import ./split { Split }

copy from_deps/acme_featureflags/saved_config.stet	SavedConfig
  internal data SavedConfig { flags: List<SavedFlag>, layers: List<Layer> = [] }

copy from_deps/acme_featureflags/saved_config.stet	SavedConfig is Json
  pub SavedConfig is Json { is_saved = true }

copy from_deps/acme_featureflags/saved_config.stet	SavedFlag
  internal data SavedFlag {
    name: Text,
    default: RawJson,
    prerequisites: List<Prerequisite<RawJson>> = [],
    rules: List<SavedRule> = [],
  }

copy from_deps/acme_featureflags/saved_config.stet	SavedRule
  internal data SavedRule {
    name: Text,
    value: RawJson,
    when: List<RawJson> = [],
    experiment: Experiment? = none,
    rollout: Rollout? = none,
    split: Split<RawJson>? = none,
  }

copy from_deps/acme_featureflags/split.stet	import
  import ./buckets { Percent, Span, percent_of }
  import ./division { Division, owners_from, tally }

copy from_deps/acme_featureflags/split.stet	SavedSplit
  pub data SavedSplit<Value: Owned> { salt: Text, arms: List<SavedArm<Value>> }

copy from_deps/acme_featureflags/split.stet	SavedArm
  pub data SavedArm<Value: Owned> { name: Text, value: Value, buckets: List<Span> }

copy from_deps/acme_featureflags/split.stet	Split is StandIn
  pub Split<Value: Owned + Copy> is StandIn {
    rejection = "must list each bucket exactly once, and no arm twice"

    fn stand_in(self) -> SavedSplit<Value> {
      spans = @division.spans(@arms.size)
      arms = List.filled_by(@arms.size, at => {
        SavedArm { name: @arms[at].name, value: @arms[at].value, buckets: spans[at] }
      })

      SavedSplit { salt: @salt, arms }
    }

    fn from_stand_in(take saved: SavedSplit<Value>) -> Split<Value>? {
      owners = try owners_from(saved.arms.map(arm => arm.buckets))
      counts = tally(owners, saved.arms.size)
      arms = List.filled_by(saved.arms.size, at => {
        Arm { name: saved.arms[at].name, value: saved.arms[at].value, share: percent_of(counts[at]) }
      })

      if repeated_name(arms) is not none { return none }
      Split { salt: saved.salt, arms, division: Division.of(owners) }
    }
  }

copy from_deps/acme_featureflags/split.stet	Arm
  pub data Arm<Value: Owned> { name: Text, value: Value, share: Percent }

copy from_deps/acme_featureflags/split.stet	Split
  pub type Split<Value: Owned> {
    pub readonly salt: Text,
    pub readonly arms: List<Arm<Value>>,
    division: Division,
  }

copy from_deps/acme_featureflags/split.stet	Split is Equal
  pub Split is Equal

copy from_deps/acme_featureflags/split.stet	repeated_name
  fn repeated_name<Value: Owned>(arms: [Arm<Value>]) -> Text? {
    var names = Set<Text>()
    for done, arm in arms {
      if not names.add(arm.name) { return arm.name }
    }

    none
  }

copy src/main.stet	import
  import json { Json }

copy src/main.stet	Design
  type Design = classic | one_page | express

copy src/main.stet	Condition
  type Condition = staff | country(Text)

copy src/main.stet	Design is Json
  Design is Json { is_saved = true }

copy src/main.stet	Condition is Json
  Condition is Json { is_saved = true }
