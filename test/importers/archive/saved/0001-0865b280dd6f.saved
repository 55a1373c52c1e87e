// `stet accept` wrote this. Don't edit it (stet doc SCHEMAS).
stet 55
program src/main.stet

type ./src/main.Archive in json by std/format.Coded<std/jsonwalk.Format>
  sum -	37bfd5185426270af2b99022eb7f4f1d read
  step 1 2a397222	-	30ffa541a7cd7134	new

type ./src/main.Snapshot in bytes by std/format.Coded<std/bytes.Format<std/bytes.Anywhere>>
  sum -	1f592132331fc4dbb32f4646dce78008
  step 1 2a397222	-	59b0b2135a72a8c5	new

copy from_deps/acme_featureflags/buckets.stet	bucket_count
  pub const bucket_count = 10_000

copy from_deps/acme_featureflags/buckets.stet	Bucket
  pub type Bucket = Int where 0 <= it < bucket_count

copy from_deps/acme_featureflags/buckets.stet	BucketCount
  pub type BucketCount = Int where 0 <= it <= bucket_count

copy from_deps/acme_featureflags/buckets.stet	Span
  pub data Span { first: Bucket, last: Bucket } where first <= last

copy from_deps/acme_featureflags/buckets.stet	Percent
  pub type Percent = Decimal(2) where 0 <= it <= 100

copy from_deps/acme_featureflags/buckets.stet	percent_of
  internal fn percent_of(count: BucketCount) -> Percent { Percent.units(count) }

copy from_deps/acme_featureflags/decision.stet	import
  import json { Json }
  import ./buckets { Bucket, Percent }
  import ./flag { Experiment }

copy from_deps/acme_featureflags/decision.stet	Exposure
  pub data Exposure { flag: Text, rule: Text, experiment: Experiment? = none, arm: Text? = none }

copy from_deps/acme_featureflags/decision.stet	Exposure is Json
  pub Exposure is Json

copy from_deps/acme_featureflags/decision.stet	Verdict
  pub data Verdict<Value: Owned, Condition: Owned> {
    flag: Text,
    value: Value,
    reason: Reason,
    prerequisites: List<PrerequisiteCheck<Value>>,
    attempts: List<Attempt<Condition>>,
  }

copy from_deps/acme_featureflags/decision.stet	Reason
  pub type Reason = rule(Text) | unmet_prerequisite(Text) | no_rule_matched

copy from_deps/acme_featureflags/decision.stet	PrerequisiteCheck
  pub data PrerequisiteCheck<Value: Owned> { flag: Text, wanted: Value, actual: Value }

copy from_deps/acme_featureflags/decision.stet	Attempt
  pub data Attempt<Condition: Owned> {
    rule: Text,
    outcome: Outcome<Condition>,
    layer: LayerBucket? = none,
    rollout: RolloutBucket? = none,
    split: SplitBucket? = none,
    pin: Experiment? = none,
  }

copy from_deps/acme_featureflags/decision.stet	Outcome
  pub type Outcome<Condition: Owned> =
    | matched
    | failed_condition(Frozen<Condition>)
    | no_key
    | outside_experiment(Text)
    | outside_rollout

copy from_deps/acme_featureflags/decision.stet	LayerBucket
  pub data LayerBucket { layer: Text, bucket: Bucket, owner: Text? }

copy from_deps/acme_featureflags/decision.stet	RolloutBucket
  pub data RolloutBucket { bucket: Bucket, percent: Percent }

copy from_deps/acme_featureflags/decision.stet	SplitBucket
  pub data SplitBucket { bucket: Bucket, arm: Text }

copy from_deps/acme_featureflags/decision.stet	Exposure is Shown
  pub Exposure is Shown {
    fn text(self) -> Text {
      var words = "flag {@flag}, rule {@rule}"
      if @experiment is some(experiment) {
        words.add(", experiment {experiment.name} of layer {experiment.layer}")
      }

      if @arm is some(arm) { words.add(", arm {arm}") }
      words
    }
  }

copy from_deps/acme_featureflags/division.stet	import
  import ./buckets { Bucket, BucketCount, Span, bucket_count }

copy from_deps/acme_featureflags/division.stet	Run
  data Run { last: Bucket, arm: Size }

copy from_deps/acme_featureflags/division.stet	Division
  internal type Division { runs: List<Run> }
    claim @runs.last()?.last == bucket_count - 1

copy from_deps/acme_featureflags/division.stet	Division is Equal
  pub Division is Equal

copy from_deps/acme_featureflags/division.stet	Division.of
  internal fn Division.of(owners: [Size]) -> Division {
    require owners.size == bucket_count

    var runs = List<Run>()
    for bucket, arm in owners {
      if bucket == bucket_count - 1 or owners[bucket + 1] != arm {
        runs.push(Run { last: bucket, arm })
      }
    }

    Division { runs }
  }

copy from_deps/acme_featureflags/division.stet	Division.spans
  internal fn Division.spans(self, arm_count: Size) -> List<List<Span>> {
    var spans = List.filled(arm_count, List<Span>())
    for at, run in @runs {
      first = if at == 0 { 0 } else { @runs[at - 1].last + 1 }
      spans[run.arm].push(Span { first, last: run.last })
    }

    spans
  }

copy from_deps/acme_featureflags/division.stet	owners_from
  internal fn owners_from(spans: [List<Span>]) -> List<Size>? {
    var owners = List<Size>.filled(bucket_count, 0), is_listed = List.filled(bucket_count, false)
    for arm, held in spans {
      for at, span in held {
        for bucket in span.first..=span.last {
          if is_listed[bucket] { return none }
          is_listed[bucket] = true
          owners[bucket] = arm
        }
      }
    }

    if is_listed.has(false) { none } else { owners }
  }

copy from_deps/acme_featureflags/division.stet	tally
  internal fn tally(owners: [Size], arm_count: Size) -> List<BucketCount> {
    var counts = List<BucketCount>.filled(arm_count, 0)
    for done, arm in owners { counts[arm] += 1 }

    counts
  }

copy from_deps/acme_featureflags/errors.stet	ConfigError
  pub type ConfigError =
    | duplicate_flag(Text)
    | duplicate_layer(Text)
    | duplicate_rule(flag: Text, rule: Text)
    | no_value_or_split(flag: Text, rule: Text)
    | value_and_split(flag: Text, rule: Text)
    | missing_experiment(flag: Text, layer: Text, experiment: Text)
    | missing_prerequisite(flag: Text, prerequisite: Text)
    | circular_prerequisites(List<Text>)

copy from_deps/acme_featureflags/errors.stet	ConfigError is Shown
  pub ConfigError is Shown {
    fn text(self) -> Text {
      match self {
        :duplicate_flag(flag) => "two flags are named {flag}"
        :duplicate_layer(layer) => "two layers are named {layer}"
        :duplicate_rule(flag, rule) => "flag {flag} has two rules named {rule}"
        :no_value_or_split(flag, rule) => "rule {rule} of flag {flag} has neither a value nor a split"
        :value_and_split(flag, rule) => "rule {rule} of flag {flag} has both a value and a split"
        :missing_experiment(flag, layer, experiment) => {
          "flag {flag} uses experiment {experiment} of layer {layer}, but there's no such experiment"
        }
        :missing_prerequisite(flag, prerequisite) => {
          "flag {flag} needs {prerequisite}, but there's no such flag"
        }
        :circular_prerequisites(flags) => {
          "prerequisites form a circle: {(flags + flags.first_items(1)).join(" needs ")}"
        }
      }
    }
  }

copy from_deps/acme_featureflags/featureflags.stet	import
  import ./decision
  import ./errors
  import ./flag as flags { SharedConditions }
  import ./layer as layers
  import ./prerequisites { in_dependency_order }

copy from_deps/acme_featureflags/featureflags.stet	Flag
  pub type Flag<Value: Owned, Condition: Owned> = flags.Flag<Value, Condition>

copy from_deps/acme_featureflags/featureflags.stet	Layer
  pub type Layer = layers.Layer

copy from_deps/acme_featureflags/featureflags.stet	Verdict
  pub type Verdict<Value: Owned, Condition: Owned> = decision.Verdict<Value, Condition>

copy from_deps/acme_featureflags/featureflags.stet	Exposure
  pub type Exposure = decision.Exposure

copy from_deps/acme_featureflags/featureflags.stet	ConfigError
  pub type ConfigError = errors.ConfigError

copy from_deps/acme_featureflags/featureflags.stet	Config
  pub type Config<Value: Owned, Condition: Owned> {
    pub readonly flags: Map<Text, Flag<Value, Condition>>,
    pub readonly layers: Map<Text, Layer>,
    conditions: Map<Text, SharedConditions<Condition>>,
  }
    claim every name, layer in @layers { layer.name == name }
    claim every name, flag in @flags { flag.name == name }

copy from_deps/acme_featureflags/featureflags.stet	Config is Equal
  pub Config is Equal

copy from_deps/acme_featureflags/featureflags.stet	Config.build
  pub fn Config.build<Value: Owned + Copy, Condition: Owned + Copy>(
    flags: [Flag<Value, Condition>],
    layers: [Layer] = [],
  ) -> Config<Value, Condition> fails ConfigError {
    var layers_by_name = Map<Text, Layer>()
    for done, layer in layers {
      if layers_by_name.has(layer.name) { fail :duplicate_layer(layer.name) }
      layers_by_name[layer.name] = layer
    }

    var flags_by_name = Map<Text, Flag<Value, Condition>>()
    for done, flag in flags {
      if flags_by_name.has(flag.name) { fail :duplicate_flag(flag.name) }
      check_rules(flag, layers_by_name)
      flags_by_name[flag.name] = flag
    }

    ordered = in_dependency_order(flags_by_name)
    conditions = share_conditions(ordered)
    Config { flags: ordered, layers: layers_by_name, conditions }
  }

copy from_deps/acme_featureflags/featureflags.stet	share_conditions
  fn share_conditions<Value: Owned, Condition: Owned + Copy>(
    flags: Map<Text, Flag<Value, Condition>>,
  ) -> Map<Text, SharedConditions<Condition>> {
    Map.of(flags.keys(), name => (name, flags[name].share_conditions()))
  }

copy from_deps/acme_featureflags/featureflags.stet	check_rules
  fn check_rules<Value: Owned, Condition: Owned>(
    flag: Flag<Value, Condition>,
    layers: Map<Text, Layer>,
  ) fails ConfigError {
    var names = Set<Text>()
    for done, rule in flag.rules {
      if not names.add(rule.name) { fail :duplicate_rule(flag.name, rule.name) }

      match (rule.value, rule.split) {
        (none, none) => fail :no_value_or_split(flag.name, rule.name)
        (some(_), some(_)) => fail :value_and_split(flag.name, rule.name)
        else => {}
      }

      experiment = rule.experiment else continue
      exists = layers.get(experiment.layer) is some(layer) and layer.experiments.has(experiment.name)
      if not exists {
        fail :missing_experiment(flag.name, experiment.layer, experiment.name)
      }
    }
  }

copy from_deps/acme_featureflags/flag.stet	import
  import ./buckets { Percent }
  import ./layer
  import ./split { Split }

copy from_deps/acme_featureflags/flag.stet	Flag
  pub data Flag<Value: Owned, Condition: Owned> {
    name: Text,
    default: Value,
    prerequisites: List<Prerequisite<Value>> = [],
    rules: List<Rule<Value, Condition>> = [],
  }

copy from_deps/acme_featureflags/flag.stet	Prerequisite
  pub data Prerequisite<Value: Owned> { flag: Text, value: Value }

copy from_deps/acme_featureflags/flag.stet	Rule
  pub data Rule<Value: Owned, Condition: Owned> {
    name: Text,
    value: Value? = none,
    when: List<Condition> = [],
    experiment: Experiment? = none,
    rollout: Rollout? = none,
    split: Split<Value>? = none,
  }

copy from_deps/acme_featureflags/flag.stet	Experiment
  pub data Experiment { layer: Text, name: Text }

copy from_deps/acme_featureflags/flag.stet	Rollout
  pub data Rollout { percent: Percent, salt: Text }

copy from_deps/acme_featureflags/flag.stet	SharedConditions
  internal type SharedConditions<Condition: Owned> = List<List<Frozen<Condition>>>

copy from_deps/acme_featureflags/flag.stet	Flag.share_conditions
  internal fn Flag.share_conditions<Value: Owned, Condition: Owned + Copy>(
    self,
  ) -> SharedConditions<Condition> {
    @rules.map(rule => rule.when.map(condition => Frozen.of(condition)))
  }

copy from_deps/acme_featureflags/layer.stet	import
  import ./buckets { Bucket, Span, bucket_count }

copy from_deps/acme_featureflags/layer.stet	Layer
  pub type Layer {
    pub readonly name: Text,
    pub readonly salt: Text,
    pub readonly experiments: Set<Text>,
    owners: List<Frozen<Text>?>,
    pins: Map<Text, Text>,
  } where owners.size == bucket_count
    claim every owner in @owners {
      if owner is some(name) { @experiments.has(name) }
    }
    claim every _, experiment in @pins { @experiments.has(experiment) }

copy from_deps/acme_featureflags/layer.stet	Layer is Equal
  pub Layer is Equal

copy from_deps/acme_featureflags/layer.stet	Layer.new
  pub fn Layer.new(name: Str, salt: Str) -> Layer {
    Layer { name, salt, experiments: Set(), owners: List.filled(bucket_count, none), pins: Map() }
  }

copy from_deps/acme_featureflags/layer.stet	Layer.owner
  pub fn Layer.owner(self, bucket: Bucket) -> Str? {
    name = try @owners[bucket]
    name[..]
  }

copy from_deps/acme_featureflags/layer.stet	SavedLayer
  pub data SavedLayer {
    name: Text,
    salt: Text,
    experiments: Map<Text, List<Span>>,
    pins: List<SavedPin>? = none,
  }

copy from_deps/acme_featureflags/layer.stet	SavedPin
  pub data SavedPin { key: Text, experiment: Text }

copy from_deps/acme_featureflags/layer.stet	Layer is StandIn
  pub Layer is StandIn {
    rejection =
      "must list each bucket at most once, and pin a key only once, to an experiment that it has"

    fn stand_in(self) -> SavedLayer {
      var experiments = Map<Text, List<Span>>()
      for name in @experiments { experiments[name] = [] }
      for bucket in 0..bucket_count {
        edit spans = experiments[@owner(bucket) else continue]
        if edit spans.last() is some(span) and span.last == bucket - 1 {
          span.last = bucket
        } else {
          spans.push(Span { first: bucket, last: bucket })
        }
      }

      pins = @pins.map((key, experiment) => SavedPin { key, experiment })
      SavedLayer {
        name: @name,
        salt: @salt,
        experiments,
        pins: if pins.is_empty() { none } else { pins },
      }
    }

    fn from_stand_in(take saved: SavedLayer) -> Layer? {
      var layer = Layer.new(saved.name, saved.salt)
      for experiment, spans in saved.experiments {
        layer.experiments.add(experiment)
        name = Frozen<Text>.of(experiment)
        for at, span in spans {
          for bucket in span.first..=span.last {
            if layer.owners[bucket] is not none { return none }
            layer.owners[bucket] = name
          }
        }
      }

      pins = saved.pins else return layer
      if not pins.all(pin => layer.experiments.has(pin.experiment)) { return none }
      layer.pins = Map.of(pins, pin => (pin.key, pin.experiment))
      if layer.pins.size == pins.size { layer } else { none }
    }
  }

copy from_deps/acme_featureflags/prerequisites.stet	import
  import graph { Graph }
  import ./errors { ConfigError }
  import ./flag { Flag }

copy from_deps/acme_featureflags/prerequisites.stet	in_dependency_order
  internal fn in_dependency_order<Value: Owned + Copy, Condition: Owned + Copy>(
    flags: Map<Text, Flag<Value, Condition>>,
  ) -> Map<Text, Flag<Value, Condition>> fails ConfigError {
    order = sorted_positions(flags)
    var ordered = Map<Text, Flag<Value, Condition>>()
    for done, node in order { ordered[flags.key_at(node)] = flags.value_at(node) }

    ordered
  }

copy from_deps/acme_featureflags/prerequisites.stet	sorted_positions
  fn sorted_positions<Value: Owned, Condition: Owned>(
    flags: Map<Text, Flag<Value, Condition>>,
  ) -> List<u32> fails ConfigError {
    needs =
      Graph.from_edges(flags.size, edges_of(flags)) else panic("over 2^30 flags or prerequisites")
    needs.reverse_toposort() catch cycle {
      names = cycle.nodes.map(node => copy flags.key_at(node))
      if not is_circle(names, flags) { panic("a cycle that the graph package finds is a real one") }
      fail :circular_prerequisites(names)
    }
  }

copy from_deps/acme_featureflags/prerequisites.stet	is_circle
  fn is_circle<Value: Owned, Condition: Owned>(
    names: [Text],
    flags: Map<Text, Flag<Value, Condition>>,
  ) -> Bool {
    for at, name in names {
      flag = flags.get(name) else return false
      next = names.get(at + 1) else names[0]
      if not flag.prerequisites.any(each => each.flag == next) { return false }
    }

    not names.is_empty()
  }

copy from_deps/acme_featureflags/prerequisites.stet	edges_of
  fn edges_of<Value: Owned, Condition: Owned>(
    flags: Map<Text, Flag<Value, Condition>>,
  ) -> List<(Int, Int)> fails ConfigError {
    var edges = List<(Int, Int)>()
    for position in 0..flags.size {
      for prerequisite in flags.value_at(position).prerequisites {
        needed = flags.position(prerequisite.flag)
          else fail :missing_prerequisite(flags.key_at(position), prerequisite.flag)
        edges.push((position, needed))
      }
    }

    edges
  }

copy from_deps/acme_featureflags/split.stet	import
  import ./buckets { Percent, Span, percent_of }
  import ./division { Division, owners_from, tally }

copy from_deps/acme_featureflags/split.stet	SavedSplit
  pub data SavedSplit<Value: Owned> { salt: Text, arms: List<SavedArm<Value>> }

copy from_deps/acme_featureflags/split.stet	SavedArm
  pub data SavedArm<Value: Owned> { name: Text, value: Value, buckets: List<Span> }

copy from_deps/acme_featureflags/split.stet	Split is StandIn
  pub Split<Value: Owned + Copy> is StandIn {
    rejection = "must list each bucket exactly once, and no arm twice"

    fn stand_in(self) -> SavedSplit<Value> {
      spans = @division.spans(@arms.size)
      arms = List.filled_by(@arms.size, at => {
        SavedArm { name: @arms[at].name, value: @arms[at].value, buckets: spans[at] }
      })

      SavedSplit { salt: @salt, arms }
    }

    fn from_stand_in(take saved: SavedSplit<Value>) -> Split<Value>? {
      owners = try owners_from(saved.arms.map(arm => arm.buckets))
      counts = tally(owners, saved.arms.size)
      arms = List.filled_by(saved.arms.size, at => {
        Arm { name: saved.arms[at].name, value: saved.arms[at].value, share: percent_of(counts[at]) }
      })

      if repeated_name(arms) is not none { return none }
      Split { salt: saved.salt, arms, division: Division.of(owners) }
    }
  }

copy from_deps/acme_featureflags/split.stet	Arm
  pub data Arm<Value: Owned> { name: Text, value: Value, share: Percent }

copy from_deps/acme_featureflags/split.stet	Split
  pub type Split<Value: Owned> {
    pub readonly salt: Text,
    pub readonly arms: List<Arm<Value>>,
    division: Division,
  }

copy from_deps/acme_featureflags/split.stet	Split is Equal
  pub Split is Equal

copy from_deps/acme_featureflags/split.stet	repeated_name
  fn repeated_name<Value: Owned>(arms: [Arm<Value>]) -> Text? {
    var names = Set<Text>()
    for done, arm in arms {
      if not names.add(arm.name) { return arm.name }
    }

    none
  }

copy src/main.stet	import
  import bytes { Bytes }
  import json { Json }
  import ../from_deps/acme_featureflags/featureflags { Config, Exposure, Flag, Layer, Verdict }

copy src/main.stet	Design
  type Design = classic | one_page | express

copy src/main.stet	Condition
  type Condition = staff | country(Text)

copy src/main.stet	Archive
  data Archive {
    settings: Settings,
    verdicts: List<Verdict<Design, Condition>>,
    exposures: List<Exposure>,
  }

copy src/main.stet	Archive is Json
  Archive is Json { is_saved = true }

copy src/main.stet	Snapshot
  data Snapshot is Bytes { flags: List<Flag<Design, Condition>>, layers: List<Layer> }

copy src/main.stet	Settings
  type Settings { config: Config<Design, Condition> }

copy src/main.stet	Settings is StandIn
  Settings is StandIn {
    fn stand_in(self) -> Snapshot {
      Snapshot { flags: @config.flags.values(), layers: @config.layers.values() }
    }

    fn from_stand_in(take saved: Snapshot) -> Settings? {
      config = Config<Design, Condition>.build(saved.flags, saved.layers) catch _ { return none }
      Settings { config }
    }
  }
