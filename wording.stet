// Puts a decision into words.
part of decision

// What an explanation can print: any type that can be interpolated, or an optional of one.
pub trait Printable { printed(self) -> Text uses nothing }

Optional<T: Printable> is Printable {
  fn printed(self) -> Text {
    if self is some(value) { value.printed() } else { "none" }
  }
}

every other prelude.Shown is Printable {
  fn printed(self) -> Text { "{self}" }
}

// A paragraph for the flag that was asked for, and then one for each flag that it depends on.
pub Decision<Value: Owned + Equal + Printable, Condition: Owned + Printable> is Shown {
  fn text(self) -> Text {
    var lines = @verdict.lines()
    for position in reverse 0..@upstream.size { lines.append(@upstream.value_at(position).lines()) }
    lines.join("\n")
  }
}

fn Verdict.lines<Value: Owned + Equal + Printable, Condition: Owned + Printable>(
  self,
) -> List<Text> {
  why = match @reason {
    :rule(rule) => "by rule \"{rule}\""
    :unmet_prerequisite(flag) => "by default, as prerequisite {flag} isn't met"
    :no_rule_matched => "by default, as no rule matched"
  }

  var lines: List<Text> = ["{@flag} is {legible(@value)} {why}"]
  for check in @prerequisites { lines.push("  prerequisite {check.flag}: {check.words()}") }
  for attempt in @attempts { lines.push("  rule \"{attempt.rule}\": {attempt.words()}") }
  lines
}

fn PrerequisiteCheck.words<Value: Owned + Equal + Printable>(self) -> Text {
  if @is_met() { return "met, as it's {legible(@actual)}" }
  "not met, as it's {legible(@actual)} and not {legible(@wanted)}"
}

fn Attempt.words<Condition: Owned + Printable>(self) -> Text {
  var words = match @outcome {
    :matched => "matched"
    :failed_condition(condition) => "condition {legible(condition.value)} doesn't hold"
    :no_key => "the subject has no key"
    :outside_experiment(name) => "outside experiment {name}"
    :outside_rollout => "outside the rollout"
  }

  if @layer is some(place) {
    owner = if place.owner is some(name) { "belongs to {name}" } else { "is free" }
    words.add("; bucket {place.bucket} of layer {place.layer} {owner}")
  }

  if @pin is some(experiment) {
    words.add("; pinned to {experiment.name} in layer {experiment.layer}")
  }

  if @rollout is some(place) {
    words.add(
      "; rollout bucket {place.bucket}, where {place.percent}% takes those below {buckets_in(place.percent)}"
    )
  }

  if @split is some(place) {
    words.add("; split bucket {place.bucket} belongs to arm {place.arm}")
  }

  words
}

// A value or a condition, as an explanation prints it.
fn legible<T: Printable>(item: T) -> Text { quoted_if_needed(item.printed()) }

// Puts text in quotes if it would be hard to see or would break its line.
fn quoted_if_needed(text: Str) -> Text {
  claim not result.bytes.has('\n') and not result.bytes.has('\r')

  has_unseen_end = text.is_empty() or text.starts_with(" ") or text.ends_with(" ")
  if not (has_unseen_end or text.has('\n') or text.has('\r')) { return text }

  // Backslashes go first, since the other escapes add some.
  escaped = text.replace(`\`, `\\`).replace(`"`, `\"`).replace("\n", `\n`).replace("\r", `\r`)
  "\"{escaped}\""
}

pub Exposure is Shown {
  fn text(self) -> Text {
    var words = "flag {@flag}, rule {@rule}"
    if @experiment is some(experiment) {
      words.add(", experiment {experiment.name} of layer {experiment.layer}")
    }

    if @arm is some(arm) { words.add(", arm {arm}") }
    words
  }
}
