// The values that every format of model has, and what's said when one is wrong.
import ./trees { FeatureCount }

const not_a_feature = "the feature isn't a column's index"

// A mistake on the line that has this byte of the text. Lines are only counted to report it.
pub data Mistake { offset: Size, message: Text }

pub spec fn starts_line(text: [u8], offset: Int) -> Bool {
  offset == 0 or text.get(offset - 1) == '\n'
}

// A value as it's written. A mistake in it is blamed on the line that has this offset.
pub data Field { offset: Size, text: [u8] }

pub fn Field.error(self, message: Str) -> Mistake { Mistake { offset: @offset, message } }

pub fn Field.wrong_length(self, name: Str, found: Size, expected: Int) -> Mistake {
  @error("`{name}` has {found.with_noun("item", "items")}, but needs {expected}")
}

pub fn Field.int(self, name: Str, low: Int, high: Int? = none) -> Int {
  if @text.to_int() is some(number) and low <= number <= (high else number) { return number }

  range = if high is some(most) { "from {low} to {most}" } else { "that's at least {low}" }
  fail @error("`{name}` has to be a whole number {range}")
}

pub inline fn Field.score(self) -> F32 {
  claim if succeeds { identical(@text.to_f32(), some(result)) }

  @text.to_f32() else fail @error("the score isn't a finite 32-bit float")
}

// An infinite threshold is how exporters write a split that only asks whether a value is missing.
pub inline fn Field.threshold(self) -> F32 {
  if @text.to_f32() is some(threshold) { return threshold }
  if @text.to_inf_or_nan() is some(special) and not special.is_nan() { return F32(special) }
  fail @error("the threshold isn't a 32-bit float")
}

// This leaves it to `Tree.new` to check that the model has the feature.
pub inline fn Field.feature(self) -> u32 {
  if @text.to_int() is some(number) and u32.of(number) is some(feature) { return feature }
  fail @error(not_a_feature)
}

pub fn Field.feature_within(self, feature_count: FeatureCount) -> u32 {
  feature = @text.to_int() else fail @error(not_a_feature)
  if not 0 <= feature < feature_count { fail @error(feature_outside(feature, feature_count)) }
  u32(feature)
}

pub fn feature_outside(feature: Int, feature_count: FeatureCount) -> Text {
  "feature {feature} is outside 0 to {feature_count - 1}"
}

// This leaves it to `Tree.new` to check that the tree has the child.
pub inline fn Field.child(self) -> Int {
  @text.to_int() else fail @error("a child isn't the index of a node in the tree")
}

// The tree's nodes are numbered from `first` up to `end`.
pub fn Field.child_within(self, first: Int, end: Int) -> Int {
  claim if parsed_int(@text) is some(child) and first <= child < end {
    succeeds and result == child
  } else {
    fails Mistake { offset, .. } and offset == @offset
  }

  child = @child()
  if not first <= child < end { fail @error(child_outside(child)) }
  child
}

pub fn child_outside(child: Int) -> Text { "child {child} is outside the tree" }
