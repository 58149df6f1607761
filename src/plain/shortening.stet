// Chooses the options that a short sample keeps, by trying each choice on the evaluator.
import ../evaluator { Conditions, Parcel }
import ../ranges
import ../wording
import ../zones

// The options that can be left out.
type Column = size | value | from | to

fn Column.is_limited(self, conditions: Conditions) -> Bool {
  match self {
    :size => conditions.size != ranges.everything
    :value => conditions.value != ranges.everything
    :from => conditions.from != zones.anywhere()
    :to => conditions.to != zones.anywhere()
  }
}

// No table can name this zone.
const nowhere = "?"

// The parcel that `route` takes it for.
fn as_routed(sample: Parcel, kept: [Column]) -> Parcel {
  Parcel {
    weight: sample.weight,
    size: if kept.has(:size) { sample.size } else { 1 },
    value: if kept.has(:value) { sample.value } else { 1 },
    from: if kept.has(:from) { sample.from } else { nowhere },
    to: if kept.has(:to) { sample.to } else { nowhere },
  }
}

// Every choice of columns. The smallest come first, and of those, the ones with the earliest.
const choices: List<List<Column>> = List
  .filled_by(16, bits => Column.all.filter(column => ((bits >> Int(column)) & 1) == 1))
  .sorted_by(kept => (kept.size, kept.map(column => Int(column))))

// Returns the options for the columns in which any of `about` has a condition, and as few others as
// it takes for the sample to show its finding.
pub fn options(sample: Parcel, about: [Conditions], shows: fn(Parcel) -> Bool) -> Text {
  needed = Column.all.filter(column => about.any(conditions => column.is_limited(conditions)))
  kept = choices.first_where(
    choice => needed.all(column => choice.has(column)) and shows(as_routed(sample, choice))
  ) else panic("a whole sample shows its finding")

  all = wording.options(sample)
  all[0] + kept.map(column => " {all[1 + Int(column)]}").join("")
}
