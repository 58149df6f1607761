import ../evaluator { any_parcel }

const sample = Parcel { weight: 1000, size: 101, value: 500, from: "DE", to: "US" }

test "a sample keeps its weight, and the columns in which any rule has a condition" {
  any_size = Conditions { ..any_parcel(), size: ranges.parse(:size, ">=0mm") }
  cheap = Conditions { ..any_parcel(), value: ranges.parse(:value, "<=5") }
  abroad = Conditions { ..any_parcel(), to: zones.parse("not DE") }
  expect options(sample, [any_size], _ => true) == "--weight 1kg"
  expect options(sample, [abroad, cheap], _ => true) == "--weight 1kg --value 5.00 --to US"
}

test "it gets back the fewest options that show its finding, and of those the earliest" {
  expect options(sample, [], parcel => parcel.size > 100) == "--weight 1kg --size 101mm"
  expect options(sample, [], parcel => parcel.to == "US" or parcel.value > 1)
    == "--weight 1kg --value 5.00"
  expect options(sample, [], parcel => parcel.to == "US" or (parcel.size > 1 and parcel.value > 1))
    == "--weight 1kg --to US"
  expect options(sample, [], parcel => parcel == sample)
    == "--weight 1kg --size 101mm --value 5.00 --from DE --to US"
}
