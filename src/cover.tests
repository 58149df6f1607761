import random
import ./plain/report as plain
import ./samples { Sample, Style }

test "cover prints what the plain version does" (seed: u64) {
  set_time_limit(120s)
  var rng = random.new(seed)
  sample = Sample.of(samples.draw_table(edit rng, each(Style.all)))
  var expected = List<u8>(), printed = List<u8>()
  plain.cover(sample.rules, bytes => expected.extend(bytes))
  report(sample.quick, bytes => printed.extend(bytes))
  expect printed.utf8() == expected.utf8()
}
