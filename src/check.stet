// The check command, which reports conflicts, dead rules and gaps, and then gives advice.
import parallel
import ./batches { Batch, Weigher, batch_weight, in_batches }
import ./conflicts { Conflicts, Findings }
import ./coverage { Coverage }
import ./evaluator { Conditions }
import ./first_match { wins_nothing }
import ./gaps { Gaps }
import ./merges { Merges }
import ./phrases { Phrasebook, Vocabulary, Writer }
import ./removals
import ./samples { Sampler }
import ./subtraction { Solver }
import ./tables { Table }

pub data Settings { lists_exceptions: Bool, gap_scope: Conditions, is_short: Bool = false }

// All that's known once the conflicts have been printed.
type Analysis {
  coverage: Coverage,
  words: Vocabulary,
  contradictions: Int,
  exceptions: Int,
  removable: List<u32>,
  merges: Merges,
}

// Returns false if the table has a contradiction, a dead rule or a gap.
pub fn report<E>(source: Table, settings: Settings, print: nonblocking fn([u8]) fails E) -> Bool {
  proved require source.can_express(settings.gap_scope)
  claim if succeeds and result {
    every rule in 0..source.shapes.size { not wins_nothing(source.rules(), rule) }
  }

  // The search for gaps can't be divided, so it has a core to itself while the rest is done.
  widened = gaps.widened_zones(source, settings.gap_scope)
  gap_zones = if widened is some(zones) { zones[..] } else { source.zones[..] }
  var found = Gaps.new(source, gap_zones)
  (analysis, _) = parallel.both_complete(
    () => print_conflicts(source, settings, print),
    () => found.find(settings.gap_scope),
  )

  sampler = Sampler.new(source, gap_zones, settings.is_short)
  match widened {
    some(zones) => found.report(Vocabulary.of(source, zones), sampler, print)
    none => found.report(analysis.words, sampler, print)
  }

  print_advice(source, analysis, print)
  dead = analysis.coverage.is_dead.count(is_dead => is_dead)
  print(summary(source.shapes.size, dead, found.count(), analysis, settings))
  analysis.contradictions == 0 and dead == 0 and found.count() == 0
}

fn print_conflicts<E>(
  source: Table,
  settings: Settings,
  print: nonblocking fn([u8]) fails E,
) -> Analysis {
  claim if succeeds {
    result.words.is_for(source) and result.coverage.is_of(source)
  }

  coverage = Coverage.of(source)
  words = Vocabulary.of(source, source.zones)
  is_removable = removals.find(source, coverage)
  known = Conflicts.new(
    Phrasebook.new(source, words),
    coverage,
    is_removable,
    settings.lists_exceptions,
    Sampler.new(source, source.zones, settings.is_short),
  )

  var total = Findings {}
  total.highest_places.reserve_exact(source.shapes.size)
  in_batches(
    coverage.batch_starts,
    Findings {},
    (start, end, take text) => {
      var writer = Writer.new(known.book, text)
      findings = known.write_rules(start, end, edit writer)
      Batch { text: take writer.out, findings }
    },
    batch => {
      print(batch.text.text())
      total.contradictions += batch.findings.contradictions
      total.exceptions += batch.findings.exceptions
      total.highest_places.extend(batch.findings.highest_places)
    },
  )

  var removable = List<u32>()
  for rule, can_go in is_removable {
    if can_go { removable.push(u32(rule)) }
  }

  Analysis {
    merges: merges.find(source, is_removable, total.highest_places),
    contradictions: total.contradictions,
    exceptions: total.exceptions,
    coverage,
    words,
    removable,
  }
}

// The pieces of advice are numbered, with the removals first.
fn print_advice<E>(source: Table, analysis: Analysis, print: nonblocking fn([u8]) fails E) {
  proved require analysis.words.is_for(source)

  removals = analysis.removable.size
  var weigher = Weigher.new(0, 2 * batch_weight)
  for _ in 0..removals { weigher.add(1) }
  for merge in 0..analysis.merges.size() { weigher.add(analysis.merges.members(merge).size) }

  book = Phrasebook.new(source, analysis.words)
  in_batches(
    weigher.finish(),
    (),
    (start, end, take text) => {
      var solver = Solver.new(source), writer = Writer.new(book, text)
      for advice in start..end {
        if advice < removals {
          rule = analysis.removable[advice]
          write_removal(rule, analysis.coverage.is_dead[rule], edit writer)
        } else {
          write_merge(source, analysis.merges.members(advice - removals), edit solver, edit writer)
        }
      }

      Batch { text: take writer.out, findings: () }
    },
    batch => print(batch.text.text()),
  )
}

fn write_removal(rule: Size, is_dead: Bool, edit writer: Writer) {
  writer.add("removable: ")
  writer.add_rule(rule)
  writer.add(
    if is_dead { ", since it never wins\n" } else { ", since later rules give the same outcome\n" }
  )
}

fn write_merge(source: Table, members: [u32], edit solver: Solver, edit writer: Writer) {
  proved require solver.is_over(source)
  claim solver.is_over(source)

  merged = merges.merged_shape(source, members, edit solver)
  writer.add("merge: ")
  writer.add_names(members)
  writer.add("\n  into line ")
  writer.out.add_number(source.labels.of_rule(members[0]).line)
  writer.add(": ")
  writer.add_conditions(merged, solver.pools)
  writer.add_outcome(members[0])
  writer.add("\n")
}

fn summary(rules: Size, dead: Int, gaps: Size, analysis: Analysis, settings: Settings) -> Text {
  parts = [
    analysis.contradictions.with_noun("contradiction", "contradictions"),
    dead.with_noun("dead rule", "dead rules"),
    gaps.with_noun("gap", "gaps"),
    "{analysis.removable.size.with_commas()} removable",
    analysis.merges.size().with_noun("merge", "merges"),
    analysis.exceptions.with_noun("exception", "exceptions"),
  ]

  has_unlisted = analysis.exceptions > 0 and not settings.lists_exceptions
  hint = if has_unlisted { " (see --exceptions)" } else { "" }
  "{rules.with_noun("rule", "rules")}: {parts.join(", ")}{hint}\n"
}
