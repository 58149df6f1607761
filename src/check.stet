// The check command, which reports conflicts, dead rules and gaps, and then gives advice.
import parallel
import ./conflicts { Conflicts, Footholds }
import ./coverage { Coverage, batch_weight }
import ./evaluator { Conditions }
import ./gaps { Gaps }
import ./merges { Merges }
import ./phrases { Vocabulary }
import ./removals
import ./tables { Table }
import ./workers { Crew, Findings, Worker }

pub data Settings { lists_exceptions: Bool, gap_scope: Conditions }

// All that's known once the conflicts have been printed.
type Analysis {
  coverage: Coverage,
  words: Vocabulary,
  contradictions: Int,
  exceptions: Int,
  removable: List<u32>,
  merges: Merges,
}

// Returns false if the table has a contradiction, a dead rule or a gap. The table's scales have to
// be made for the settings' scope.
pub fn report<E>(source: Table, settings: Settings, print: nonblocking fn([u8]) fails E) -> Bool {
  // The search for gaps can't be divided, so it has a core to itself while the rest is done.
  widened = gaps.widened_zones(source, settings.gap_scope)
  var found = Gaps.new(source, if widened is some(zones) { zones[..] } else { source.zones[..] })
  (analysis, _) = parallel.both_complete(
    () => print_conflicts(source, settings, print),
    () => found.find(settings.gap_scope),
  )

  match widened {
    some(zones) => found.report(Vocabulary.of(source.scales, zones), print)
    none => found.report(analysis.words, print)
  }

  print_advice(source, analysis, print)
  dead = analysis.coverage.is_dead.count(is_dead => is_dead)
  print(summary(source.shapes.size, dead, found.count(), analysis, settings))
  analysis.contradictions == 0 and dead == 0 and found.count() == 0
}

fn print_conflicts<E>(
  source: Table,
  settings: Settings,
  print: nonblocking fn([u8]) fails E,
) -> Analysis {
  coverage = Coverage.of(source)
  words = Vocabulary.of(source.scales, source.zones)
  is_removable = removals.find(source, coverage)
  footholds = Footholds.of(source, coverage)
  known = Conflicts { footholds, is_removable, lists_exceptions: settings.lists_exceptions }

  var total = Findings {}
  total.highest_places.reserve_exact(source.shapes.size)
  Crew.new(source, coverage, words).print_batches(
    coverage.batch_starts,
    (edit worker, start, end) => known.write_rules(edit worker, start, end),
    worker => {
      print(worker.writer.out.text())
      total.contradictions += worker.findings.contradictions
      total.exceptions += worker.findings.exceptions
      total.highest_places.extend(worker.findings.highest_places)
    },
  )

  var removable = List<u32>()
  for rule, can_go in is_removable {
    if can_go { removable.push(u32(rule)) }
  }

  Analysis {
    merges: merges.find(source, is_removable, total.highest_places),
    contradictions: total.contradictions,
    exceptions: total.exceptions,
    coverage,
    words,
    removable,
  }
}

// The pieces of advice are numbered, with the removals first.
fn print_advice<E>(source: Table, analysis: Analysis, print: nonblocking fn([u8]) fails E) {
  removals = analysis.removable.size
  var starts: List<Size> = [0], weight = 0
  for advice in 0..removals + analysis.merges.size() {
    weight += if advice < removals { 1 } else { analysis.merges.members(advice - removals).size }
    if weight >= 2 * batch_weight or advice == removals + analysis.merges.size() - 1 {
      starts.push(advice + 1)
      weight = 0
    }
  }

  Crew.new(source, analysis.coverage, analysis.words).print_batches(
    starts,
    (edit worker, start, end) => {
      for advice in start..end {
        if advice < removals {
          write_removal(edit worker, analysis.removable[advice])
        } else {
          write_merge(edit worker, analysis.merges.members(advice - removals))
        }
      }
    },
    worker => print(worker.writer.out.text()),
  )
}

fn write_removal(edit worker: Worker, rule: Size) {
  worker.writer.add("removable: ")
  worker.writer.add_rule(rule)
  if worker.inquiry.coverage.is_dead[rule] {
    worker.writer.add(", since it never wins\n")
  } else {
    worker.writer.add(", since later rules give the same outcome\n")
  }
}

fn write_merge(edit worker: Worker, members: [u32]) {
  source = worker.inquiry.source
  merged = merges.merged_shape(source, members, edit worker.inquiry.solver)
  edit writer = worker.writer
  writer.add("merge: ")
  writer.add_names(members)
  writer.add("\n  into line ")
  writer.out.add_number(source.labels.of_rule(members[0]).line)
  writer.add(": ")
  writer.add_conditions(merged, worker.inquiry.solver.pools)
  writer.add_outcome(members[0])
  writer.add("\n")
}

fn summary(rules: Size, dead: Int, gaps: Size, analysis: Analysis, settings: Settings) -> Text {
  parts = [
    analysis.contradictions.with_noun("contradiction", "contradictions"),
    dead.with_noun("dead rule", "dead rules"),
    gaps.with_noun("gap", "gaps"),
    "{analysis.removable.size.with_commas()} removable",
    analysis.merges.size().with_noun("merge", "merges"),
    analysis.exceptions.with_noun("exception", "exceptions"),
  ]

  has_unlisted = analysis.exceptions > 0 and not settings.lists_exceptions
  hint = if has_unlisted { " (see --exceptions)" } else { "" }
  "{rules.with_noun("rule", "rules")}: {parts.join(", ")}{hint}\n"
}
