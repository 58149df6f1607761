// Writes the reports that the tests expect of check, cover and diff, a finding at a time.
import io
import parallel
import ./changes
import ./conflicts { Loss }
import ./coverage { Coverage }
import ../evaluator { Conditions, Parcel, Rule }
import ./gaps
import ./merges
import ./removals
import ./shortening
import ../wording

pub data Settings { lists_exceptions: Bool, gap_scope: Conditions, is_short: Bool = false }

type Counts {
  contradictions: Int = 0,
  exceptions: Int = 0,
  dead: Int = 0,
  gaps: Int = 0,
  removable: Int = 0,
  merges: Int = 0,
}

// Returns false if the table has a contradiction, a dead rule or a gap.
pub fn check(rules: [Rule], settings: Settings, print: fn([u8]) fails io.Error) -> Bool {
  coverage = Coverage.of(rules)
  var counts = Counts {}
  print_conflicts(rules, coverage, settings, edit counts, print)
  gaps.each_gap(rules, settings.gap_scope, gap => {
    counts.gaps += 1
    print("gap: no rule matches {wording.conditions(gap.conditions)}\n")
    print(sample_line(gap.sample, settings.is_short, [gap.conditions], parcel => {
      evaluator.winner(rules, parcel) is none
    }))
  })

  print_advice(rules, coverage, edit counts, print)
  print(summary(rules.size, counts, settings))
  counts.contradictions == 0 and counts.dead == 0 and counts.gaps == 0
}

fn print_conflicts(
  rules: [Rule],
  coverage: Coverage,
  settings: Settings,
  edit counts: Counts,
  print: fn([u8]) fails io.Error,
) {
  in_batches(
    rules.size,
    rule => conflicts.losses(coverage, rule),
    (loser, losses) => {
      for loss in losses {
        counts.contradictions += Int(loss.kind is :contradiction)
        counts.exceptions += Int(loss.kind is :exception)
        if loss.kind is :contradiction or (loss.kind is :exception and settings.lists_exceptions) {
          winner = wording.rule(rules[loss.winner])
          print("{loss.kind.name}: {winner} beats {wording.rule(rules[loser])}\n")
          print(loss_sample(rules, coverage, loser, [loss], settings))
        }
      }

      if coverage.is_dead(loser) {
        counts.dead += 1
        winners = losses.map(loss => wording.rule_name(rules[loss.winner])).join(", ")
        print("dead: {wording.rule(rules[loser])} is hidden by {winners}\n")
        print(loss_sample(rules, coverage, loser, losses, settings))
      }
    },
  )
}

// The sample for a finding that names the loser and these winners. It goes to the first of them.
fn loss_sample(
  rules: [Rule],
  coverage: Coverage,
  loser: Size,
  losses: [Loss],
  settings: Settings,
) -> Text {
  first = losses.first() else panic("some rule wins a dead rule's parcels")
  about = losses.map(loss => rules[loss.winner].conditions) + [rules[loser].conditions]
  sample_line(coverage.space.parcel(first.sample), settings.is_short, about, parcel => {
    evaluator.winner(rules, parcel) == first.winner and rules[loser].conditions.matches(parcel)
  })
}

fn print_advice(
  rules: [Rule],
  coverage: Coverage,
  edit counts: Counts,
  print: fn([u8]) fails io.Error,
) {
  is_removable = removals.find(coverage)
  for at, rule in rules {
    if not is_removable[at] { continue }
    counts.removable += 1
    reason = if coverage.is_dead(at) {
      "it never wins"
    } else {
      "later rules give the same outcome"
    }

    print("removable: {wording.rule(rule)}, since {reason}\n")
  }

  for merge in merges.find(coverage, is_removable) {
    counts.merges += 1
    first = rules[merge.members[0]]
    members = merge.members.map(member => wording.rule_name(rules[member])).join(", ")
    conditions = wording.conditions(coverage.space.conditions(merge.region))
    print("merge: {members}\n  into line {first.line}: {conditions} -> {first.outcome}\n")
  }
}

fn sample_line(
  sample: Parcel,
  is_short: Bool,
  about: [Conditions],
  shows: fn(Parcel) -> Bool,
) -> Text {
  options = if is_short {
    shortening.options(sample, about, shows)
  } else {
    wording.options(sample).join(" ")
  }

  "  sample: {options}\n"
}

fn summary(rule_count: Size, counts: Counts, settings: Settings) -> Text {
  parts = [
    counts.contradictions.with_noun("contradiction", "contradictions"),
    counts.dead.with_noun("dead rule", "dead rules"),
    counts.gaps.with_noun("gap", "gaps"),
    "{counts.removable.with_commas()} removable",
    counts.merges.with_noun("merge", "merges"),
    counts.exceptions.with_noun("exception", "exceptions"),
  ]

  hint = if counts.exceptions > 0 and not settings.lists_exceptions {
    " (see --exceptions)"
  } else {
    ""
  }

  "{rule_count.with_noun("rule", "rules")}: {parts.join(", ")}{hint}\n"
}

// Lists the parcels that each rule really wins.
pub fn cover(rules: [Rule], print: fn([u8]) fails io.Error) {
  coverage = Coverage.of(rules)
  in_batches(
    rules.size,
    rule => coverage.pieces(rule),
    (rule, pieces) => {
      print("{wording.rule(rules[rule])}\n")
      if pieces.is_empty() { print("  wins nothing\n") }
      for piece in pieces {
        print("  wins {wording.conditions(coverage.space.conditions(piece))}\n")
      }
    },
  )
}

// Returns false if some parcel that meets `scope` has another outcome under the new rules.
pub fn diff(
  old_rules: [Rule],
  new_rules: [Rule],
  scope: Conditions,
  is_short: Bool,
  print: fn([u8]) fails io.Error,
) -> Bool {
  var changed = 0, lost = 0, gained = 0
  changes.each_change(old_rules, new_rules, scope, change => {
    was = change.old_rule.map(rule => "old {wording.rule(old_rules[rule])}")
    now = change.new_rule.map(rule => "new {wording.rule(new_rules[rule])}")
    match (was, now) {
      (some(old_rule), some(new_rule)) => {
        changed += 1
        print("changed: {old_rule}, {new_rule}\n")
      }
      (some(old_rule), none) => {
        lost += 1
        print("lost: {old_rule}\n")
      }
      (none, some(new_rule)) => {
        gained += 1
        print("gained: {new_rule}\n")
      }
      (none, none) => panic("a parcel that neither table matches hasn't changed")
    }

    for piece in change.pieces { print("  for {wording.conditions(piece)}\n") }
    var about: List<Conditions> = [scope]
    if change.old_rule is some(rule) { about.push(old_rules[rule].conditions) }
    if change.new_rule is some(rule) { about.push(new_rules[rule].conditions) }
    print(sample_line(change.sample, is_short, about, parcel => {
      evaluator.winner(old_rules, parcel) == change.old_rule
        and evaluator.winner(new_rules, parcel) == change.new_rule
    }))
  })

  print("{changed.with_commas()} changed, {lost.with_commas()} lost, ")
  print("{gained.with_commas()} gained\n")
  changed + lost + gained == 0
}

// One rule's answer can be as long as the table, so only this many are held at once.
const batch_size = 256

// Works out an answer for each rule on all cores, and passes them on in order.
fn in_batches<T: Owned, E>(count: Size, work: pure fn(Size) -> T, visit: fn(Size, T) fails E) {
  for first in 0..count by batch_size {
    answers = parallel.filled_by(min(batch_size, count - first), offset => work(first + offset))
    for offset, answer in answers { visit(first + offset, answer) }
  }
}
