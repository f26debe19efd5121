// Changes some sizes of a random case, and checks what the error says and where it points. What an
// error may say is worked out from the case, with no call of the package.

import axes { BadGroup, EllipsisUse, Error, Source, Span, Use }
import random
import ./helpers/cases { is_name, names, product, random_case, random_chain, underlined }
import ./helpers/damage { Call, Fact, damaged_call, divides, places, worded }

fn Call.ellipsis_uses(self) -> List<EllipsisUse> {
  var uses = List<EllipsisUse>()
  for input, pattern in @case.inputs {
    at = pattern.items.find_where(item => item.is_ellipsis()) else continue
    sizes = @shapes[input][at..at + @case.covered_by(pattern).size]
    uses.push(EllipsisUse { input, sizes, span: pattern.items[at].span })
  }

  uses
}

// For each axis, every size that some chain of exact divisions gives it, and the chain's last fact.
fn Call.findings(self) -> List<List<(Int, Source)>> {
  var found = @case.sizes.map(_ => List<(Int, Source)>())
  facts = @facts()
  for _ in 0..names.size + 2 {
    for fact in facts {
      for axis in fact.group {
        for divisor in products(found, fact.group.filter(other => other != axis)) {
          if divisor > 0 and fact.size % divisor == 0 {
            found[axis].push_unique((fact.size / divisor, fact.source))
          }
        }
      }
    }
  }

  found
}

// Every product of one finding for each axis.
fn products(found: [List<(Int, Source)>], group: [Int]) -> List<Int> {
  var results: List<Int> = [1]
  for axis in group {
    results = Set.of(results.flat_map(done => found[axis].map(finding => done * finding.0))).keys()
  }

  results
}

fn is_contradicted(fact: Fact, found: [List<(Int, Source)>]) -> Bool {
  known = fact.group.filter(axis => not found[axis].is_empty())
  products(found, known).any(part => match fact.group.size - known.size {
    0 => part != fact.size
    1 => not divides(part, fact.size)
    else => false
  })
}

// Checks that the error is true of the call, and returns its message and its places.
fn Call.expected_report(self, error: Error) -> (Text, List<Span>) {
  facts = @facts()
  match error {
    :missing_size(name, span) => {
      term = @case.output.terms().first_where(term => term.span == span) else panic("no such term")
      expect @case.labels[term.axis] == name and facts.all(fact => not fact.group.has(term.axis))
      ("{name} isn't in any input, so its size has to be given", [span])
    }
    :negative_size(size, source) => {
      expect size < 0 and facts.any(fact => fact.size == size and fact.source == source)
      ("a size can't be negative, but there's {size} in {worded(source)}", places([source]))
    }
    :ellipsis_conflict(a, b) => {
      expect @ellipsis_uses().has(a) and @ellipsis_uses().has(b) and a.sizes != b.sizes
      ("... is {a.sizes} in input {a.input}, but {b.sizes} in input {b.input}", [a.span, b.span])
    }
    :unasked_repeat(short, longest) => {
      expect @case.only_rearranges()
      expect @ellipsis_uses().has(short) and @ellipsis_uses().has(longest)
      lacked = longest.sizes.strip_suffix(short.sizes) else panic("the ellipses disagree")
      expect lacked.any(size => size != 1)
      message = "... is {short.sizes} in input {short.input}, but {longest.sizes} in input "
        + "{longest.input}, so a repeat of input {short.input} would be needed: to ask for one, "
        + "name the axes that it lacks, as in \"b ..., ... -> b ...\""
      (message, [short.span, longest.span].sorted_by(span => span.start))
    }
    :conflict(a, b) => {
      expect a.name == b.name and a.size != b.size
      axis = names.find(a.name) else panic("no such name")
      for use in [a, b] {
        expect facts.has(Fact { group: [axis], size: use.size, source: use.source })
      }

      message = "{a.name} is {a.size} in {worded(a.source)}, but {b.size} in {worded(b.source)}"
      (message, places([a.source, b.source]))
    }
    :group_mismatch(group) => {
      expect group.unknown.is_empty() and known_product(group) != group.size
      @traced_report(group, "isn't {factors(group)}")
    }
    :uneven_split(group) => {
      expect group.unknown.size == 1 and not divides(known_product(group), group.size)
      @traced_report(group, "isn't a multiple of {factors(group)}")
    }
    :ambiguous_split(group) => {
      found = @findings()
      expect facts.all(fact => not is_contradicted(fact, found))
      expect not group.unknown.is_empty() and group.origins.is_empty()
      expect group.unknown.all(name => names.find(name) is some(axis) and found[axis].is_empty())
      @group_report(group, "isn't enough to find {group.unknown.join(" and ")}")
    }
    else => panic("no size can cause this: {error}")
  }
}

// The group has to be one in the call, with each of its axes listed as known or as unknown.
fn Call.group_report(self, group: BadGroup, ending: Str) -> (Text, List<Span>) {
  fact = @facts().first_where(fact => fact.source == group.source) else panic("no such group")
  expect group.source is :input(_) and group.size == fact.size

  known = fact.group.filter(axis => not group.unknown.has(@case.labels[axis]))
  expect known.size + group.unknown.size == fact.group.size
  expect group.known.map(use => use.name) == known.map(axis => @case.labels[axis])
  found = @findings()
  for at, use in group.known {
    expect found[known[at]].has((use.size, use.source))
    expect (use.source is :number(_)) == @case.is_number(known[at])
  }

  message = "{worded(group.source)} has size {group.size}, which {ending}"
  (message, places([group.source] + group.known.map(use => use.source)))
}

// Each origin has to give its size by one exact division, from those after it. The group or an
// earlier origin has to need it, and none that they need may be missing.
fn Call.traced_report(self, group: BadGroup, ending: Str) -> (Text, List<Span>) {
  var (message, spans) = @group_report(group, ending)
  facts = @facts()
  blamed = facts.first_where(fact => fact.source == group.source) else panic("no such group")
  var needed = Set.of(blamed.group.filter(axis => not group.unknown.has(@case.labels[axis])))
  traced = group.origins.map(origin => @axis_of(origin.use))
  for at, origin in group.origins {
    (use, axis) = (origin.use, traced[at])
    fact = facts.first_where(fact => fact.source == use.source and fact.group.has(axis))
      else panic("no such fact")
    others = fact.group.filter(other => other != axis)
    divisor = product(others.map(other => {
      group.origins[at + 1 + (traced[at + 1..].find(other) else panic("it's left out"))].use.size
    }))

    expect needed.has(axis) and divisor > 0 and divisor * use.size == fact.size
    expect origin.group_size == if others.is_empty() { none } else { some(fact.size) }
    needed.extend(others)

    is_factor = blamed.group.has(axis)
    if is_factor { expect group.known.has(use) } else { spans += places([use.source]) }
    if not others.is_empty() {
      message.add("; {use.name} is {use.size} because {worded(use.source)} has size {fact.size}")
    } else if not is_factor {
      message.add(match use.source {
        :number(span) => "; {use.size} is in the expression at byte {span.start}"
        else => "; {use.name} is {use.size} in {worded(use.source)}"
      })
    }
  }

  expect traced.sorted() == needed.keys().sorted()
  (message, spans)
}

fn Call.axis_of(self, use: Use) -> Int {
  if use.source is not :number(_) { return names.find(use.name) else panic("no such name") }
  fact = @facts().first_where(fact => fact.source == use.source) else panic("no such number")
  fact.group[0]
}

fn known_product(group: BadGroup) -> Int { product(group.known.map(use => use.size)) }

fn factors(group: BadGroup) -> Text {
  parts = group.known.map(use => match use.source {
    :number(_) => "{use.size}"
    else => "{use.size} ({use.name}, from {worded(use.source)})"
  })

  if parts.is_empty() { "1" } else { parts.join(" * ") }
}

// Returns the kind of outcome that the call had.
fn check_outcome(call: Call) -> Text {
  plan = call.plan() catch error {
    (message, spans) = call.expected_report(error)
    expect error.spans() == spans
    expect error.explain(call.case.expression) == underlined(message, call.case.expression, spans)
    return kind(error)
  }

  // Each size was found by a division, and the shapes and the given sizes all agree with it.
  var solved = copy call.case
  found = call.findings()
  for axis in solved.used() {
    expect not found[axis].is_empty()
    solved.sizes[axis] = found[axis][0].0
  }

  named = solved.used().filter(is_name)
  expect plan.sizes == Map.of(named, axis => (names[axis], solved.sizes[axis]))
  expect solved.shapes() == call.shapes and solved.shape(solved.output) == plan.output_shape
  expect call.given.all(((axis, size)) => solved.sizes[axis] == size)
  "planned"
}

fn kind(error: Error) -> Text {
  match error {
    :missing_size(_, _) => "missing"
    :negative_size(_, source) => if source is :given { "negative given" } else { "negative" }
    :ellipsis_conflict(_, _) => "ellipsis"
    :unasked_repeat(_, _) => "repeat"
    :conflict(first, _) => if first.source is :given { "conflict with given" } else { "conflict" }
    :group_mismatch(_) => "mismatch"
    :uneven_split(_) => "uneven"
    else => "ambiguous"
  }
}

test "every error about sizes is true, and points to each place that it rests on" {
  set_time_limit(120s)

  var outcomes = Map<Text, Int>()
  for seed in u32(0)..5_000 {
    outcomes.increment(check_outcome(damaged_call(seed, random_case(seed))))
  }

  for seed in u32(0)..1_000 {
    outcomes.increment(check_outcome(damaged_call(seed, random_case(seed, are_arrays_alike: true))))
    outcomes.increment(check_outcome(damaged_call(seed, random_chain(seed))))
  }

  // Each kind has to come up often enough to be tested.
  expect outcomes.size == 11 and outcomes.all((_, count) => count >= 25)
}

test "so is one for any other seed" (seed: u32) {
  _ = check_outcome(damaged_call(seed, random_case(seed)))
}

test "after one size is changed, any plan still agrees with every input" (seed: u32, size: u8) {
  var case = random_case(seed), shapes = case.shapes(), rng = random.new(seed)
  input = rng.below(shapes.size)
  if shapes[input].is_empty() { return }
  changed = rng.below(shapes[input].size)
  shapes[input][changed] = Int(size) % 13

  plan = case.plan(shapes) catch _ { return }
  expect case.given.all(axis => plan.sizes[names[axis]] == case.sizes[axis])
  for axis, name in names {
    if plan.sizes.get(name) is some(found) { case.sizes[axis] = found }
  }

  if case.groups(case.inputs[input])[changed] is [axis] and case.covered.has(axis) {
    case.sizes[axis] = shapes[input][changed]
  }

  expect case.shapes() == shapes and case.shape(case.output) == plan.output_shape
}
