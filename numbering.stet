// The field numbers that a format allows.

// Both ends are included. If they're reversed, it has no numbers.
pub data Span { first: Int, last: Int }

fn Span.has(self, number: Int) -> Bool { @first <= number <= @last }

// The numbers from `first` to `last`, apart from those that the format keeps for itself.
pub data Numbering { first: Int = 1, last: Int = Int.max_value(), excluded: List<Span> = [] }

pub fn Numbering.protobuf() -> Numbering {
  Numbering { last: 536_870_911, excluded: [Span { first: 19_000, last: 19_999 }] }
}

pub fn Numbering.allows(self, number: Int) -> Bool {
  claim result
    == (@first <= number <= @last
      and every span in @excluded { number < span.first or number > span.last })

  @first <= number <= @last and not @excluded.any(span => span.has(number))
}

// Returns the lowest allowed number above `highest`, or none if they've run out. Gaps below
// `highest` are never filled, since one may be a field that was removed before the ledger began.
internal fn Numbering.next_after(self, highest: Int?) -> Int? {
  claim if result is some(next) and highest is some(used) { next > used }
  claim if result is some(next) { @allows(next) }

  var number = if highest is some(used) { max(try used.checked_add(1), @first) } else { @first }
  spans = @excluded.sorted_by(span => span.first)
  for at, span in spans {
    invariant every done in spans[..at] { not done.has(number) }

    if span.has(number) { number = try span.last.checked_add(1) }
  }

  if number <= @last { number } else { none }
}

// Says whether they allow the same numbers, however those are written.
internal fn Numbering.agrees_with(self, other: Numbering) -> Bool {
  claim if result {
    every number: Int { @allows(number) == other.allows(number) }
  }

  @allowed_spans() == other.allowed_spans()
}

// The allowed numbers in order, as the fewest spans that can hold them.
fn Numbering.allowed_spans(self) -> List<Span> {
  claim @allows_just(result)

  var allowed = List<Span>(), first = @first
  spans = @excluded.sorted_by(span => span.first)
  for at, span in spans {
    invariant first >= @first
    invariant every done in spans[..at] {
      done.last < done.first or done.last < first or done.first > @last
    }

    invariant every number: Int {
      (number < first and @allows(number)) == any found in allowed { found.has(number) }
    }

    if span.last < max(span.first, first) or span.first > @last { continue }
    if first < span.first { allowed.push(Span { first, last: span.first - 1 }) }
    first = span.last.checked_add(1) else return allowed
  }

  if first <= @last { allowed.push(Span { first, last: @last }) }
  allowed
}

spec fn Numbering.allows_just(self, spans: [Span]) -> Bool {
  opaque
  every number: Int {
    @allows(number) == any span in spans { span.has(number) }
  }
}
