// Decides whether birth years can be chosen to meet a set of limits. An unknown year doesn't let a
// placement off, since the limits on either side of it still add up.
import ./pedigree { PersonId }
import ./puzzle { Span }

// `to` was born at least this many years after `from`. A negative number limits how much earlier.
pub data Gap { from: PersonId, to: PersonId, years: i16 }

// Because of this gap, its `to` can't have been born before this year, which is too late.
pub data Conflict { gap: Gap, year: Int }

pub type Outcome = possible(List<Int>) | impossible(Conflict)

pub spec fn fits(years: [Int], spans: [Span], gaps: [Gap]) -> Bool {
  years.size == spans.size
    and (every person, span in spans { span.earliest <= years[person] <= span.latest })
    and (every gap in gaps {
      gap.from < years.size and gap.to < years.size and years[gap.to] >= years[gap.from] + gap.years
    })
}

spec fn is_lower_bound(earliest: [Int], spans: [Span], gaps: [Gap]) -> Bool {
  earliest.size == spans.size and every years: [Int] {
    if fits(years, spans, gaps) {
      every person, year in earliest { year <= years[person] }
    }
  }
}

// Starts everyone at their earliest year, and moves people later only as far as a gap forces.
pub fn solve(spans: [Span], gaps: [Gap]) -> Outcome {
  require gaps.all(gap => gap.from < spans.size and gap.to < spans.size)
  claim if result is :possible(years) { fits(years, spans, gaps) }
  claim if result is :impossible(_) {
    every years: [Int] { not fits(years, spans, gaps) }
  }

  var earliest: List<Int> = spans.map(span => Int(span.earliest))
  loop {
    invariant is_lower_bound(earliest, spans, gaps)

    var has_moved = false
    for gap in gaps {
      year = earliest[gap.from] + gap.years
      if year > spans[gap.to].latest { return :impossible(Conflict { gap, year }) }
      if year > earliest[gap.to] { (earliest[gap.to], has_moved) = (year, true) }
    }

    if not has_moved { return :possible(earliest) }
  }
}
