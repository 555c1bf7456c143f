// A stretch of time, with both of its ends. One that's still going on has no end.
pub data Span { start: Moment, end: Moment? }

pub spec fn Span.has(self, at: Moment) -> Bool {
  @start <= at and (@end is none or (@end is some(end) and at <= end))
}

pub fn Span.is_in_order(self) -> Bool { not @ends_before(@start) }

pub fn Span.ends_before(self, at: Moment) -> Bool { @end is some(end) and end < at }

// Whether the other starts no earlier than this, and ends no later.
pub fn Span.contains(self, other: Span) -> Bool {
  claim if result {
    every at: Moment {
      if other.has(at) { @has(at) }
    }
  }

  @start <= other.start and (@end is none or (other.end is some(end) and not @ends_before(end)))
}

// A single instant is enough, since it's safer to hold a load than to let it go.
pub fn Span.overlaps(self, other: Span) -> Bool {
  claim if @is_in_order() and other.is_in_order() {
    result == any at: Moment { @has(at) and other.has(at) }
  }

  not @ends_before(other.start) and not other.ends_before(@start)
}
