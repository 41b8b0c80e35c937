// What a whole phrase means, from the definitions of its anchor and its steps. Only claims use
// these.
part of meaning

// Whether the anchor, with the steps around it, means these days.
spec fn Context.means(self, days: Span, anchor: Anchor, steps: [Step]) -> Bool {
  outermost = steps.last() else return @is_anchor(days, anchor)
  inside = steps[..steps.size - 1]
  any inner: Span {
    @means(inner, anchor, inside) and @is_step(days, outermost, inner, whole_named(anchor, inside))
  }
}

spec fn whole_named(anchor: Anchor, steps: [Step]) -> Whole {
  period: Period = match (steps.last(), anchor) {
    (none, :year(_)) => :year
    (none, :periods_away(named, _)) => named
    (some(:holding(named) | :beyond(_, :period(named), _)), _) => named
    (some(:nth_in(_, :period(named)) | :last_in(_, :period(named))), _) => named
    else => return :other
  }

  match period {
    :week => :week
    :year | :fiscal_year => :year
    :month | :quarter => :other
  }
}

pub proof fn nested_steps_have_one_meaning(
  context: Context,
  anchor: Anchor,
  steps: [Step],
  one: Span,
  other: Span,
) {
  require context.means(one, anchor, steps), context.means(other, anchor, steps)
  claim one == other

  if steps.last() is some(outermost) {
    inside = steps[..steps.size - 1]
    prove every a: Span {
      every b: Span {
        if context.means(a, anchor, inside) and context.means(b, anchor, inside) { a == b }
      }
    } by {
      nested_steps_have_one_meaning(context, anchor, inside, a, b)
    }

    prove every inner: Span {
      if context.is_step(one, outermost, inner, whole_named(anchor, inside))
          and context.is_step(other, outermost, inner, whole_named(anchor, inside)) {
        one == other
      }
    } by {
      a_step_has_one_meaning(context, outermost, inner, whole_named(anchor, inside), one, other)
    }
  } else {
    an_anchor_has_one_meaning(context, anchor, one, other)
  }
}

// Whether every part of a phrase has a date, away from the calendar's first and last years.
spec fn Context.has_date(self, anchor: Anchor, steps: [Step]) -> Bool {
  not @is_at_calendar_edge() and every count in 0..=steps.size {
    any days: Span {
      @means(days, anchor, steps[..count]) and is_inside_calendar(days)
    }
  }
}

// Whether the clash's weekday is written with its day, at any depth, and isn't that day's.
spec fn Context.is_contradiction(self, clash: Clash, anchor: Anchor, steps: [Step]) -> Bool {
  weekday_of(clash.day) != clash.written and any at in 0..steps.size {
    steps[at] is :check(weekday, _) and weekday == clash.written and any date: Span {
      @means(date, anchor, steps[..at]) and date.first == clash.day
    }
  }
}

spec fn Context.turned(self, direction: Direction) -> Context {
  Context { written: @written, choice: Choice { ..@choice, direction } }
}

// Only a weekday that's written with a date can override the conventions' direction: by its "last"
// or "next", or, if the choice lets it, by fitting the date on that side. That it's the nearer date
// is only tested.
spec fn Context.may_turn(self, direction: Direction, chain: Chain) -> Bool {
  at = chain.steps.find_where(step => step is :check(_, _))
    else return direction == @choice.direction
  :check(weekday, which) = chain.steps[at] else return false
  match which {
    some(:last) => direction == :behind
    some(:next) => direction == :ahead
    some(:this) | none => direction == @choice.direction or any date: Span {
      @choice.weekday_decides
        and @turned(direction).means(date, chain.anchor, chain.steps[..at])
        and weekday_of(date.first) == weekday
    }
  }
}

// Whether a reading has the chain's days, and all of its contradictions and no others.
spec fn Context.is_exact(self, reading: Reading, chain: Chain) -> Bool {
  @means(reading.days, chain.anchor, chain.steps) and every clash: Clash {
    reading.clashes.has(clash) == @is_contradiction(clash, chain.anchor, chain.steps)
  }
}

spec fn Context.is_chain(self, reading: Reading, chain: Chain) -> Bool {
  any direction: Direction {
    @may_turn(direction, chain) and @turned(direction).is_exact(reading, chain)
  }
}

spec fn Context.is_dated(self, chain: Chain) -> Bool {
  every direction: Direction {
    if @may_turn(direction, chain) { @turned(direction).has_date(chain.anchor, chain.steps) }
  }
}

// A name alone at the end of a range is counted from the range's start.
spec fn Context.at_end_of(self, start: Span, until: Chain) -> Context {
  is_name = match until.anchor {
    :weekend(which) | :weekday(_, which) | :month(_, which) => which is none
    :numeric(_, _, year) => year is none
    :quarter(_) | :day_of_month(_) => true
    :days_away(_) | :periods_away(_, _) | :year(_) | :iso(_, _, _) => false
    :range_start(_, _, _, _) => false
  }

  is_alone = every step in until.steps {
    step is not :shift(_, _) | :slide(_) | :within(_, _) | :beyond(_, _, _)
  }

  if is_name and is_alone {
    Context { written: start.first, choice: @choice }.turned(:ahead)
  } else {
    self
  }
}

// PHRASES.md, "Ranges and lists". A range has the contradictions of both its ends.
pub spec fn Context.is_phrase(self, reading: Reading, phrase: Phrase) -> Bool {
  opaque
  until = phrase.until else return @is_chain(reading, phrase.chain)
  any start: Reading {
    any end: Reading {
      @is_chain(start, phrase.chain)
        and @at_end_of(start.days, until).is_chain(end, until)
        and reading.days.first == start.days.first
        and reading.days.last == end.days.last
        and reading.clashes == start.clashes + end.clashes
    }
  }
}

// Whether every part of a phrase has a date, and it doesn't end before it starts.
pub spec fn Context.is_possible(self, phrase: Phrase) -> Bool {
  opaque
  until = phrase.until else return @is_dated(phrase.chain)
  @is_dated(phrase.chain) and every start: Reading {
    later = @at_end_of(start.days, until)
    if @is_chain(start, phrase.chain) {
      later.is_dated(until) and every end: Reading {
        if later.is_chain(end, until) { start.days.first <= end.days.last }
      }
    }
  }
}
