// The designers' rule for a sufficient showing, and the stopwatch that applies it to one banner.
import json { Json }

// A time since the start, or a length of time. The limit is over 31 years, and lets a time be
// multiplied by an area.
pub type Ms = Int where 0 <= it <= 1_000_000_000_000

pub type Hundredths = Decimal(2)
pub type Threshold = Hundredths where 0 <= it < 100

pub data Rule is Json { above_percent: Threshold, for_ms: Ms }

// How much of a banner can be seen, in pixels.
pub data Sight { visible: Int, area: Int }

pub fn Rule.is_above(self, sight: Sight) -> Bool {
  claim result == (sight.visible * 100 * 100 > sight.area * @above_percent.units)

  // The threshold is a percentage, however many places it's kept to.
  claim if @above_percent == 50 { result == (2 * sight.visible > sight.area) }

  // A banner that nobody can see never counts, and one that's wholly visible always does.
  claim if sight.visible == 0 and sight.area >= 0 { not result }
  claim if sight.visible == sight.area > 0 { result }

  i128(sight.visible) * 10_000 > i128(sight.area) * @above_percent.units
}

// An unbroken time above the threshold, from `from` up to, but not including, `to`.
pub data Showing { from: Ms, to: Ms } where from < to

pub fn Showing.length(self) -> Ms { @to - @from }

pub spec fn Showing.has(self, ms: Int) -> Bool { @from <= ms < @to }

pub fn Rule.is_long_enough(self, showing: Showing) -> Bool {
  claim result == (showing.to - showing.from >= @for_ms)

  showing.length() >= @for_ms
}

pub type Stopwatch {
  pub readonly rule: Rule,
  pub readonly now: Ms,
  pub readonly showings: List<Showing>,
  pub readonly history: ProofOnly<List<Sight>>,  // what could be seen in each millisecond so far
}
  claim @history.size == @now
  claim every showing in @showings { showing.to <= @now }
  // A millisecond is in a showing just if the banner was above the threshold then.
  claim every ms, sight in @history {
    @rule.is_above(sight) == any showing in @showings { showing.has(ms) }
  }
  // There's a gap between any two showings, so none is split in two or counted twice.
  claim every i in 0..@showings.size, j in i + 1..@showings.size {
    @showings[i].to < @showings[j].from
  }

pub fn Stopwatch.new(rule: Rule) -> Stopwatch {
  claim result.rule == rule and result.now == 0

  Stopwatch { rule, now: 0, showings: [], history: proof_only([]) }
}

// Records that the banner looked like this from now until the given time.
pub fn Stopwatch.hold(edit self, sight: Sight, until: Ms) {
  require until >= @now
  claim @now == until and @rule == old @rule
  claim @history == old @history + range_list(old @now, until).map(_ => sight)

  if until == @now { return }  // Nobody saw it, so it neither starts a showing nor ends one.

  if @rule.is_above(sight) {
    if @showings.last() is some(last) and last.to == @now {
      @showings[@showings.size - 1].to = until
    } else {
      @showings.push(Showing { from: @now, to: until })
    }
  }

  @history = proof_only(@history + range_list(@now, until).map(_ => sight))
  @now = until
}

pub fn Stopwatch.qualifying(self) -> List<Showing> {
  claim result == @showings.filter(showing => showing.to - showing.from >= @rule.for_ms)

  // No dip, however brief, is inside a qualifying showing.
  claim every showing in result {
    showing.from + @rule.for_ms <= showing.to <= @now
      and every ms in showing.from..showing.to { @rule.is_above(@history[ms]) }
  }

  // Any time above the threshold that's long enough is inside a single qualifying showing.
  claim every from in 0..@now, to in from + 1..=@now {
    if to - from >= @rule.for_ms and every ms in from..to { @rule.is_above(@history[ms]) } {
      any showing in result { showing.from <= from and to <= showing.to }
    }
  } by {
    stretch_is_one_showing(self, from, to)
  }

  @showings.filter(showing => @rule.is_long_enough(showing))
}

pub spec fn Stopwatch.is_enough(self, from: Int, to: Int) -> Bool {
  0 <= from
    and to <= @now
    and to - from >= @rule.for_ms
    and every ms in from..to { @rule.is_above(@history[ms]) }
}

// Whether a millisecond is part of a long enough time above the threshold.
pub spec fn Stopwatch.qualifies_at(self, ms: Int) -> Bool {
  any from in 0..=ms, to in ms + 1..=@now { @is_enough(from, to) }
}

pub fn Stopwatch.qualifying_ms(self) -> Int {
  claim result == range_list(0, @now).count(ms => @qualifies_at(ms))

  qualifying = @qualifying()
  proof lengths_count_time(qualifying, @now)
  prove every showing in qualifying { @is_enough(showing.from, showing.to) }
  prove every ms in 0..@now {
    @qualifies_at(ms) == any showing in qualifying { showing.has(ms) }
  }

  qualifying.sum(showing => Int(showing.length()))
}

pub fn Stopwatch.too_short(self) -> List<Showing> {
  claim result == @showings.filter(showing => showing.to - showing.from < @rule.for_ms)

  @showings.filter(showing => not @rule.is_long_enough(showing))
}

// Returns the first of the longest, or none if there are no showings.
pub fn longest(showings: [Showing]) -> Showing? {
  claim (result is none) == showings.is_empty()
  claim if result is some(best) {
    showings.has(best) and every other in showings { other.to - other.from <= best.to - best.from }
  }

  showings.max_by(each => each.length())
}

// The showings are just the times above the threshold that can't be made any longer.
pub proof fn Stopwatch.lists_whole_stretches(self, showing: Showing) {
  claim @showings.has(showing)
    == (showing.to <= @now
      and (every ms in showing.from..showing.to { @rule.is_above(@history[ms]) })
      and (showing.from == 0 or not @rule.is_above(@history[showing.from - 1]))
      and (showing.to == @now or not @rule.is_above(@history[showing.to])))

  if showing.to <= @now and every ms in showing.from..showing.to { @rule.is_above(@history[ms]) } {
    stretch_is_one_showing(self, showing.from, showing.to)
  }
}

// If the showing that holds `from` ended before `to`, another would have to begin with no gap.
proof fn stretch_is_one_showing(stopwatch: Stopwatch, from: Int, to: Int) {
  require 0 <= from < to <= stopwatch.now
  require every ms in from..to { stopwatch.rule.is_above(stopwatch.history[ms]) }
  claim any showing in stopwatch.showings { showing.from <= from and to <= showing.to }

  if stopwatch.showings.first_where(showing => showing.has(from)) is some(first) and first.to < to {
    prove stopwatch.rule.is_above(stopwatch.history[first.to])
  }
}

proof fn lengths_count_time(showings: [Showing], end: Int) {
  require end >= 0
  require every i in 0..showings.size, j in i + 1..showings.size {
    showings[i].to < showings[j].from
  }

  claim showings.sum(showing => max(min(showing.to, end) - showing.from, 0))
    == range_list(0, end).count(ms => any showing in showings { showing.has(ms) })
  decreases end

  if end > 0 { lengths_count_time(showings, end - 1) }
}
