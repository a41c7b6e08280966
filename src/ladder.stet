// Tests a lot as some of its amounts shift, a basis point at a time. This is the plain version.
import ./money { Bounds, Cents, hundred_percent, max_lot_cents }
import ./rules { Rule, Sums, Totals, Verdict }

// The size of a shift, in basis points. A fall of 100% would leave nothing to test.
pub type Step = Int where 0 <= it < hundred_percent

pub table Direction | sign: Int {
  up                | 1
  down              | -1
}

// The `moving` amounts all shift by the same percentage, and the `fixed` ones stay.
pub data Ladder { rule: Rule, fixed: Totals, moving: Totals, direction: Direction }
  where fixed.sale.high + moving.sale.high <= max_lot_cents
    and fixed.foreign + moving.foreign <= max_lot_cents
    and fixed.regional + moving.regional <= max_lot_cents
    and fixed.own + moving.own <= max_lot_cents

// The shifted amounts are whole cents too, and are rounded against the lot again.
pub fn Ladder.totals_at(self, step: Step) -> Totals {
  spec exact = 10_000 + if @direction == :up { step } else { -step }
  claim (result.sale.low - @fixed.sale.low) * 10_000 <= @moving.sale.low * exact
  claim (result.sale.high - @fixed.sale.high) * 10_000 >= @moving.sale.high * exact
  claim (result.foreign - @fixed.foreign) * 10_000 >= @moving.foreign * exact
  claim (result.regional - @fixed.regional) * 10_000 <= @moving.regional * exact
  claim (result.own - @fixed.own) * 10_000 <= @moving.own * exact
  claim result.sums() == shifted(@whole(), @moving.sums(), @direction.sign * step)

  scale = hundred_percent + @direction.sign * step
  Totals {
    sale: Bounds {
      low: @fixed.sale.low + scaled_down(@moving.sale.low, scale),
      high: @fixed.sale.high + scaled_up(@moving.sale.high, scale),
    },
    foreign: @fixed.foreign + scaled_up(@moving.foreign, scale),
    regional: @fixed.regional + scaled_down(@moving.regional, scale),
    own: @fixed.own + scaled_down(@moving.own, scale),
  }
}

fn scaled_down(amount: Cents, scale: Int) -> Int { (amount * scale).floor_div(hundred_percent) }
fn scaled_up(amount: Cents, scale: Int) -> Int { (amount * scale).ceil_div(hundred_percent) }

// A lot's totals, once the `moving` part of them has risen by this many basis points.
pub spec fn shifted(whole: Sums, moving: Sums, rise: Int) -> Sums {
  scale = 10_000 + rise
  Sums {
    sale_low: whole.sale_low - moving.sale_low + moving.sale_low * scale / 10_000,
    sale_high: whole.sale_high - moving.sale_high + (moving.sale_high * scale + 9999) / 10_000,
    foreign: whole.foreign - moving.foreign + (moving.foreign * scale + 9999) / 10_000,
    regional: whole.regional - moving.regional + moving.regional * scale / 10_000,
    own: whole.own - moving.own + moving.own * scale / 10_000,
  }
}

// Returns true if the lot meets a threshold of 100% in a way that no shift can undo.
pub fn cannot_fail(rule: Rule, totals: Totals) -> Bool {
  claim every moving: Sums {
    every rise in -10_000..10_000 {
      if result and moving.is_within(totals.sums()) {
        rule.is_met_by(shifted(totals.sums(), moving, rise))
      }
    }
  }

  totals.foreign == 0 and (rule.build_down == hundred_percent or rule.net_cost == hundred_percent)
}

pub spec fn Ladder.whole(self) -> Sums { @fixed.sums().plus(@moving.sums()) }

pub spec fn Ladder.sums_at(self, step: Int) -> Sums {
  shifted(@whole(), @moving.sums(), @direction.sign * step)
}

pub spec fn Ladder.flips_at(self, step: Int) -> Bool {
  @rule.is_met_by(@sums_at(step)) != @rule.is_met_by(@whole())
}

pub spec fn Ladder.has_first_flip(self, found: Flip?, reach: Int) -> Bool {
  flip = found else return every step in 0..reach + 1 { not @flips_at(step) }
  1 <= flip.step <= reach
    and @flips_at(flip.step)
    and @rule.is_verdict(flip.verdict, @sums_at(flip.step))
    and every step in 0..flip.step { not @flips_at(step) }
}

pub fn Ladder.verdict_at(self, step: Step) -> Verdict {
  claim @rule.is_verdict(result, @sums_at(step))

  @rule.verdict(@totals_at(step))
}

pub fn Ladder.qualifies_at(self, step: Step) -> Bool { @verdict_at(step) is not none }

// The verdict at each step from 0 to `reach`.
pub fn plain_verdicts(ladder: Ladder, reach: Step) -> List<Verdict> {
  List.filled_by(reach + 1, step => ladder.verdict_at(step))
}

// The step at which a lot changes sides, and its verdict there.
pub data Flip { step: Step, verdict: Verdict }

// Every step has to be tried, since a lot that fails at one can qualify again at a later one, by
// another method or by the luck of rounding.
pub fn plain_first_flip(ladder: Ladder, reach: Step) -> Flip? {
  claim ladder.has_first_flip(result, reach)

  prove ladder.sums_at(0) == ladder.whole()
  qualifies = ladder.qualifies_at(0)
  for step in 1..reach + 1 {
    if ladder.qualifies_at(step) != qualifies {
      return Flip { step, verdict: ladder.verdict_at(step) }
    }
  }

  none
}
