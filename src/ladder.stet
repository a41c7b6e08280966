// Tests a lot as some of its amounts shift, a basis point at a time. This is the plain version.
import ./money { Bounds, Cents, hundred_percent, max_lot_cents }
import ./rules { Rule, Totals, Verdict }

// The size of a shift, in basis points. A fall of 100% would leave nothing to test.
pub type Step = Int where 0 <= it < hundred_percent

pub table Direction | sign: Int {
  up                | 1
  down              | -1
}

// The `moving` amounts all shift by the same percentage, and the `fixed` ones stay.
pub data Ladder { rule: Rule, fixed: Totals, moving: Totals, direction: Direction }
  where fixed.sale.high + moving.sale.high <= max_lot_cents
    and fixed.foreign + moving.foreign <= max_lot_cents
    and fixed.regional + moving.regional <= max_lot_cents
    and fixed.own + moving.own <= max_lot_cents

// The shifted amounts are whole cents too, and are rounded against the lot again.
pub fn Ladder.totals_at(self, step: Step) -> Totals {
  spec exact = 10_000 + if @direction == :up { step } else { -step }
  claim (result.sale.low - @fixed.sale.low) * 10_000 <= @moving.sale.low * exact
  claim (result.sale.high - @fixed.sale.high) * 10_000 >= @moving.sale.high * exact
  claim (result.foreign - @fixed.foreign) * 10_000 >= @moving.foreign * exact
  claim (result.regional - @fixed.regional) * 10_000 <= @moving.regional * exact
  claim (result.own - @fixed.own) * 10_000 <= @moving.own * exact

  scale = hundred_percent + @direction.sign * step
  Totals {
    sale: Bounds {
      low: @fixed.sale.low + scaled_down(@moving.sale.low, scale),
      high: @fixed.sale.high + scaled_up(@moving.sale.high, scale),
    },
    foreign: @fixed.foreign + scaled_up(@moving.foreign, scale),
    regional: @fixed.regional + scaled_down(@moving.regional, scale),
    own: @fixed.own + scaled_down(@moving.own, scale),
  }
}

fn scaled_down(amount: Cents, scale: Int) -> Int { (amount * scale).floor_div(hundred_percent) }
fn scaled_up(amount: Cents, scale: Int) -> Int { (amount * scale).ceil_div(hundred_percent) }

pub fn Ladder.verdict_at(self, step: Step) -> Verdict { @rule.verdict(@totals_at(step)) }

pub fn Ladder.qualifies_at(self, step: Step) -> Bool { @verdict_at(step) is not none }

// The verdict at each step from 0 to `reach`.
pub fn plain_verdicts(ladder: Ladder, reach: Step) -> List<Verdict> {
  List.filled_by(reach + 1, step => ladder.verdict_at(step))
}

// The step at which a lot changes sides, and its verdict there.
pub data Flip { step: Step, verdict: Verdict }

// Every step has to be tried, since a lot that fails at one can qualify again at a later one, by
// another method or by the luck of rounding.
pub fn plain_first_flip(ladder: Ladder, reach: Step) -> Flip? {
  claim if result is some(flip) {
    flip.step <= reach
      and flip.verdict == ladder.verdict_at(flip.step)
      and ladder.qualifies_at(flip.step) != ladder.qualifies_at(0)
  }

  claim every step in 0..=reach {
    if ladder.qualifies_at(step) != ladder.qualifies_at(0) {
      result is some(flip) and flip.step <= step
    }
  }

  qualifies = ladder.qualifies_at(0)
  for step in 1..reach + 1 {
    if ladder.qualifies_at(step) != qualifies {
      return Flip { step, verdict: ladder.verdict_at(step) }
    }
  }

  none
}
