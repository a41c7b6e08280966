// But for rounding, a method's slack would be a straight line over a shift's steps. Both searches
// pass over steps by these facts.
import ./ladder { shifted }
import ./rules { Method, Rule, Sums }

// The slack after a rise with no rounding, in hundred-millionths of a cent.
pub spec fn line(rule: Rule, method: Method, whole: Sums, moving: Sums, rise: Int) -> Int {
  10_000 * rule.slack(method, whole) + rise * rule.slack(method, moving)
}

pub spec fn are_amounts(sums: Sums) -> Bool {
  0 <= sums.sale_low <= sums.sale_high
    and sums.foreign >= 0
    and sums.regional >= 0
    and sums.own >= 0
}

// Rounding only lowers the slack, and by less than two cents.
pub proof fn slack_follows_line(rule: Rule, method: Method, whole: Sums, moving: Sums, rise: Int) {
  require are_amounts(moving), rise >= -10_000
  claim 0
    <= line(rule, method, whole, moving, rise)
      - 10_000 * rule.slack(method, shifted(whole, moving, rise))
    < 200_000_000

  after = shifted(whole, moving, rise)
  lost = Sums {
    sale_low: 10_000 * (whole.sale_low - after.sale_low) + rise * moving.sale_low,
    sale_high: 10_000 * (whole.sale_high - after.sale_high) + rise * moving.sale_high,
    foreign: 10_000 * (whole.foreign - after.foreign) + rise * moving.foreign,
    regional: 10_000 * (whole.regional - after.regional) + rise * moving.regional,
    own: 10_000 * (whole.own - after.own) + rise * moving.own,
  }

  prove 0 <= lost.sale_low < 10_000 and 0 <= lost.regional < 10_000 and 0 <= lost.own < 10_000
  prove -10_000 < lost.sale_high <= 0 and -10_000 < lost.foreign <= 0
  prove 0 <= rule.slack(method, lost) < 200_000_000
}

pub proof fn line_is_straight(
  rule: Rule,
  method: Method,
  whole: Sums,
  moving: Sums,
  a: Int,
  rise: Int,
  b: Int,
) {
  spec (at_a, at_b) = (line(rule, method, whole, moving, a), line(rule, method, whole, moving, b))

  require a <= rise <= b or b <= rise <= a

  claim min(at_a, at_b) <= line(rule, method, whole, moving, rise) <= max(at_a, at_b)
}
