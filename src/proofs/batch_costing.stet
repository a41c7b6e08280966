// Why the floats' sums are the exact ones whenever they agree.
part of batch_costing

const per_cent = 1_000_000_000_000_000_000

// One lane's lot, and one run of a basket of these materials.
spec data RunCase { lane: Lane, lot: Scaling, materials: [Material], regional: Bool }

spec fn applies(made_of: Recipe, run: Run, term: Int, day: Int) -> Bool {
  term < run.dated
    or (made_of.days.get(run.first_days + term - run.dated) is some(days)
      and days.first <= day <= days.last)
}

spec fn RunCase.material(self, made_of: Recipe, term: Int) -> Material? {
  number = made_of.materials.get(term) else return none
  @materials.get(number)
}

spec fn RunCase.cents(self, made_of: Recipe, run: Run, term: Int) -> Int {
  claim if @lot.units >= 0 and @lot.rate >= 0 { result >= 0 }

  material = @material(made_of, term) else return 0
  if applies(made_of, run, term, @lot.day) {
    part_cents(material, @lot.units * @lot.rate, @regional)
  } else {
    0
  }
}

spec fn RunCase.cents_before(self, made_of: Recipe, run: Run, end: Int) -> Int {
  decreases max(end - run.start, 0)

  if end <= run.start {
    0
  } else {
    @cents_before(made_of, run, end - 1) + @cents(made_of, run, end - 1)
  }
}

proof fn cents_only_grow(case: RunCase, made_of: Recipe, run: Run, earlier: Int, later: Int) {
  require case.lot.units >= 0, case.lot.rate >= 0, earlier <= later
  decreases max(later - run.start, 0)
  claim 0 <= case.cents_before(made_of, run, earlier) <= case.cents_before(made_of, run, later)

  if later > run.start {
    cents_only_grow(case, made_of, run, min(earlier, later - 1), later - 1)
  }
}

spec fn RunCase.has_term(self, made_of: Recipe, run: Run, term: Int) -> Bool {
  material = @material(made_of, term) else return false
  trillionths = if @regional { material.cost.low } else { material.cost.high }
  made_of.costs.get(term) is some(cost)
    and identical(cost, fine.cents(trillionths))
    and made_of.digit_bits.get(term) == precision.wide_digit_bits(trillionths)
    and if applies(made_of, run, term, @lot.day) {
      @lot.rate >= 1 and material.cost.high * (@lot.units * @lot.rate) <= max_lot_cents * per_cent
    }
}

// The run's terms are of the materials, and the lot has a rate for those that apply and is within
// the limit.
spec fn RunCase.is_sound(self, made_of: Recipe, run: Run) -> Bool {
  made_of.has_run(run)
    and @lot.units >= 1
    and @lot.rate >= 0
    and @cents_before(made_of, run, run.end) <= max_lot_cents
    and every term in run.start..run.end { @has_term(made_of, run, term) }
}

spec fn RunCase.fits(
  self,
  made_of: Recipe,
  run: Run,
  scale: Floats,
  days: Ints,
  rounding: F64,
  spare_bits: Int,
) -> Bool {
  floats_round_to_nearest()
    and @is_sound(made_of, run)
    and identical(scale[@lane], F64(@lot.units) * float_rate(@lot.rate))
    and days[@lane] == @lot.day
    and identical(rounding, if @regional { round_down } else { round_up })
    and (spare_bits < 0
      or (spare_bits <= exact_bits
        and precision.has_digits(@lot.units * @lot.rate, exact_bits - spare_bits)))
}

// What has been added to `whole_numbers`.
spec fn total_in(sum: F64) -> Int {
  if 4e15 <= sum <= 9e15 { Int(sum) - (3 << 51) } else { 0 }
}

// The float has a total that's out by at most three cents a term.
spec fn has_total(sum: F64, exact: Int, terms: Int) -> Bool {
  4e15 <= sum <= 9e15
    and sum == F64(Int(sum))
    and exact - 3 * terms <= total_in(sum) <= exact + 3 * terms
}

// The exact sum of the terms before `end` is between the two floats' sums.
spec fn RunCase.is_between(
  self,
  made_of: Recipe,
  run: Run,
  end: Int,
  sum: F64,
  check: F64,
) -> Bool {
  exact = @cents_before(made_of, run, end)
  has_total(sum, exact, end - run.start)
    and has_total(check, exact, end - run.start)
    and if @regional {
      total_in(check) <= exact <= total_in(sum)
    } else {
      total_in(sum) <= exact <= total_in(check)
    }
}

spec fn estimate(cost: F64, units: Int, rate: Int, factor: F64, rounding: F64) -> F64 {
  cost.mul_add(F64(units) * F64(rate) * factor, rounding)
}

// The exact cost is in the smallest units, and `cents` is near it.
spec fn is_cost(high: Int, low: Int, units: Int, rate: Int, cents: Int) -> Bool {
  0 <= high <= 1 << 45
    and 0 <= low < 1 << 62
    and 1 <= units <= Int.max_value()
    and 1 <= rate <= Int.max_value()
    and 0 <= exact_cost(high, low, units, rate) <= max_lot_cents * per_cent
    and 0 <= cents <= max_lot_cents
}

spec fn exact_cost(high: Int, low: Int, units: Int, rate: Int) -> Int {
  (high * (1 << 62) + low) * (units * rate)
}

// This and the next are where `nudge` has to be large enough, and small enough beside `exact_bits`.
proof fn rounds_down(high: Int, low: Int, units: Int, rate: Int, cents: Int, gap: Int) {
  spec exact = exact_cost(high, low, units, rate)
  spec first = estimate(fine.cents_of_halves(high, low), units, rate, 1.0 + nudge, round_down)
  spec second = estimate(fine.cents_of_halves(high, low), units, rate, 1.0 - nudge, round_down)

  require is_cost(high, low, units, rate, cents), cents * per_cent <= exact < (cents + 1) * per_cent
  require gap == (cents + 1) * per_cent - exact, 0 < gap <= per_cent

  claim first > F64(cents) - 0.5 by { cases cents == 0 }
  claim second < F64(cents) + 0.5
  claim if exact < gap * (1 << exact_bits) { first < F64(cents) + 0.5 }
  claim first < F64(cents) + 2.0
  claim second > F64(cents) - 2.0
}

proof fn rounds_up(high: Int, low: Int, units: Int, rate: Int, cents: Int, gap: Int) {
  spec exact = exact_cost(high, low, units, rate)
  spec first = estimate(fine.cents_of_halves(high, low), units, rate, 1.0 - nudge, round_up)
  spec second = estimate(fine.cents_of_halves(high, low), units, rate, 1.0 + nudge, round_up)

  require is_cost(high, low, units, rate, cents),
    (cents - 1) * per_cent < exact <= cents * per_cent,
    cents >= 1
  require gap == exact - (cents - 1) * per_cent, 0 < gap <= per_cent

  claim first < F64(cents) + 0.5
  claim second > F64(cents) - 0.5 by { cases cents == 1 }
  claim if exact < gap * (1 << exact_bits) { first > F64(cents) - 0.5 } by { cases cents == 1 }
  claim first > F64(cents) - 2.0
  claim second < F64(cents) + 2.0
}

proof fn digits_multiply(a: Int, a_bits: Int, b: Int, b_bits: Int, bits: Int) {
  require precision.has_digits(a, a_bits), precision.has_digits(b, b_bits), a_bits + b_bits <= bits
  claim precision.has_digits(a * b, bits)

  prove every x: precision.Digits {
    every y: precision.Digits {
      if x.make(a, a_bits) and y.make(b, b_bits) { precision.has_digits(a * b, bits) }
    }
  } by {
    power_of_sum(10, x.zeros, y.zeros)
    prove x.value * y.value < (1 << a_bits) * (1 << b_bits)
    prove precision.Digits { value: x.value * y.value, zeros: x.zeros + y.zeros }.make(a * b, bits)
  }
}

// A cost with few digits is either on a whole cent or well clear of it.
proof fn few_digits_leave_a_gap(exact: Int, cents: Int, gap: Int) {
  require precision.has_digits(exact, exact_bits),
    gap > 0,
    gap == cents * per_cent - exact or gap == exact - cents * per_cent
  require exact <= max_lot_cents * per_cent
  claim exact < gap * (1 << exact_bits) or gap >= per_cent

  prove every digits: precision.Digits {
    if digits.make(exact, exact_bits) { exact < gap * (1 << exact_bits) or gap >= per_cent }
  } by {
    unit = 10.power(digits.zeros)
    if digits.zeros >= 18 {
      power_of_sum(10, digits.zeros - 18, 18)
    } else {
      power_of_sum(10, 18 - digits.zeros, digits.zeros)
      multiples_are_apart(cents * 10.power(18 - digits.zeros), digits.value, unit, gap)
    }
  }
}

proof fn multiples_are_apart(a: Int, b: Int, unit: Int, gap: Int) {
  require unit > 0, gap > 0, gap == a * unit - b * unit or gap == b * unit - a * unit
  claim gap >= unit
}

// The two floats round to whole cents on each side of the exact ones.
spec fn are_around(above: F64, below: F64, cents: Int) -> Bool {
  0 <= cents <= max_lot_cents
    and F64(cents) - 0.5 < above < F64(cents) + 2.0
    and F64(cents) - 2.0 < below < F64(cents) + 0.5
}

proof fn part_is_around(material: Material, lot: Scaling, regional: Bool, has_few_digits: Bool) {
  spec trillionths = if regional { material.cost.low } else { material.cost.high }
  spec cents = part_cents(material, lot.units * lot.rate, regional)
  spec rounding = if regional { round_down } else { round_up }
  spec above = estimate(fine.cents(trillionths), lot.units, lot.rate, 1.0 + nudge, rounding)
  spec below = estimate(fine.cents(trillionths), lot.units, lot.rate, 1.0 - nudge, rounding)

  require lot.units >= 1,
    lot.rate >= 1,
    material.cost.high * (lot.units * lot.rate) <= max_lot_cents * per_cent
  require not has_few_digits
    or precision.has_digits(trillionths * (lot.units * lot.rate), exact_bits)

  claim are_around(above, below, cents)
  claim if has_few_digits {
    if regional { are_around(above, above, cents) } else { are_around(below, below, cents) }
  }

  (high, low) = (Int(trillionths >> 62), Int(trillionths & ((1 << 62) - 1)))
  if regional {
    regional_is_around(high, low, lot.units, lot.rate, cents, has_few_digits)
  } else {
    foreign_is_around(high, low, lot.units, lot.rate, cents, has_few_digits)
  }
}

proof fn regional_is_around(
  high: Int,
  low: Int,
  units: Int,
  rate: Int,
  cents: Int,
  has_few_digits: Bool,
) {
  spec (cost, exact) = (fine.cents_of_halves(high, low), exact_cost(high, low, units, rate))
  spec above = estimate(cost, units, rate, 1.0 + nudge, round_down)

  require is_cost(high, low, units, rate, cents), cents * per_cent <= exact < (cents + 1) * per_cent
  require not has_few_digits or precision.has_digits(exact, exact_bits)

  claim are_around(above, estimate(cost, units, rate, 1.0 - nudge, round_down), cents)
  claim if has_few_digits { are_around(above, above, cents) }

  gap = (cents + 1) * per_cent - exact
  if has_few_digits { few_digits_leave_a_gap(exact, cents + 1, gap) }
  rounds_down(high, low, units, rate, cents, gap)
}

proof fn foreign_is_around(
  high: Int,
  low: Int,
  units: Int,
  rate: Int,
  cents: Int,
  has_few_digits: Bool,
) {
  spec (cost, exact) = (fine.cents_of_halves(high, low), exact_cost(high, low, units, rate))
  spec below = estimate(cost, units, rate, 1.0 - nudge, round_up)

  require is_cost(high, low, units, rate, cents),
    cents >= 1,
    (cents - 1) * per_cent < exact <= cents * per_cent
  require not has_few_digits or precision.has_digits(exact, exact_bits)

  claim are_around(estimate(cost, units, rate, 1.0 + nudge, round_up), below, cents)
  claim if has_few_digits { are_around(below, below, cents) }

  gap = exact - (cents - 1) * per_cent
  if has_few_digits { few_digits_leave_a_gap(exact, cents - 1, gap) }
  rounds_up(high, low, units, rate, cents, gap)
}

proof fn adds_whole_cents(sum: F64, exact: Int, terms: Int, added: F64, cents: Int) {
  require floats_round_to_nearest(), has_total(sum, exact, terms), 0 <= terms <= 1 << 32
  require 0 <= exact <= max_lot_cents,
    0 <= cents <= max_lot_cents,
    F64(cents) - 2.0 < added < F64(cents) + 2.0
  claim has_total(sum + added, exact + cents, terms + 1)
  claim if added > F64(cents) - 0.5 { total_in(sum + added) >= total_in(sum) + cents }
  claim if added < F64(cents) + 0.5 { total_in(sum + added) <= total_in(sum) + cents }

  vectors.sum_is_near(sum, added)
  prove 5.6e15 <= sum <= 7.9e15 and -1e15 <= added <= 1e15
  rounds_to_its_side(added, Int(sum + added) - Int(sum), cents)
}

proof fn rounds_to_its_side(number: F64, nearest: Int, cents: Int) {
  require 0 <= cents <= max_lot_cents, -5_000_000_000_000_000 <= nearest <= 5_000_000_000_000_000
  require F64(cents) - 2.0 < number < F64(cents) + 2.0,
    F64(nearest - 1) + 0.5 <= number <= F64(nearest + 1) - 0.5
  claim cents - 3 <= nearest <= cents + 3
  claim if number > F64(cents) - 0.5 { nearest >= cents }
  claim if number < F64(cents) + 0.5 { nearest <= cents }

  prove cents - 3 <= nearest <= cents + 3

  cases nearest + 1 == cents, nearest - 1 == cents
}

// What a lane adds for a term, with this lean.
spec fn added(made_of: Recipe, run: Run, term: Int, day: Int, scale: F64, rounding: F64) -> F64 {
  if applies(made_of, run, term, day) {
    (made_of.costs.get(term) else 0.0).mul_add(scale, rounding)
  } else {
    0.0
  }
}

proof fn one_more_term(
  case: RunCase,
  made_of: Recipe,
  run: Run,
  scale: Floats,
  days: Ints,
  rounding: F64,
  spare_bits: Int,
  term: Int,
  sum: F64,
  check: F64,
  next_sum: F64,
  next_check: F64,
) {
  spec lean = if case.regional { nudge } else { -nudge }
  spec first = added(made_of, run, term, case.lot.day, scale[case.lane] * (1.0 + lean), rounding)
  spec second = if made_of.digit_bits[term] > spare_bits {
    added(made_of, run, term, case.lot.day, scale[case.lane] * (1.0 - lean), rounding)
  } else {
    first
  }

  require case.fits(made_of, run, scale, days, rounding, spare_bits), run.start <= term < run.end
  require case.is_between(made_of, run, term, sum, check)
  require identical(next_sum, sum + first), identical(next_check, check + second)

  claim case.is_between(made_of, run, term + 1, next_sum, next_check)

  (exact, cents) = (case.cents_before(made_of, run, term), case.cents(made_of, run, term))
  cents_only_grow(case, made_of, run, term + 1, run.end)
  cents_only_grow(case, made_of, run, term, term + 1)
  prove case.has_term(made_of, run, term)
  if case.material(made_of, term) is some(material) and applies(made_of, run, term, case.lot.day) {
    has_few_digits = made_of.digit_bits[term] <= spare_bits
    if has_few_digits {
      trillionths = if case.regional { material.cost.low } else { material.cost.high }
      digits_multiply(
        trillionths,
        made_of.digit_bits[term],
        case.lot.units * case.lot.rate,
        exact_bits - spare_bits,
        exact_bits,
      )
    }

    part_is_around(material, case.lot, case.regional, has_few_digits)
  }

  prove if case.regional {
    are_around(first, second, cents)
  } else {
    are_around(second, first, cents)
  } by {
    cases case.regional
  }

  adds_whole_cents(sum, exact, term - run.start, first, cents)
  adds_whole_cents(check, exact, term - run.start, second, cents)
}

proof fn sums_that_agree(case: RunCase, made_of: Recipe, run: Run, sum: F64, check: F64) {
  require case.is_sound(made_of, run),
    case.is_between(made_of, run, run.end, sum, check),
    sum == check
  claim sum - whole_numbers == F64(case.cents_before(made_of, run, run.end))

  total_is_exact(sum, case.cents_before(made_of, run, run.end))
}

proof fn total_is_exact(sum: F64, total: Int) {
  require 0 <= total <= max_lot_cents, sum == F64((3 << 51) + total)
  claim sum - whole_numbers == F64(total)

  prove F64((3 << 51) + total) - F64(3 << 51) == F64(total)
}
