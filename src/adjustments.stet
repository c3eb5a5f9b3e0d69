// The fractions that restate an instrument's old prices in terms of its latest shares.
import ./days { Day }
import ./fractions { Fraction }

// From `day` on, there are `ratio` new shares for each old one.
pub data Split { day: Day, ratio: Fraction }

pub spec fn new_shares(splits: [Split]) -> Int {
  claim result > 0

  if splits.size == 0 { 1 } else { splits[0].ratio.numerator.value() * new_shares(splits[1..]) }
}

pub spec fn old_shares(splits: [Split]) -> Int {
  claim result > 0

  if splits.size == 0 {
    1
  } else {
    splits[0].ratio.denominator.value() * old_shares(splits[1..])
  }
}

// A holding is worth the same before the splits and after them.
pub spec fn undoes(factor: Fraction, splits: [Split]) -> Bool {
  factor.equals(old_shares(splits), new_shares(splits))
}

pub spec fn later_than(splits: [Split], day: Int) -> [Split] {
  splits.filter(split => split.day > day)
}

pub type Adjustments { pub readonly splits: List<Split>, factors: List<Fraction> }
  claim every j in 0..@splits.size {
    every i in 0..j { @splits[i].day <= @splits[j].day }
  }
  claim @factors.size == @splits.size + 1
  claim every at, factor in @factors { undoes(factor, @splits[at..]) }

pub fn Adjustments.of(splits: [Split]) -> Adjustments {
  require every at in 1..splits.size { splits[at - 1].day <= splits[at].day }
  claim result.splits == splits

  var factors = List.filled(splits.size + 1, Fraction.of(1))
  for at in reverse 0..splits.size {
    invariant every done in at..factors.size { undoes(factors[done], splits[done..]) }

    factors[at] = also_undoing(splits[at..], factors[at + 1])
  }

  Adjustments { splits, factors }
}

// Extends the factor for the later splits to cover the first one too.
fn also_undoing(splits: [Split], later: Fraction) -> Fraction {
  proved require splits.size > 0 and undoes(later, splits[1..])
  claim undoes(result, splits)

  unreduced = later.over(splits[0].ratio)
  prove undoes(unreduced, splits)
  unreduced.reduced()
}

// Returns what a price of that day has to be multiplied by, in lowest terms.
pub fn Adjustments.factor_on(self, day: Day) -> read Fraction {
  claim undoes(result, later_than(@splits, day))

  first_later = @splits.partition_point(split => split.day <= day)
  prove later_than(@splits, day) == @splits[first_later..]
  @factors[first_later]
}
