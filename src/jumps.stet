// Finds the moves in price that are still large after the splits have been allowed for.
import ./fractions { Fraction }
import ./placement { Assigned }
import ./register { Register }
import ./series

// Two consecutive prices of one instrument. `ratio` is the later adjusted close over the earlier.
pub data Jump { before: Assigned, after: Assigned, ratio: Fraction }

// Measures from the lower price, so that a fall counts just as the rise that would undo it does.
fn is_jump(ratio: Fraction, percent: u32) -> Bool {
  spec later = ratio.numerator.value()
  spec earlier = ratio.denominator.value()
  claim result
    == (100 * (max(earlier, later) - min(earlier, later)) > percent * min(earlier, later))

  limit = 100 + u64(percent)
  ratio.compare(Fraction.of(limit, 100)) > 0 or ratio.compare(Fraction.of(100, limit)) < 0
}

pub fn find(register: Register, assigned: [Assigned], percent: u32) -> List<Jump> {
  proved require placement.is_in_order(assigned)

  var jumps = List<Jump>()
  series.for_each(register, assigned, history => {
    var previous = history.adjusted_close(history.prices[0])
    for at in 1..history.prices.size {
      adjusted = history.adjusted_close(history.prices[at])
      ratio = adjusted.over(previous)
      if is_jump(ratio, percent) {
        jumps.push(Jump { before: history.prices[at - 1], after: history.prices[at], ratio })
      }

      previous = adjusted
    }
  })

  jumps
}
