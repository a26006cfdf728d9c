// What a sensor sends, and whether it's believed.
import ./tables { Fallback }
import ./units { Wbgt, max_wbgt }

// A sensor's word, before the site file's limits have judged it.
pub type Measurement = degrees(Wbgt) | too_large | fault

pub fn Measurement.judged(self, fallback: Fallback) -> Reading {
  match self {
    :degrees(wbgt) => Reading.of(wbgt, fallback)

    // One that's too large to hold is above any limit. With none, it's above any other reading.
    :too_large => :too_hot(fallback.hottest_credible_wbgt else max_wbgt)
    :fault => :fault
  }
}

// How a sensor's word is taken. A reading that's too hot to believe is a fault, but it counts as
// the limit that it was above. With just the fallback, a hotter reading would let a crew work
// longer.
pub type Reading = good(Wbgt) | too_hot(limit: Wbgt) | fault

pub fn Reading.of(wbgt: Wbgt, fallback: Fallback) -> Reading {
  // It's believed, as it is, just when it's within the limits.
  spec is_too_hot = fallback.hottest_credible_wbgt is some(hottest) and wbgt > hottest
  claim result.is_fault() == (is_too_hot or wbgt < fallback.coolest_credible_wbgt)
  claim if not result.is_fault() { result.wbgt() == wbgt }
  claim if is_too_hot { result.wbgt() == fallback.hottest_credible_wbgt }

  if fallback.hottest_credible_wbgt is some(limit) and wbgt > limit { return :too_hot(limit) }
  if wbgt >= fallback.coolest_credible_wbgt { :good(wbgt) } else { :fault }
}

pub fn Reading.is_fault(self) -> Bool { self is not :good(_) }

pub fn Reading.wbgt(self) -> Wbgt? {
  match self {
    :good(wbgt) | :too_hot(wbgt) => wbgt
    :fault => none
  }
}
