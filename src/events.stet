// What a lane reports, in the order that it happened.
import json { Json }
import ./tolerances { heaviest }

// The whole weight on the scale, which is 0 when a session starts. An empty scale can drift below.
pub type ScaleGrams = Int where -heaviest <= it <= heaviest

// Whatever the scanner read, such as a QR code's URL, even if no product could have that code.
pub type ScannedCode = Text where not it.is_empty(), "can't be empty"

pub data Scan { product: ScannedCode }
pub data Reading { grams: ScaleGrams, settled: Bool }

// An attendant has vouched for everything so far, and left this weight on the scale.
pub data Cleared { grams: ScaleGrams }

// At `pay`, the shopper has asked to pay, so everything should be in the bagging area.
pub type Event =
  | scan(Scan)
  | reading(Reading)
  | pay
  | cleared(Cleared)
  | my_bags     // The shopper is about to put down bags of their own.
  | skip(Scan)  // They won't bag a product that they scanned.
  | void(Scan)  // They cancel a scan.

pub Event is Json { tag = :member("type") }

// The whole weight on the scale, if this is a settled reading or an attendant's visit.
pub fn Event.settled_grams(self) -> ScaleGrams? {
  match self {
    :reading(reading) if reading.settled => reading.grams
    :cleared(cleared) => cleared.grams
    :scan(_) | :reading(_) | :pay | :my_bags | :skip(_) | :void(_) => none
  }
}

// Whether the latest reading is unsettled, with no visit by an attendant since.
pub spec fn is_moving(events: [Event]) -> Bool {
  last = events.last() else return false
  match last {
    :reading(reading) => not reading.settled
    :cleared(_) => false
    :scan(_) | :pay | :my_bags | :skip(_) | :void(_) => is_moving(events[..events.size - 1])
  }
}
