// A small shop for the tests, and a short way to write a session.
import ./events { Cleared, Event, Reading, Scan }
import ./timeline { Catalog }
import ./tolerances { Product }

pub const catalog: Catalog = Map.of_pairs([
  ("milk", Product { min_grams: 1020, max_grams: 1060 }),
  ("bread", Product { min_grams: 680, max_grams: 720 }),
  ("beans", Product { min_grams: 480, max_grams: 500 }),
  ("soup", Product { min_grams: 490, max_grams: 530 }),
  ("card", Product { min_grams: 4, max_grams: 12, exempt: true }),
])

// Reads a session such as "milk ~900 1040 pay". A number is a settled reading, a number after ~ is
// an unsettled one, a number after = is an attendant's visit, `bags` is `my_bags`, `void:milk` and
// `skip:milk` are a void and a skip, and any other word but `pay` is a scan.
pub fn session(words: Str) -> List<Event> { words.words().map(word => event(word)) }

fn event(word: Str) -> Event {
  if word == "pay" { return :pay }
  if word == "bags" { return :my_bags }
  if word.to_int() is some(grams) { return :reading(Reading { grams, settled: true }) }
  if word.strip_prefix("~")?.to_int() is some(grams) {
    return :reading(Reading { grams, settled: false })
  }

  if word.strip_prefix("=")?.to_int() is some(grams) { return :cleared(Cleared { grams }) }
  if word.strip_prefix("void:") is some(product) { return :void(Scan { product }) }
  if word.strip_prefix("skip:") is some(product) { return :skip(Scan { product }) }
  :scan(Scan { product: word })
}
