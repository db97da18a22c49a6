// A small shop for the tests, and a short way to write a session.
import ./events { Cleared, Event, Reading, Scan }
import ./timeline { Catalog }
import ./tolerances { Product }

// The few products that made-up baskets are drawn from, and that the server's scenes store.
pub const staples: Catalog = Map.of_pairs([
  ("milk", Product { min_grams: 1020, max_grams: 1060 }),
  ("bread", Product { min_grams: 680, max_grams: 720 }),
  ("beans", Product { min_grams: 480, max_grams: 500 }),
  ("soup", Product { min_grams: 490, max_grams: 530 }),
  ("card", Product { min_grams: 4, max_grams: 12, exempt: true }),
])

// Every product that a test scans, except caviar, which is always unknown.
pub const catalog: Catalog = Map.of_pairs(
  staples.map((code, product) => (code, product)) + [
    ("chocolate", Product { min_grams: 95, max_grams: 105 }),
    ("roast", Product { min_grams: 500, max_grams: 1_500 }),
    ("rice", Product { min_grams: 5_000, max_grams: 5_060 }),
    ("water", Product { min_grams: 9_900, max_grams: 10_100 }),
    ("stamp", Product { min_grams: 1, max_grams: 3 }),
    ("exempt_stamp", Product { min_grams: 1, max_grams: 3, exempt: true }),
  ]
)

// Reads a session such as "milk ~900 1040 pay". A number is a settled reading, a number after ~ is
// an unsettled one, and a number after = is an attendant's visit. `void:milk` and `skip:milk` are a
// void and a skip, and any other word but `pay` and `my_bags` is a scan.
pub fn session(words: Str) -> List<Event> { words.words().map(word => event(word)) }

fn event(word: Str) -> Event {
  if word == "pay" { return :pay }
  if word == "my_bags" { return :my_bags }
  if word.to_int() is some(grams) { return :reading(Reading { grams, settled: true }) }
  if word.strip_prefix("~")?.to_int() is some(grams) {
    return :reading(Reading { grams, settled: false })
  }

  if word.strip_prefix("=")?.to_int() is some(grams) { return :cleared(Cleared { grams }) }
  if word.strip_prefix("void:") is some(product) { return :void(Scan { product }) }
  if word.strip_prefix("skip:") is some(product) { return :skip(Scan { product }) }
  :scan(Scan { product: word })
}
