// What one animal of any class can weigh. Only the readers apply this. It isn't one of a Ticket's
// or a Slide's own rules, or code that builds one outside the range would panic.
import error
import ./units { Weight }

const lightest: Weight = 20
const heaviest: Weight = 1500

// The same range, for messages. A Sentence can't put the comma in a number by itself.
pub const in_words: error.Sentence = "from 20 to 1,500 kg"

// Whether `head` animals could weigh `kg` together. The average is exact, and isn't worked out, so
// that no animals and no weight pass too.
pub fn could_weigh(head: Int, kg: Weight) -> Bool {
  i128(head) * lightest.units <= kg.units <= i128(head) * heaviest.units
}
