// Values for the scripts to store.
import random { Rng }

// Unlike a run of zeros, these leave an index nothing to share among its keys.
pub fn random_digits(edit rng: Rng, size: Size) -> Text {
  List.filled_by(size.ceil_div(8), _ => rng.below(1 << 32).hex(8)).join("")[..size]
}
