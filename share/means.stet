// A mean payment, to one decimal.
import ./terms { Share }

// Halves are rounded up.
pub fn mean_in_tenths(amounts: [Share]) -> Int {
  require not amounts.is_empty()

  // The true mean is less than half a tenth above this one, and no more than half a tenth below.
  claim (2 * result - 1) * amounts.size <= 20 * amounts.sum() < (2 * result + 1) * amounts.size

  (20 * amounts.sum() + amounts.size) / (2 * amounts.size)
}

pub fn tenths_text(tenths: Int) -> Text { "{tenths / 10}.{tenths % 10}" }

expect mean_in_tenths([50, 51, 51, 53]) == 513 and mean_in_tenths([0, 0, 1]) == 3
expect [0, 5, 513, 1000].map(tenths_text) == ["0.0", "0.5", "51.3", "100.0"]
