// What the tests of cards and of jobs both ask of their bands.
import ./wording

// Returns each band's serials, as in "Serials up to 4 | Serials from 5".
pub fn headings<T>(bands: [Band<T>]) -> Text {
  bands.map(band => wording.serials_of(band.ranges)).join(" | ")
}

// Returns the contents of the bands that hold `serial`.
pub fn contents_at<T: Copy>(bands: [Band<T>], serial: Int) -> List<T> {
  bands.filter(band => band.ranges.any(range => range.has(serial))).map(band => band.content)
}

// Checks that the bands and their ranges are in order, and are merged as far as they can be.
pub fn check_merged<T: Key + Copy>(bands: [Band<T>]) {
  expect Set.of(bands.map(band => band.content)).size == bands.size
  expect bands.map(band => band.ranges[0].first).is_sorted()
  for band in bands {
    for at in 1..band.ranges.size { expect band.ranges[at - 1].last + 1 < band.ranges[at].first }
  }
}
