// Finds percentiles without sorting.

simd fn count_below(samples: [u16], limits: [u16; 3]) -> [Int; 3] {
  var counts = [0; 3]
  for part in samples.chunks(u16.max_value()) {
    var first: u16 = 0, second: u16 = 0, third: u16 = 0
    for sample in part {
      first = first +% u16(sample < limits[0])
      second = second +% u16(sample < limits[1])
      third = third +% u16(sample < limits[2])
    }

    counts = [counts[0] + first, counts[1] + second, counts[2] + third]
  }

  counts
}

// Returns the samples that would be at these places if they were sorted. Each is the largest number
// with no more samples below it than its place, which is found a bit at a time.
pub simd fn at_places(samples: [u16], places: [Size; 3]) -> [u16; 3] {
  require places[0] < samples.size, places[1] < samples.size, places[2] < samples.size

  var found = [u16(0); 3]
  for bit in reverse 0..16 {
    var guesses = copy found
    for edit guess in guesses { guess |= u16(1) << bit }
    for at, count in count_below(samples, guesses) {
      found[at] = if count <= places[at] { guesses[at] } else { found[at] }
    }
  }

  found
}
