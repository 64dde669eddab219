// Finds percentiles without sorting.

spec fn number_below(samples: [u16], limit: Int) -> Int { samples.count(sample => sample < limit) }

simd fn count_below(samples: [u16], limits: [u16; 3]) -> [Int; 3] {
  claim every at in 0..3 { result[at] == number_below(samples, limits[at]) }

  var counts = [0; 3], done: Size = 0
  while done < samples.size {
    invariant every at in 0..3 { counts[at] == number_below(samples[..done], limits[at]) }

    part = samples[done..].first_items(u16.max_value())
    var first: u16 = 0, second: u16 = 0, third: u16 = 0
    for at, sample in part {
      invariant first == number_below(part[..at], limits[0])
      invariant second == number_below(part[..at], limits[1])
      invariant third == number_below(part[..at], limits[2])

      first = first +% u16(sample < limits[0])
      second = second +% u16(sample < limits[1])
      third = third +% u16(sample < limits[2])
    }

    counts = [counts[0] + first, counts[1] + second, counts[2] + third]
    done += part.size
  }

  counts
}

// Returns the samples that would be at these places if they were sorted. Each is the largest number
// with no more samples below it than its place, which is found a bit at a time.
pub simd fn at_places(samples: [u16], places: [Size; 3]) -> [u16; 3] {
  require places[0] < samples.size, places[1] < samples.size, places[2] < samples.size

  claim every at in 0..3 { result[at] == samples.sorted()[places[at]] }

  var found = [u16(0); 3]
  for bit in reverse 0..16 {
    invariant every at in 0..3 {
      found[at] % (1 << bit) == 0
        and found[at] <= samples.sorted()[places[at]] < found[at] + (1 << bit)
    }

    var guesses = copy found
    for edit guess in guesses { guess |= u16(1) << bit }
    prove every at in 0..3 { guesses[at] == found[at] + (1 << bit) }
    prove every at in 0..3 {
      (number_below(samples, guesses[at]) <= places[at])
        == (guesses[at] <= samples.sorted()[places[at]])
    } by {
      counts_tell_rank(samples, places[at], guesses[at])
    }

    for at, count in count_below(samples, guesses) {
      found[at] = if count <= places[at] { guesses[at] } else { found[at] }
    }
  }

  found
}

proof fn counts_tell_rank(samples: [u16], place: Int, limit: Int) {
  require 0 <= place < samples.size

  claim (number_below(samples, limit) <= place) == (limit <= samples.sorted()[place])

  spec sorted = samples.sorted()
  if limit <= sorted[place] {
    prove number_below(sorted[place..], limit) == 0
  } else {
    prove number_below(sorted[..place + 1], limit) == place + 1
  }
}
