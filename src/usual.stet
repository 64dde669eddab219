// The roll's say in each frame's margins, since a black sky looks like clear film.
import ./crop { Margin, Side, Source, StoredMargins, length_toward }
import ./edges { Edges, Pair }
import ./preview { cell_side }
import ./tiff { Dimensions }

// How far a frame's total may be over the usual one, and still be believed.
const max_extra_cells = 2

data Vote { scan: Dimensions, pair: Pair }

fn across_vote(own: Edges) -> Vote { Vote { scan: own.scan, pair: own.across } }
fn down_vote(own: Edges) -> Vote { Vote { scan: own.scan, pair: own.down } }

// The pairs of all the roll's pictures, smallest first.
pub type Usual { across: List<Vote>, down: List<Vote> }
  claim every vote in @across { vote.pair.is_within_quarters(vote.scan.width) }
  claim every vote in @down { vote.pair.is_within_quarters(vote.scan.height) }

// Different votes have different keys, so their order doesn't depend on the frames'.
fn sort_key(vote: Vote) -> (Int, Int, Int, Int) {
  (vote.pair.total(), vote.pair.first, vote.scan.width, vote.scan.height)
}

fn in_order(votes: [Vote]) -> List<Vote> { votes.sorted_by(sort_key) }

// A blank frame's edges are none.
pub fn Usual.of(frames: [Edges?]) -> Usual {
  pictures = frames.filter_map(frame => frame)
  Usual { across: in_order(pictures.map(across_vote)), down: in_order(pictures.map(down_vote)) }
}

fn usual_pair(votes: [Vote], scan: Dimensions) -> Pair? {
  alike = votes.filter(vote => vote.scan == scan)
  alike.get(alike.size / 4)?.pair
}

// Shifts the usual pair just enough that neither margin exceeds the frame's own.
fn shifted(usual: Pair, own: Pair) -> Pair {
  require usual.total() <= own.total()

  first = usual.first.clamp(usual.total() - own.last, own.first)
  Pair { first, last: usual.total() - first }
}

fn chosen_pair(own_pair: Pair?, votes: [Vote], scan: Dimensions) -> (Pair, Source) {
  tolerance = max_extra_cells * cell_side(scan.width, scan.height)
  match (own_pair, usual_pair(votes, scan)) {
    (some(own), some(usual)) if own.total() > usual.total() + tolerance =>
      (shifted(usual, own), :guessed)
    (some(own), _) => (own, :own)
    (none, some(usual)) => (usual, :guessed)
    (none, none) => (Pair { first: 0, last: 0 }, :own)
  }
}

// A frame's margins, before any lock.
pub fn Usual.margins(self, scan: Dimensions, own: Edges?) -> StoredMargins {
  // The roll never takes more from a picture than its own edges do.
  claim if own is some(found) {
    every side: Side { result.on(side).pixels <= found.on(side) }
  }

  // No frame loses more than a quarter from any side.
  claim if own is none or own?.scan == scan {
    every side: Side { result.on(side).pixels <= length_toward(side, scan) / 4 }
  }

  (across, across_source) = chosen_pair(own?.across, @across, scan)
  (down, down_source) = chosen_pair(own?.down, @down, scan)
  StoredMargins {
    left: Margin { pixels: across.first, source: across_source },
    top: Margin { pixels: down.first, source: down_source },
    right: Margin { pixels: across.last, source: across_source },
    bottom: Margin { pixels: down.last, source: down_source },
  }
}

// Rule 1: taking a blank frame out of a roll leaves its usual pairs exactly as they were.
pub proof fn ignores_blank_frames(roll: [Edges?], at: Size, without: [Edges?]) {
  require at < roll.size and roll[at] is none and without == roll.without(at)

  claim Usual.of(without) == Usual.of(roll)
}

// Nor does reordering the frames change them.
pub proof fn ignores_order(roll: [Edges?], reordered: [Edges?]) {
  require is_permutation(roll, reordered)

  claim Usual.of(reordered) == Usual.of(roll)

  spec a = roll.filter_map(frame => frame)
  spec b = reordered.filter_map(frame => frame)
  pictures_are_reordered(roll, reordered)
  permutation_map(a, b, across_vote)
  permutation_map(a, b, down_vote)
  sorting_forgets_order(a.map(across_vote), b.map(across_vote))
  sorting_forgets_order(a.map(down_vote), b.map(down_vote))
}

proof fn pictures_are_reordered(a: [Edges?], b: [Edges?]) {
  require is_permutation(a, b)

  claim is_permutation(a.filter_map(frame => frame), b.filter_map(frame => frame))

  prove every own: Edges {
    a.filter_map(frame => frame).count_of(own) == b.filter_map(frame => frame).count_of(own)
  } by {
    // Dropping the blank frames changes neither list's count of a picture.
    counts_agree(a, own)
    counts_agree(b, own)
  }
}

proof fn counts_agree(frames: [Edges?], own: Edges) {
  claim frames.filter_map(frame => frame).count_of(own) == frames.count_of(own)

  if frames.size > 0 { counts_agree(frames[..frames.size - 1], own) }
}

proof fn sorting_forgets_order(a: [Vote], b: [Vote]) {
  require is_permutation(a, b)

  claim in_order(a) == in_order(b)
}
