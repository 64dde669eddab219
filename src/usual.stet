// The roll's say in each frame's margins, since a black sky looks like clear film.
import ./crop { Dimensions, Margin, Margins, Source }
import ./edges { Edges, Pair }
import ./preview { cell_side }

// How far a frame's total may be over the usual one, and still be believed.
const max_extra_cells = 2

data Vote { scan: Dimensions, pair: Pair }

// The pairs of all the roll's pictures, smallest first.
pub type Usual { across: List<Vote>, down: List<Vote> }

// Different votes have different keys, so their order doesn't depend on the frames'.
fn sort_key(vote: Vote) -> (Int, Int, Int, Int) {
  (vote.pair.total(), vote.pair.first, vote.scan.width, vote.scan.height)
}

fn in_order(votes: [Vote]) -> List<Vote> { votes.sorted_by(sort_key) }

// A blank frame's edges are none.
pub fn Usual.of(frames: [Edges?]) -> Usual {
  pictures = frames.filter_map(frame => frame)
  Usual {
    across: in_order(pictures.map(own => Vote { scan: own.scan, pair: own.across })),
    down: in_order(pictures.map(own => Vote { scan: own.scan, pair: own.down })),
  }
}

fn usual_pair(votes: [Vote], scan: Dimensions) -> Pair? {
  alike = votes.filter(vote => vote.scan == scan)
  alike.get(alike.size / 4)?.pair
}

// Shifts the usual pair just enough that neither margin exceeds the frame's own.
fn shifted(usual: Pair, own: Pair) -> Pair {
  require usual.total() <= own.total()

  first = usual.first.clamp(usual.total() - own.last, own.first)
  Pair { first, last: usual.total() - first }
}

fn chosen_pair(own_pair: Pair?, votes: [Vote], scan: Dimensions) -> (Pair, Source) {
  tolerance = max_extra_cells * cell_side(scan.width, scan.height)
  match (own_pair, usual_pair(votes, scan)) {
    (some(own), some(usual)) if own.total() > usual.total() + tolerance =>
      (shifted(usual, own), :guessed)
    (some(own), _) => (own, :own)
    (none, some(usual)) => (usual, :guessed)
    (none, none) => (Pair { first: 0, last: 0 }, :own)
  }
}

// A frame's margins, before any lock.
pub fn Usual.margins(self, scan: Dimensions, own: Edges?) -> Margins {
  (across, across_source) = chosen_pair(own?.across, @across, scan)
  (down, down_source) = chosen_pair(own?.down, @down, scan)
  [
    Margin { pixels: across.first, source: across_source },
    Margin { pixels: down.first, source: down_source },
    Margin { pixels: across.last, source: across_source },
    Margin { pixels: down.last, source: down_source },
  ]
}
