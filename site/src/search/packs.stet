// Finds cheap mixes of packs that add up to at least some amount.

// Past this many steps, the mixes found so far have to do.
const max_steps = 2000

pub data Pack { size: Int, cents: Int, stock: Int }

// `counts` has a number for each kind of pack.
pub data Mix { counts: List<Int>, cents: Int }

// Returns up to `keep` mixes, cheapest first, none of which has a pack to spare. There's at least
// one if the stock is enough.
pub fn cheapest_mixes(packs: [Pack], needed: Int, keep: Int) -> List<Mix> {
  var by_value = List.filled_by(packs.size, at => at)
  by_value.sort_with((a, b) => is_better_value(packs[a], packs[b]))

  var supply = List.filled(packs.size + 1, 0)
  for rank, at in reverse by_value {
    supply[rank] = min(needed, supply[rank + 1] + packs[at].size * packs[at].stock)
  }

  var mixer = Mixer { packs, by_value, supply, keep, counts: List.filled(packs.size, 0) }
  mixer.fill(0, needed, 0)
  mixer.found
}

pub fn cheapest_mix(packs: [Pack], needed: Int) -> Mix? { cheapest_mixes(packs, needed, 1).first() }

// Of two packs with the same unit price, the larger comes first.
fn is_better_value(a: Pack, b: Pack) -> Bool {
  (a.cents * b.size, b.size) < (b.cents * a.size, a.size)
}

// A pack's rank is its place in `by_value`. `supply[rank]` is what it and the later ones can add.
type Mixer {
  packs: List<Pack>,
  by_value: List<Int>,
  supply: List<Int>,
  keep: Int,
  counts: List<Int>,
  found: List<Mix> = [],
  steps: Int = 0,
}

// Tries each count of the pack at this rank, from the most that's useful down to none.
fn Mixer.fill(edit self, rank: Int, left: Int, cents: Int) {
  @steps += 1
  if left <= 0 { return @record(-left, cents) }
  if not @is_promising(rank, left, cents) { return }

  at = @by_value[rank]
  pack = @packs[at]
  for count in reverse 0..=min(pack.stock, left.ceil_div(pack.size)) {
    (rest, spent) = (left - count * pack.size, cents + count * pack.cents)

    // Later packs are worse value, so once a count is hopeless, every lower one is too.
    if rest > 0 and not @is_promising(rank + 1, rest, spent) { break }
    @counts[at] = count
    @fill(rank + 1, rest, spent)
  }

  @counts[at] = 0
}

fn Mixer.is_promising(self, rank: Int, left: Int, cents: Int) -> Bool {
  if @supply[rank] < left { return false }
  worst = @found.last() else return true
  if @steps > max_steps { return false }

  pack = @packs[@by_value[rank]]
  @found.size < @keep or cents + (left * pack.cents).ceil_div(pack.size) < worst.cents
}

// Keeps the current mix, less any packs that its last one has made unnecessary.
fn Mixer.record(edit self, surplus: Int, cents: Int) {
  var mix = Mix { counts: @counts, cents }, spare = surplus
  for at in reverse @by_value {
    dropped = min(mix.counts[at], spare / @packs[at].size)
    mix.counts[at] -= dropped
    mix.cents -= dropped * @packs[at].cents
    spare -= dropped * @packs[at].size
  }

  if @found.has(mix) { return }
  @found.insert(@found.partition_point(other => other.cents <= mix.cents), mix)
  @found.truncate(@keep)
}
