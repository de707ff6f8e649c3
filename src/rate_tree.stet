// A list of rates that keeps its total, and finds the rate that a lottery ticket falls in. Changing
// a rate and finding one both take logarithmic time.

const block_size = 8

// A rate, or a sum of them. It has room for any number of the largest rates that fit in memory.
pub type Weight = i128 where it >= 0

// The rates are split into blocks, and the blocks' totals are the rates of a smaller tree.
pub type RateTree {
  pub readonly rates: List<Weight>,
  pub readonly total: Weight,
  blocks: Box<RateTree>?,
}
  claim @total == @rates.sum()
  claim if @blocks is some(blocks) { are_block_totals(blocks.rates, @rates) }

pub fn RateTree.new(take rates: List<Weight>) -> RateTree {
  claim result.rates == old rates
  claim terminates

  if rates.size <= block_size { return RateTree { total: rates.sum(), rates, blocks: none } }

  totals = List.filled_by(rates.size.ceil_div(block_size), block => block_total(rates, block))

  // allow(deep-input): each level is an eighth the size of the last, so there are at most 19.
  RateTree { total: rates.sum(), rates, blocks: Box.of(RateTree.new(totals)) }
}

fn block_total(rates: [Weight], block: Int) -> Weight {
  rates[block * block_size..min((block + 1) * block_size, rates.size)].sum()
}

pub fn RateTree.set(edit self, index: Size, rate: Weight) {
  claim @rates == (old @rates).with_item_at(index, rate)

  change = i128(rate) - @rates[index]
  if change == 0 { return }

  @rates[index] = rate
  @total += change
  if edit @blocks is some(blocks) {
    block = index / block_size
    blocks.set(block, blocks.rates[block] + change)
  }
}

// The tickets from 0 up to the total are dealt out in order, as many to each index as its rate.
// Returns the index that holds this ticket, and how many of its own tickets come before this one.
pub fn RateTree.find(self, ticket: Weight) -> (Size, Weight) {
  require ticket < @total

  claim result.0 < @rates.size and result.1 < @rates[result.0]
  claim @rates[..result.0].sum() + result.1 == ticket

  var index: Size = 0, left = ticket
  if @blocks is some(blocks) {
    (block, left_in_block) = blocks.find(ticket)
    proof blocks_add_up(blocks.rates, @rates, block)
    (index, left) = (block * block_size, left_in_block)
  }

  while left >= @rates[index] {
    // `left` is the ticket's position among those that the earlier indexes don't hold.
    invariant index <= @rates.size and @rates[..index].sum() + left == ticket
    decreases @rates.size - index

    left -= @rates[index]
    index += 1
  }

  (index, left)
}

spec fn are_block_totals(totals: [Weight], rates: [Weight]) -> Bool {
  totals.size == rates.size.ceil_div(block_size) and every block, total in totals {
    total == rates[block * block_size..min((block + 1) * block_size, rates.size)].sum()
  }
}

proof fn blocks_add_up(totals: [Weight], rates: [Weight], block: Int) {
  require are_block_totals(totals, rates), 0 <= block < totals.size

  claim totals[..block].sum() == rates[..block * block_size].sum()

  if block > 0 { blocks_add_up(totals, rates, block - 1) }
}
