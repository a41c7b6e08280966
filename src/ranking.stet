// Puts the lots in the report's order. They're only dealt into pieces here, each of which has a
// stretch of that order, and a piece is sorted by the core that writes it.
import ./grouping { Grouping }
import ./money { hundred_percent, max_lot_cents }
import ./results { Assessments, Results }
import ./vectors { Ints, lanes }

// A qualifying lot's rank is its step, or this less 1 if it has none.
const first_failing_rank = hundred_percent + 1
const last_rank = first_failing_rank + 100 * max_lot_cents

// Qualifying lots come first, by their steps, and then failing ones with the most duty first. Lots
// of the same rank stay in the order of the file.
pub inline fn ranks(batch: Assessments) -> Ints {
  var found = [0; lanes]
  for k in 0..lanes {
    step = if batch.tips.steps[k] == 0 { hundred_percent } else { batch.tips.steps[k] }
    found[k] = if batch.margins[k] < 0 { last_rank - batch.duties[k] } else { step }
  }

  found
}

// A key is a rank, and then which of this many slices of the file the lot is in. So a piece stays
// small even if most lots tie.
const slices = 512

// Ranks are looked up by class, which is much quicker than searching all the cuts. Each qualifying
// rank is a class, and duties are classed by their exponent and first 6 bits.
inline fn class_of(rank: Int) -> Int {
  size = Int((F64(last_rank + 1 -% rank).bits() -% 1.0.bits()) >> 46)
  if rank < first_failing_rank { rank } else { classes - 1 - size }
}

const classes = first_failing_rank + 54 * 64

pub type Cuts {
  keys: List<Int>,      // The first key of each piece but the first.
  by_class: List<u32>,  // How many of those keys are in earlier classes.
  slice_bits: Int,
}

const samples_per_piece = 8

pub fn Cuts.new(blocks: [Results], piece_lots: Size) -> Cuts {
  slice_bits = u64(blocks.sum(block => block.size()) / slices).bit_width()
  stride = piece_lots.ceil_div(samples_per_piece)
  var samples = List<Int>(), first_lot = 0
  for block in blocks {
    for numbers in List.filled_by(block.size() / stride, n => u32(n * stride)).chunks(lanes) {
      sampled = ranks(block.batch(vectors.leading(numbers)))
      for k, number in numbers {
        samples.push(sampled[k] * slices + ((first_lot + number) >> slice_bits))
      }
    }

    first_lot += block.size()
  }

  samples.sort()
  var keys: List<Int> = [first_failing_rank * slices]
  for at in samples_per_piece..samples.size by samples_per_piece { keys.push(samples[at]) }
  keys.sort()

  var by_class = List<u32>()
  for earlier, key in keys { by_class.grow_to(class_of(key / slices) + 1, u32(earlier)) }
  by_class.grow_to(classes + 1, u32(keys.size))
  Cuts { keys, by_class, slice_bits }
}

pub fn Cuts.piece_count(self) -> Size { @keys.size + 1 }

pub fn Cuts.first_failing_piece(self) -> Int {
  @keys.partition_point(key => key <= first_failing_rank * slices)
}

// Groups a block's lots by their pieces. `visit` sees each batch on the way, with its lots'
// numbers.
pub inline fn Cuts.deal(
  self,
  block: Results,
  first_lot: Size,
  visit: fn(Ints, Assessments),
) -> Grouping {
  var pieces = List.filled(block.size().round_up(lanes), u32(0))
  for first in 0..block.size() by lanes {
    numbers = vectors.counting(first, block.size())
    batch = block.batch(numbers)
    visit(numbers, batch)

    ranked = ranks(batch)
    var classed = [0; lanes]
    for k in 0..lanes { classed[k] = class_of(ranked[k]) }
    edit dealt = pieces[first..first + lanes]
    for k in 0..lanes {
      (low, high) = (@by_class[classed[k]], @by_class[classed[k] + 1])
      dealt[k] = low
      if high > low {
        key = ranked[k] * slices + ((first_lot + numbers[k]) >> @slice_bits)
        dealt[k] += u32(@keys[low..high].partition_point(cut => cut <= key))
      }
    }
  }

  Grouping.of(pieces[..block.size()], @piece_count())
}
