// Some of one product's failing lots, and the duty that each remedy would rescue among them.
import ./answers { Answers }
import ./calendar { Days }
import ./gap_sets { GapSet, GapSets }
import ./gaps { Gaps }
import ./losses { Losses, Stakes }
import ./remedy_search { Evidence, Member, RemedySearch }
import ./rescue { Sources }
import ./spans { mixed }
import ./vectors { lanes }
import ./vocabulary { Vocabulary }

// Some rows of one block's losses.
pub data Rows { block: Size, first: Size, end: Size }

pub type Cohort {
  pub readonly product: Size,
  rows: List<Rows>,
  is_open: List<Bool>,  // A lot is closed once it's rescued, or known to be hopeless.
  pub readonly tally: Tally = Tally {},
}

pub fn Cohort.new(product: Size, take rows: List<Rows>) -> Cohort {
  Cohort { product, is_open: List.filled(rows.sum(each => each.end - each.first), true), rows }
}

// The lists that aren't of sets have an item for each of the product's gaps.
pub data Tally {
  open_duty: i128 = 0,
  singles: List<i128> = [],

  sets: GapSets = GapSets.new(0),
  set_duties: List<i128> = [],
  first_gaps: List<u32> = [],
  outlines: List<Outline> = [],
  // At least the duty per declaration of any set that starts with this gap.
  bounds: List<i128> = [],

  // The lots that the latest request rescued, and the days for which they rely on each gap.
  rescued_lots: Size = 0,
  rescued_duty: i128 = 0,
  relied_on: List<Days?> = [],
}

// Sets of the same sources have the same outline, in any product. Other sets almost never do.
pub data Outline { size: Size, hash: u64 }

fn Outline.of(set: GapSet, gaps: Gaps) -> Outline {
  var size = 0, hash = u64(0)
  set.each(gap => {
    size += 1
    hash = hash +% mixed(mixed(u64(gaps.sources[gap])))
  })

  Outline { size, hash }
}

// Counts the open lots afresh, given the sources that have been requested so far.
pub fn Cohort.count(edit self, search: RemedySearch) {
  // No duty is promised twice: it's that of lots that were open, and that are now closed for good.
  claim none_reopens(old @is_open, @is_open)
  claim if (old self).open_members(search.evidence.losses) returns members {
    @tally.is_covered_by(members, @is_open)
  }

  members = @open_members(search.evidence.losses)
  @add_up(search.evidence, members, search.answer(@product, members))
}

// Makes a new tally of the members' answers, and closes those that are settled.
fn Cohort.add_up(edit self, evidence: Evidence, members: [Member], found: Answers) {
  proved require are_open_once(members, @is_open, @is_open.size)
  claim none_reopens(old @is_open, @is_open) and @tally.is_covered_by(members, @is_open)

  gaps = evidence.gaps[@product]
  gap_count = gaps.count()
  var tally = Tally {
    singles: List.filled(gap_count, 0),
    sets: GapSets.new(gap_count),
    bounds: List.filled(gap_count, 0),
    relied_on: List.filled(gap_count, none),
  }

  var sets = Vocabulary.new()
  for at, member in members {
    // Only the members that have been counted so far have promised anything.
    invariant tally.is_covered_by(members[..at], @is_open)
    invariant none_reopens(old @is_open, @is_open)

    answer = found.gaps.at(at)
    match found.prospects[at] {
      :unsure => panic("the search by lot is always sure")
      :hopeless => @is_open[member.position] = false
      :rescued => {
        @is_open[member.position] = false
        tally.add_rescued(member.duty, member.day(evidence.plant), answer)
      }
      :any_one => {
        tally.open_duty += member.duty
        answer.each(gap => { tally.singles[gap] += member.duty })
      }
      :together => {
        tally.open_duty += member.duty
        set = sets.number(answer.bytes)
        if set == tally.set_duties.size {
          tally.sets.push(answer)
          tally.set_duties.push(0)
        }

        tally.set_duties[set] += member.duty
      }
    }
  }

  for number, duty in tally.set_duties {
    set = tally.sets.at(number)
    (first, outline) = (set.first(), Outline.of(set, gaps))
    tally.first_gaps.push(u32(first))
    tally.outlines.push(outline)
    tally.bounds[first] = max(tally.bounds[first], duty / outline.size + 1)
  }

  @tally = tally
}

// What these sources would rescue if they were requested next.
pub fn Cohort.duty_rescued(self, search: RemedySearch, sources: Sources) -> i128 {
  search.duty_rescued(@product, @open_members(search.evidence.losses), sources)
}

spec fn none_reopens(before: [Bool], after: [Bool]) -> Bool {
  after.size == before.size
    and every position in 0..before.size { before[position] or not after[position] }
}

spec fn is_closed(member: Member, is_open: [Bool]) -> Bool {
  0 <= member.position < is_open.size and not is_open[member.position]
}

spec fn Tally.is_covered_by(self, members: [Member], is_open: [Bool]) -> Bool {
  @rescued_lots <= members.count(member => is_closed(member, is_open))
    and @rescued_duty
      <= members.sum(member => if is_closed(member, is_open) { max(member.duty, 0) } else { 0 })
}

fn Tally.add_rescued(edit self, duty: Int, day: Int, lacked: GapSet) {
  claim @rescued_lots == old @rescued_lots + 1 and @rescued_duty == old @rescued_duty + duty

  @rescued_lots += 1
  @rescued_duty += duty
  lacked.each(gap => { @relied_on[gap] = Days.only(day).joined(@relied_on[gap]) })
}

spec fn are_open_once(members: [Member], is_open: [Bool], end: Int) -> Bool {
  every at, member in members {
    0 <= member.position < min(end, is_open.size)
      and is_open[member.position]
      and (at == 0 or members[at - 1].position < member.position)
  }
}

simd fn Cohort.open_members(self, losses: [Losses]) -> List<Member> {
  claim are_open_once(result, @is_open, @is_open.size)

  var members = List<Member>(), position = 0
  members.reserve(@is_open.size)
  for number, rows in @rows {
    invariant position >= 0 and are_open_once(members, @is_open, position)

    if @rows.get(number + 2) is some(later) {
      losses[later.block].prefetch_stakes(later.first, later.end)
    }

    lost = losses[rows.block]
    for first in rows.first..rows.end by lanes {
      Stakes { dates, units, shortfalls, duties } =
        lost.stakes_of(vectors.counting(first, rows.end))
      for k in 0..min(lanes, rows.end - first) {
        if @is_open[position] {
          members.push(Member {
            date: dates[k],
            units: units[k],
            shortfall: shortfalls[k],
            duty: duties[k],
            position,
            block: u32(rows.block),
            row: u32(first + k),
          })
        }

        position += 1
      }
    }
  }

  members
}

pub fn Cohort.sources_of(self, gaps: Gaps, set: Int) -> Sources {
  claim every source in result { gaps.sources.has(source) }

  var sources = List<Size>()
  @tally.sets.at(set).each(gap => { sources.push(gaps.sources[gap]) })

  sources.sorted()
}
