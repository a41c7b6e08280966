// Rolls nested parts lists up into the bought parts that one unit of a product needs.
part proofs/parts_lists

import graph { Graph }
import ./fine { Factor, Fine, trillion }
import ./grouping

// Parts and assemblies are each numbered from 0. A product is an assembly.
pub type Component = part(Size) | assembly(Size)
pub data Entry { component: Component, quantity: Factor }
pub data Need { part: Size, quantity: Fine }

pub type PartsLists {
  entries: List<List<Entry>>,  // By assembly.
  ranks: List<Int>,            // An assembly has a lower rank than any that it contains.
}

// Each of these assemblies contains the next, and the last contains the first.
pub data Cycle { assemblies: List<Int> }

pub fn PartsLists.new(take entries: List<List<Entry>>) -> PartsLists {
  contents = Graph.of_lists(entries.map(list => subassemblies(list)))
  inside_out = contents.reverse_toposort() catch cycle {
    fail Cycle { assemblies: cycle.nodes.map(node => Int(node)) }
  }

  var ranks = List.filled(entries.size, 0)
  for position, assembly in inside_out { ranks[assembly] = inside_out.size - position }
  PartsLists { entries, ranks }
}

fn subassemblies(list: [Entry]) -> List<Int> {
  list.filter_map(entry => if entry.component is :assembly(inner) { Int(inner) } else { none })
}

// For each assembly, whether it has the part at any depth.
pub fn PartsLists.having(self, part: Size) -> List<Bool> {
  var has_part = List.filled(@entries.size, false)
  for assembly in @ranks.sorted_indexes((a, b) => a > b) {
    has_part[assembly] = @entries[assembly].any(entry => match entry.component {
      :part(number) => number == part
      :assembly(inner) => has_part[inner]
    })
  }

  has_part
}

// What each part and assembly is worth by some measure, such as its foreign cost. Nothing is
// rounded, since the unit can be as fine as need be.
pub spec data Values { parts: [Int], assemblies: [Int] }

pub spec fn Values.part(self, number: Int) -> Int { max(@parts.get(number) else 0, 0) }
pub spec fn Values.assembly(self, number: Int) -> Int { max(@assemblies.get(number) else 0, 0) }

spec fn Values.component(self, component: Component) -> Int {
  match component {
    :part(number) => @part(number)
    :assembly(number) => @assembly(number)
  }
}

// Each assembly is worth exactly what its components are, in their quantities.
pub spec fn PartsLists.agrees_with(self, values: Values) -> Bool {
  every number, list in @entries {
    values.assembly(number) * 1_000_000
      == list.sum(entry => entry.quantity.units * values.component(entry.component))
  }
}

// What the needs are worth by their lower bounds, and by their upper ones, in trillionths.
pub spec fn Values.least(self, needs: [Need]) -> Int {
  needs.sum(need => need.quantity.low * @part(need.part))
}

pub spec fn Values.most(self, needs: [Need]) -> Int {
  needs.sum(need => need.quantity.high * @part(need.part))
}

// Lists each bought part once, in order of its number. Every assembly is opened just once, after
// all that contain it, so sharing one many times over costs nothing more.
pub fn PartsLists.roll_up(self, product: Size) -> List<Need> {
  // By any measure, the product's exact worth is between the bounds.
  claim if succeeds {
    every values: Values {
      if @agrees_with(values) {
        values.least(result) <= values.assembly(product) * trillion <= values.most(result)
      }
    }
  }

  inside = graph.reachable([Int(product)], assembly => subassemblies(@entries[assembly]))
  var unopened = Map.of_pairs([(Int(product), Fine.one())]), needs = List<Need>()
  for assembly in inside.keys().sorted_by(assembly => @ranks[assembly]) {
    invariant every values: Values {
      if @agrees_with(values) {
        least_found(values, unopened, needs)
          <= values.assembly(product) * trillion
          <= most_found(values, unopened, needs)
      }
    }

    spec (unopened_before, needs_before) = (unopened, needs)
    needed =
      unopened.swap_remove(assembly) else panic("an assembly is only reached from one that's open")
    prove every values: Values {
      least_found(values, unopened, needs)
          == least_found(values, unopened_before, needs) - needed.low * values.assembly(assembly)
        and most_found(values, unopened, needs)
          == most_found(values, unopened_before, needs) - needed.high * values.assembly(assembly)
    }

    open(@entries[assembly], needed, edit unopened, edit needs)
    prove every values: Values {
      if @agrees_with(values) {
        least_found(values, unopened, needs) <= least_found(values, unopened_before, needs_before)
          and most_found(values, unopened, needs)
            >= most_found(values, unopened_before, needs_before)
      }
    } by {
      prove worth(values, @entries[assembly]) == values.assembly(assembly) * 1_000_000
    }
  }

  if unopened.size > 0 { panic("what contains an assembly is opened before it") }
  merged(needs)
}

// Adds the components of `needed` of one assembly.
inline fn open(list: [Entry], needed: Fine, edit unopened: Map<Int, Fine>, edit needs: List<Need>) {
  claim if succeeds {
    every values: Values {
      (least_found(values, unopened, needs) - least_found(values, old unopened, old needs))
            * 1_000_000
          <= needed.low * worth(values, list)
        and (most_found(values, unopened, needs) - most_found(values, old unopened, old needs))
            * 1_000_000
          >= needed.high * worth(values, list)
    }
  }

  for done, entry in list {
    invariant every values: Values {
      (least_found(values, unopened, needs) - least_found(values, old unopened, old needs))
            * 1_000_000
          <= needed.low * worth(values, list[..done])
        and (most_found(values, unopened, needs) - most_found(values, old unopened, old needs))
            * 1_000_000
          >= needed.high * worth(values, list[..done])
    }

    quantity = needed.times(entry.quantity)

    add_quantity(entry.component, quantity, edit unopened, edit needs)
  }
}

inline fn add_quantity(
  component: Component,
  quantity: Fine,
  edit unopened: Map<Int, Fine>,
  edit needs: List<Need>,
) {
  claim if succeeds {
    every values: Values {
      least_found(values, unopened, needs)
          == least_found(values, old unopened, old needs)
            + quantity.low * values.component(component)
        and most_found(values, unopened, needs)
          == most_found(values, old unopened, old needs)
            + quantity.high * values.component(component)
    }
  }

  match component {
    :part(part) => needs.push(Need { part, quantity })
    :assembly(inner) => {
      earlier = unopened.get(inner) else Fine { low: 0, high: 0 }
      total = earlier.plus(quantity)
      prove every values: Values {
        total.low * values.assembly(inner)
            == earlier.low * values.assembly(inner) + quantity.low * values.assembly(inner)
          and total.high * values.assembly(inner)
            == earlier.high * values.assembly(inner) + quantity.high * values.assembly(inner)
      }

      unopened[inner] = total
    }
  }
}

fn merged(needs: [Need]) -> List<Need> {
  claim if succeeds {
    every values: Values {
      values.least(result) == values.least(needs) and values.most(result) == values.most(needs)
    }
  }

  var found = List<Need>()
  found.reserve(needs.size)
  order = grouping.sorted_positions(needs.map(need => Int(need.part)))
  for done, position in order {
    invariant every values: Values {
      values.least(found) == values.least(picked(needs, order[..done]))
        and values.most(found) == values.most(picked(needs, order[..done]))
    }

    need = needs[position]
    prove picked(needs, order[..done + 1]) == picked(needs, order[..done]) + [need]
    if edit found.last() is some(last) and last.part == need.part {
      last.quantity = last.quantity.plus(need.quantity)
    } else {
      found.push(need)
    }
  }

  proof all_are_picked(needs, order)
  found
}
