// Rolls nested parts lists up into the bought parts that one unit of a product needs.
import graph { Graph }
import ./fine { Factor, Fine }
import ./grouping

// Parts and assemblies are each numbered from 0. A product is an assembly.
pub type Component = part(Size) | assembly(Size)
pub data Entry { component: Component, quantity: Factor }
pub data Need { part: Size, quantity: Fine }

pub type PartsLists {
  entries: List<List<Entry>>,  // By assembly.
  ranks: List<Int>,            // An assembly has a lower rank than any that it contains.
}

// Each of these assemblies contains the next, and the last contains the first.
pub data Cycle { assemblies: List<Int> }

pub fn PartsLists.new(take entries: List<List<Entry>>) -> PartsLists {
  contents = Graph.of_lists(entries.map(list => subassemblies(list)))
  inside_out = contents.reverse_toposort() catch cycle {
    fail Cycle { assemblies: cycle.nodes.map(node => Int(node)) }
  }

  var ranks = List.filled(entries.size, 0)
  for position, assembly in inside_out { ranks[assembly] = inside_out.size - position }
  PartsLists { entries, ranks }
}

fn subassemblies(list: [Entry]) -> List<Int> {
  list.filter_map(entry => if entry.component is :assembly(inner) { Int(inner) } else { none })
}

// Lists each bought part once, in order of its number. Every assembly is opened just once, after
// all that contain it, so sharing one many times over costs nothing more.
pub fn PartsLists.roll_up(self, product: Size) -> List<Need> {
  inside = graph.reachable([Int(product)], assembly => subassemblies(@entries[assembly]))
  var assemblies = Map.of_pairs([(Int(product), Fine.one())]), needs = List<Need>()
  for assembly in inside.keys().sorted_by(assembly => @ranks[assembly]) {
    needed = assemblies.get(assembly) else panic("what contains an assembly is opened before it")
    for entry in @entries[assembly] {
      quantity = needed.times(entry.quantity)
      match entry.component {
        :part(part) => needs.push(Need { part, quantity })
        :assembly(inner) => add_quantity(edit assemblies, inner, quantity)
      }
    }
  }

  var merged = List<Need>()
  merged.reserve(needs.size)
  for position in grouping.sorted_positions(needs.map(need => Int(need.part))) {
    need = needs[position]
    if edit merged.last() is some(last) and last.part == need.part {
      last.quantity = last.quantity.plus(need.quantity)
    } else {
      merged.push(need)
    }
  }

  merged
}

fn add_quantity(edit quantities: Map<Int, Fine>, key: Int, quantity: Fine) {
  edit total = quantities.get_or_insert(key, Fine { low: 0, high: 0 })
  total = total.plus(quantity)
}
