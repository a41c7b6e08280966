// Reads parts_lists.csv, and links each entry to a bought part or an assembly.
import csv
import ./catalog { Catalog }
import ./fine { Factor, SixPlaces }
import ./parts_lists { Entry, PartsLists }
import ./sheet { Cells, Mistake, Name, Place, Sheet }
import ./vocabulary { Vocabulary }

data EntryRow { assembly: Name, component: Name, quantity: Factor }

EntryRow is csv.Csv

fn EntryRow.of(cells: Cells) -> EntryRow? {
  quantity = try cells.positive<SixPlaces>(2)
  EntryRow { assembly: try cells.name(0), component: try cells.name(1), quantity }
}

// The last two have an item for each assembly.
pub type Assemblies {
  file: Text,
  pub readonly names: Vocabulary,
  pub lists: PartsLists,
  first_lines: List<Int>,
  is_component: List<Bool>,
}

// An entry whose component isn't a bought part. It may name an assembly whose own list comes later.
data Unlinked { assembly: Size, position: Size, component: Text, line: Int }

pub fn read(lists: Sheet, catalog: Catalog) -> Assemblies {
  var names = Vocabulary.new(), first_lines = List<Int>()
  var entries = List<List<Entry>>(), unlinked = List<Unlinked>()
  lists.each_simple_row(EntryRow.of, (row, place) => {
    assembly = names.number(row.assembly)
    if assembly == entries.size {
      if catalog.find_part(row.assembly) is not none {
        fail place.mistake("{row.assembly} is a bought part, so it can't have a parts list")
      }

      entries.push([])
      first_lines.push(place.line)
    }

    position = entries[assembly].size
    part = catalog.find_part(row.component) else {
      unlinked.push(Unlinked { assembly, position, component: row.component, line: place.line })
      0
    }

    entries[assembly].push(Entry { component: :part(part), quantity: row.quantity })
  })

  var is_component = List.filled(entries.size, false)
  for each in unlinked {
    place = Place { file: lists.name, line: each.line }
    inner = names.find(each.component)
      else fail place.mistake("{each.component} is neither a bought part nor an assembly")
    entries[each.assembly][each.position].component = :assembly(inner)
    is_component[inner] = true
  }

  linked = PartsLists.new(entries) catch cycle {
    looped = cycle.assemblies[0]
    fail Place { file: lists.name, line: first_lines[looped] }.mistake(
      "{names.text(looped)} contains itself"
    )
  }

  Assemblies { file: lists.name, names, lists: linked, first_lines, is_component }
}

// Points out each parts list that's neither a product's nor a component of another.
pub fn Assemblies.unused(self, of_products: Set<Size>) -> List<Mistake> {
  var found = List<Mistake>()
  for assembly, line in @first_lines {
    if @is_component[assembly] or of_products.has(assembly) { continue }
    name = @names.text(assembly)
    place = Place { file: @file, line }
    found.push(
      place.mistake("{name} has no rule and isn't a component, so its parts aren't counted")
    )
  }

  found
}
