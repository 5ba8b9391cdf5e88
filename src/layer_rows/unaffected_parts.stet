// An assembly that's posted again needs the value of all of its parts, though a change may have
// affected only one. The other parts' rows weren't undone, so they already show what it takes. The
// books are lent the layers that it drew on the first time, and what it does to those isn't saved.
part of layer_rows

type UnaffectedParts {
  // The latest assembly that was lent any layers, and what it left of them.
  last_assembly: Int? = none,
  left: Map<Stock, Shelf> = Map(),

  // It's only there between `lend` and `reclaim`.
  loan: Loan? = none,
}

// `set_aside` has the books' own shelves for the stocks of the layers that are `lent`.
type Loan { lent: Set<Arrival>, set_aside: Map<Stock, Shelf> }

// Call this before posting `entry`. Only an assembly can have anything to be lent.
fn UnaffectedParts.lend(
  edit self,
  edit tx: Tx,
  edit books: Books,
  entry: Entry,
  affected: Affected,
) {
  parts = affected.parts_left_out(entry)
  if parts.is_empty() { return }

  var shelves = @drawn_on(edit tx, entry.id, parts), lent = Set<Arrival>()
  for _, shelf in shelves {
    for each in shelf.layers { lent.add(each.arrival) }
  }

  books.swap_shelves(edit shelves)
  @loan = Loan { lent, set_aside: shelves }
  @last_assembly = entry.id
}

// Call this once the entry is posted. It returns the books' changes, without those to lent layers.
fn UnaffectedParts.reclaim(edit self, edit books: Books) -> List<Change> {
  var changes = books.take_changes()
  loan = @loan.take() else return changes
  @left = loan.set_aside
  books.swap_shelves(edit @left)

  changes.retain(change => match change {
    :added(_, new) => not loan.lent.has(new.arrival)
    :removed(gone) => not loan.lent.has(gone)
    :sold(_, _) | :recalled(_) => true
  })

  changes
}

// The layers that an assembly drew on, of the parts that aren't affected. They're the rows that it
// still ends, apart from any that it made itself by naming a part twice.
fn UnaffectedParts.drawn_on(
  edit self,
  edit tx: Tx,
  assembly: Int,
  parts: [Stock],
) -> Map<Stock, Shelf> {
  layers = access.layers_for_posting()
  var shelves = replace(edit @left, Map())
  var skipped_makers: List<Int> = [assembly]

  // In a run of like assemblies, most are just what the last one left, and needn't be read again.
  if @last_assembly is some(last) and parts.any(part => shelves.has(part)) {
    items = Set.of(
      tx.all<Text>(
        "select item from {layers} where until_entry = {assembly} and from_entry = {last}"
      )
    )
    shelves.retain((stock, _) => items.has(stock.item))
    skipped_makers.push(last)
  } else {
    shelves.clear()
  }

  rows = tx.all<LayerRow>("""
    select * from {layers} where until_entry = {assembly} and from_entry <> all({skipped_makers})
    order by {queue_order}
    """)
  for row in rows { shelves.get_or_insert(row.stock(), Shelf()).put(row.layer()) }
  shelves
}
