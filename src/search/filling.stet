// Ways to fill a draft's cells that take no luck, and that the rounds and the stages share.
part of search

fn Draft.serve_if_it_fits(edit self, cell: Cell, dish: Size) {
  if @menu.quote(cell, dish) is not none { @serve(cell, dish) }
}

fn Draft.restore_dishes(edit self, cells: [Cell], before: Rotation) {
  for cell in cells {
    if before.dish_at(cell) is some(dish) { @serve_if_it_fits(cell, dish) }
  }
}

// Brings back the kept dishes that fit, cheapest first so that the most do.
fn Draft.put_back(edit self, cells: [Cell]) {
  quotes = cells.filter_map(cell => (try @kept.quote_return(@menu, cell), cell))
  for (_, cell) in quotes.sorted_by(quote => quote.0) {
    if @kept.quote_return(@menu, cell) is none { continue }
    @clear(cell)
    @serve(cell, @kept.dish_at(cell) else panic("only a row with a dish is quoted for"))
  }
}

// Returns the candidate that suits the aim best, among those that can be served.
fn Draft.best_of(self, candidates: [Size], cell: Cell, aim: Aim) -> Size? {
  var best: (Int, Int, Size)? = none
  for dish in candidates {
    monotony = match aim {
      :allergic | :thrift | :keep => 0
      :variety => @repeats.penalty_for(cell.group, dish, date_of(@menu.days[cell.day]))
        + if @is_cooked(cell, dish) { 0 } else { dish_penalty }
    }

    if best is some((least, _, _)) and monotony > least { continue }
    extra = @menu.quote(cell, dish) else continue
    rank = (monotony, extra.money, dish)
    if best is not some(leader) or rank < leader { best = rank }
  }

  best?.2
}

fn Draft.fill_cheaply(edit self, cells: [Cell]) {
  for cell in cells {
    if @best_of(@options[cell.meal][cell.group], cell, :thrift) is some(dish) { @serve(cell, dish) }
  }
}

// The search only samples the dishes, so this tries every dish in every gap. The other groups give
// up their meals while the allergic ones are tried, and then get back those that still fit.
fn Draft.fill_gaps(edit self) {
  others = @menu.cells().filter(cell => not @kept.is_allergic(cell))
  previous = others.map(cell => @menu.dish_at(cell))
  for cell in others { @clear(cell) }
  for cell in @menu.gaps() {
    if @kept.is_allergic(cell) { @fill(cell) }
  }

  for position, cell in others {
    if previous[position] is some(dish) { @serve_if_it_fits(cell, dish) }
  }

  for cell in @menu.gaps() { @fill(cell) }
}

fn Draft.fill(edit self, cell: Cell) {
  for dish in 0..@menu.kitchen.dishes.size { @serve_if_it_fits(cell, dish) }
}
