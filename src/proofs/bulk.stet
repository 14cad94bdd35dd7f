// For proofs only: the bulk order is a multiple of everything that it's divided by.
part of bulk

spec fn is_multiple(number: Int, of: Int) -> Bool {
  of > 0 and number >= 0 and number / of * of == number
}

proof fn product_is_multiple(count: Int, of: Int) {
  require count >= 0, of > 0
  claim count * of / of == count, is_multiple(count * of, of)
}

proof fn multiples_add_up(first: Int, second: Int, times: Int, of: Int) {
  require is_multiple(first, of), is_multiple(second, of), times >= 0
  claim is_multiple(first + second * times, of)

  product_is_multiple(first / of + second / of * times, of)
}

proof fn multiple_of_multiple(number: Int, middle: Int, of: Int) {
  require is_multiple(number, middle), is_multiple(middle, of)
  claim is_multiple(number, of)
}

proof fn divides_out(number: Int, rest: Int, factor: Int) {
  require rest > 0, factor > 0, is_multiple(number, rest * factor)
  claim is_multiple(number, factor), is_multiple(number, rest), is_multiple(number / factor, rest)
}

proof fn pack_divides_packs(book: Cookbook, index: Int, count: Int) {
  require 0 <= index < count <= book.ingredients.size
  decreases count
  claim is_multiple(pack_product(book, count), 100 * book.ingredients[index].pack.thousandths)

  if index == count - 1 {
    hundred_divides_packs(book, count - 1)
  } else {
    pack_divides_packs(book, index, count - 1)
  }
}

proof fn hundred_divides_packs(book: Cookbook, count: Int) {
  require 0 <= count <= book.ingredients.size
  decreases count
  claim is_multiple(pack_product(book, count), 100)

  if count > 0 { hundred_divides_packs(book, count - 1) }
}

proof fn pack_divides_yields(book: Cookbook, index: Int, count: Int) {
  require 0 <= index < book.ingredients.size, 0 <= count <= book.recipes.size
  decreases count
  claim is_multiple(yield_product(book, count), 100 * book.ingredients[index].pack.thousandths)

  if count == 0 {
    pack_divides_packs(book, index, book.ingredients.size)
  } else {
    pack_divides_yields(book, index, count - 1)
  }
}

proof fn wanted_is_multiple(book: Cookbook, dish: Int, recipe: Int, outer: Int) {
  require 0 <= outer <= dish + 1, 0 <= dish < book.recipes.size
  decreases dish + 1 - outer
  claim is_multiple(wanted(book, dish, recipe, outer), yield_product(book, outer))

  rest = yield_product(book, outer)
  if outer > dish {
    product_is_multiple(1000, rest)
  } else {
    makes = book.recipes[outer].makes.thousandths
    wanted_is_multiple(book, dish, recipe, outer + 1)
    wanted_is_multiple(book, dish, outer, outer + 1)
    divides_out(wanted(book, dish, outer, outer + 1), rest, makes)
    multiples_add_up(
      wanted(book, dish, recipe, outer + 1),
      batches(book, dish, outer),
      called_for(book.recipes[outer].parts, recipe),
      rest,
    )
  }
}
