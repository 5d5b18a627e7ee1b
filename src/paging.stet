// `number` counts from 1, and `last` is the last page's.
pub data Paged<T: Owned> { items: List<T>, number: Size, last: Size }

// A page that doesn't exist, as after rows have been removed, gives the nearest one that does.
pub fn page_of<T: Owned + Copy>(all: [T], wanted: Int, size: Size) -> Paged<T> {
  last = max(1, all.size.ceil_div(size))
  number = wanted.clamp(1, last)
  Paged { items: all[(number - 1) * size..min(number * size, all.size)], number, last }
}

expect page_of([1, 2, 3], each(-1, 1), 2) == Paged { items: [1, 2], number: 1, last: 2 }
expect page_of([1, 2, 3], each(2, 9), 2) == Paged { items: [3], number: 2, last: 2 }
