// Makes the constant tables that inner loops look things up in.

pub fn filled_by<T: Plain, n>(item: fn(Int) -> T) -> [T; n] {
  claim every i in 0..n { result[i] == item(i) }

  var items = [item(0); n]
  for i in 1..n { items[i] = item(i) }
  items
}
