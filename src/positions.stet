// Returns where the values that match are in their list.
pub fn positions_where<T>(values: [T], matches: fn(T) -> Bool) -> List<Size> {
  var positions = List<Size>()
  for position, value in values {
    if matches(value) { positions.push(position) }
  }

  positions
}
