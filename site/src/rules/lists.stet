// The positions in a list of this size, which are 0, 1, 2 and so on. Guests, visits and meetings
// are all named by their positions, so for a guest's visits this is the true order.
pub fn positions(size: Int) -> List<Int> {
  require size >= 0
  claim result == range_list(0, size)

  List.filled_by(size, i => Int(i))
}

expect positions(3) == [0, 1, 2] and positions(0).is_empty()
