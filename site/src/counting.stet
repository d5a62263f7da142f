// A range isn't a list, so this makes one that can be filtered or sorted.
pub fn numbers_below(count: Int) -> List<Int> { List.filled_by(count, number => Int(number)) }

expect numbers_below(3) == [0, 1, 2] and numbers_below(0) == []
