// Tasks, and the nodes of a graph, are referred to by their positions in a list.

// Returns 0, 1, 2 and so on, for a list of `count` items.
pub fn all_positions(count: Size) -> List<Int> { List.filled_by(count, at => at) }
