// Which entries of a sparse symmetric matrix are stored: those that are or may become nonzero as
// it's factored. Only the lower triangle is kept, column by column, in the order of elimination.
import ./ordering

pub type Pattern {
  pub readonly unknowns: List<Size>,  // The unknown that each row and column stands for.
  pub readonly columns: List<Size>,   // The column of each unknown.

  // Column c has the slots from starts[c] up to starts[c + 1]. Its rows ascend from the diagonal.
  pub readonly starts: List<Size>,
  pub readonly rows: List<u32>,
}

// Each group lists unknowns that appear in one equation together. Each key of `riders` is
// eliminated just before its value, wherever that comes.
pub fn Pattern.new(
  unknown_count: Size,
  groups: [List<Size>],
  riders: Map<Size, Size> = Map(),
) -> Pattern {
  neighbors = neighbors_in(unknown_count, groups)
  unknowns = order_of(neighbors, riders)
  var columns = List.filled(unknown_count, Size(0))
  for column, unknown in unknowns { columns[unknown] = column }

  // Eliminating a column fills in its rows in the column of its first row below the diagonal.
  var filled_in = List.filled(unknown_count, List<u32>())
  var starts: List<Size> = [0], rows = List<u32>()
  for column, unknown in unknowns {
    var own = replace(edit filled_in[column], [])
    own.push(u32(column))
    for other in neighbors[unknown] {
      if columns[other] > column { own.push(u32(columns[other])) }
    }

    own.sort()
    own.dedup()
    if own.get(1) is some(parent) { filled_in[parent].extend(own[1..]) }
    rows.extend(own)
    starts.push(rows.size)
  }

  Pattern { unknowns, columns, starts, rows }
}

fn order_of(neighbors: [List<Size>], riders: Map<Size, Size>) -> List<Size> {
  if riders.is_empty() { return ordering.minimum_degree(neighbors) }

  var carried = List.filled(neighbors.size, List<Size>())
  var links = neighbors.map(all => all.filter(other => not riders.has(other)))
  for rider, carrier in riders {
    carried[carrier].push(rider)
    links[rider].clear()
  }

  ordering.minimum_degree(links)
    .filter(unknown => not riders.has(unknown))
    .flat_map(unknown => carried[unknown] + [unknown])
}

fn neighbors_in(unknown_count: Size, groups: [List<Size>]) -> List<List<Size>> {
  var neighbors = List.filled(unknown_count, List<Size>())
  for group in groups {
    for unknown in group {
      neighbors[unknown].extend(group.filter(other => other != unknown))
    }
  }

  for edit links in neighbors {
    links.sort()
    links.dedup()
  }

  neighbors
}

pub fn Pattern.size(self) -> Size { @unknowns.size }

// Returns where the entry for two unknowns is stored. They have to be equal, or in a group
// together.
pub fn Pattern.slot(self, a: Size, b: Size) -> Size {
  column = min(@columns[a], @columns[b])
  row = max(@columns[a], @columns[b])
  stored = @rows[@starts[column]..@starts[column + 1]]
  offset = stored.partition_point(each_row => each_row < row)
  if stored[offset] != row { panic("the unknowns share no equation") }
  @starts[column] + offset
}
