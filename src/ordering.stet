// Chooses the order in which to eliminate a sparse system's unknowns, so that its factors stay
// sparse too. A poor order only costs time and memory.
//
// This is the approximate minimum degree method of Amestoy, Davis and Duff. Eliminating a node
// links all of its neighbors to each other. That's kept as one clique, and not as separate links.

// Returns every node once. Each link has to be listed at both of its ends.
pub fn minimum_degree(neighbors: [List<Size>]) -> List<Size> {
  // A hub, such as a station that sights every other point, would be revisited at each step. It's
  // left until the end, where it belongs anyway.
  hub_degree = 16 + 10 * neighbors.size.isqrt()
  is_hub = neighbors.map(links => links.size > hub_degree)
  var nodes = neighbors.map(links => Node { links: links.filter(other => not is_hub[other]) })

  var waiting = Heap<(Int, Size)>()
  for index, edit node in nodes {
    node.degree = node.links.size
    if not is_hub[index] { waiting.push((node.degree, index), (a, b) => a < b) }
  }

  var order = List<Size>()
  while waiting.pop((a, b) => a < b) is some((degree, next)) {
    if nodes[next].is_eliminated or nodes[next].degree != degree { continue }  // An outdated entry.
    order.push(next)
    eliminate(edit nodes, next)
    for member in nodes[next].clique {
      waiting.push((nodes[member].degree, member), (a, b) => a < b)
    }
  }

  for index in 0..nodes.size {
    if is_hub[index] { order.push(index) }
  }

  order
}

data Node {
  links: List<Size>,         // The original links that no clique covers yet.
  cliques: List<Size> = [],  // The eliminated nodes whose cliques it's in.
  degree: Int = 0,           // At least its number of neighbors.
  is_eliminated: Bool = false,

  // Once it's eliminated, these are its neighbors, until a later clique absorbs them.
  clique: List<Size> = [],

  // The last pivot whose elimination reached this node or its clique, and how many of the clique's
  // members weren't that pivot's neighbors.
  reached_by: Int = -1,
  outside: Int = 0,
}

fn eliminate(edit nodes: [Node], pivot: Size) {
  var candidates = replace(edit nodes[pivot].links, [])
  for absorbed in replace(edit nodes[pivot].cliques, []) {
    candidates.append(replace(edit nodes[absorbed].clique, []))
  }

  nodes[pivot].is_eliminated = true
  nodes[pivot].reached_by = pivot
  var members = List<Size>()
  for candidate in candidates {
    if nodes[candidate].reached_by != pivot { members.push(candidate) }
    nodes[candidate].reached_by = pivot
  }

  count_outside(edit nodes, pivot, members)
  for member in members {
    links = nodes[member].links.filter(other => nodes[other].reached_by != pivot)
    cliques = nodes[member].cliques.filter(owner => nodes[owner].outside > 0)
    degree = links.size + members.size - 1 + cliques.sum(owner => nodes[owner].outside)
    nodes[member] = Node { links, cliques: cliques + [pivot], degree, reached_by: pivot }
  }

  nodes[pivot].clique = members
}

// Sets `outside` for each clique that overlaps the pivot's.
fn count_outside(edit nodes: [Node], pivot: Size, members: [Size]) {
  for member in members {
    for index in 0..nodes[member].cliques.size {
      edit owner = nodes[nodes[member].cliques[index]]
      if owner.reached_by != pivot { owner.outside = owner.clique.size }
      owner.reached_by = pivot
      owner.outside -= 1
    }
  }
}
