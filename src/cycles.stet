// Finds the groups that hold each other.
import graph { Graph }

// A group, and a subgroup that is directly in it.
pub data Link { group: Text, subgroup: Text }

// Whether the path has at least one step, and ends where it began.
pub spec fn is_round_trip(path: [Text]) -> Bool {
  path.size >= 2 and path[0] == path[path.size - 1]
}

// Whether one of the cycles has every group on the path.
pub spec fn names_all(cycles: [List<Text>], path: [Text]) -> Bool {
  any cycle in cycles {
    every group in path { cycle.has(group) }
  }
}

pub spec fn has_link(links: [Link], group: Text, subgroup: Text) -> Bool {
  any link in links { link.group == group and link.subgroup == subgroup }
}

// Returns each set of groups that hold each other, sorted by name. Cycles that share a group count
// as one, since there can be exponentially many ways around them.
pub fn find(links: [Link]) -> List<List<Text>> {
  claim terminates
  claim every path: List<Text> {
    if is_round_trip(path) and (every i in 1..path.size { has_link(links, path[i - 1], path[i]) }) {
      names_all(result, path)
    }
  }

  ranks = rank_groups(links)
  var by_rank = Map<Int, Set<Text>>()
  for at, link in links {
    invariant every done in links[..at] {
      if ranks[done.group] == ranks[done.subgroup] {
        by_rank.get(ranks[done.group]) is some(groups) and groups.has(done.group)
      }
    }

    rank = ranks[link.group]
    if rank == ranks[link.subgroup] { _ = by_rank.get_or_insert(rank, Set()).add(link.group) }
  }

  cycles = in_order(by_rank)

  // No link leads to a higher rank, so all the links of a round trip stay within one.
  prove every path: List<Text> {
    if is_round_trip(path) and (every i in 1..path.size { has_link(links, path[i - 1], path[i]) }) {
      names_all(cycles, path)
    }
  } by {
    prove every group in path { ranks.has(group) }
    round_trip_is_level(path.map(group => ranks[group]))
    prove every i in 0..path.size { ranks[path[i]] == ranks[path[0]] }
    prove has_link(links, path[0], path[1])
    prove by_rank.has(ranks[path[0]])
    prove every i in 0..(path.size - 1) {
      has_link(links, path[i], path[i + 1]) and by_rank[ranks[path[0]]].has(path[i])
    }

    prove every group in path { by_rank[ranks[path[0]]].has(group) }
  }

  cycles
}

fn in_order(by_rank: Map<Int, Set<Text>>) -> List<List<Text>> {
  claim every _, groups in by_rank {
    any cycle in result {
      every group in groups { cycle.has(group) }
    }
  }

  by_rank.map((_, groups) => groups.keys().sorted()).sorted()
}

// Two groups get the same rank just if each holds the other, at some depth.
fn rank_groups(links: [Link]) -> Map<Text, Int> {
  claim every link in links {
    result.has(link.group)
      and result.has(link.subgroup)
      and result[link.subgroup] <= result[link.group]
  }

  var nodes = Map<Text, Int>(), edges = List<(Int, Int)>()
  for at, link in links {
    invariant edges.size == at and every _, node in nodes { 0 <= node < nodes.size }
    invariant every i in 0..at {
      nodes.get(links[i].group) == edges[i].0 and nodes.get(links[i].subgroup) == edges[i].1
    }

    from = copy nodes.get_or_insert(link.group, nodes.size)
    to = copy nodes.get_or_insert(link.subgroup, nodes.size)
    edges.push((from, to))
  }

  ranks = rank_nodes(nodes.size, edges)
  var by_group = Map<Text, Int>()
  for group, node in nodes {
    invariant every done, at in nodes { _rest.has(done) or by_group.get(done) == ranks[at] }

    by_group[group] = ranks[node]
  }

  prove every i in 0..links.size {
    edges.has(edges[i])
      and by_group.get(links[i].group) == ranks[edges[i].0]
      and by_group.get(links[i].subgroup) == ranks[edges[i].1]
  }

  by_group
}

// This is Kosaraju's algorithm. The library's own `strongly_connected_components` has no proof, but
// the searches that this is made of do.
fn rank_nodes(size: Size, edges: [(Int, Int)]) -> List<Int> {
  claim result.size == size
  claim every edge in edges {
    0 <= edge.0 < size and 0 <= edge.1 < size and result[edge.1] <= result[edge.0]
  }

  network = Graph.from_edges(size, edges) else panic("there are more than 2^30 subgroups")
  order = network.reversed().postorder(List.filled_by(size, node => node)).reversed()

  var is_ranked = List.filled(size, false), ranks = List.filled(size, order.size)
  for rank, start in order {
    invariant every node in 0..size {
      if is_ranked[node] { ranks[node] < rank } else { ranks[node] == order.size }
    }

    // Each search ranks all that is left below its start, so no edge ever leads to a higher rank.
    invariant every edge in edges { ranks[edge.1] <= ranks[edge.0] }

    spec was_ranked = is_ranked
    spec before = ranks
    reached = network.mark_reached(edit is_ranked, [Int(start)], (_, _) => true)
    for at, node in reached {
      invariant every other in 0..size {
        ranks[other] == if reached[..at].has(u32(other)) { rank } else { before[other] }
      }

      ranks[node] = rank
    }

    prove every edge in edges {
      if is_ranked[edge.0] and not was_ranked[edge.0] { is_ranked[edge.1] }
    }
  }

  ranks
}

// Ranks that never rise, and end where they began, are all the same.
pub proof fn round_trip_is_level(ranks: [Int]) {
  require ranks.size > 0 and ranks[0] == ranks[ranks.size - 1]
  require every i in 1..ranks.size { ranks[i] <= ranks[i - 1] }
  claim every rank in ranks { rank == ranks[0] }
}
