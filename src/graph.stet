// Following dependencies. They may form a cycle, as when a domain needs the DNS host that needs it.

// Returns `start` and every node that a path leads to from it. `edges[n]` has the nodes after n.
pub fn reachable(edges: [List<Size>], start: Size) -> List<Size> {
  // Nothing is missed: the result has the start, and all that follows anything in it.
  claim result.size > 0 and result[0] == start
  claim every node in result {
    every next in edges[node] { result.has(next) }
  }

  // Nothing is extra: each other node follows one that was found before it.
  claim every at in 1..result.size {
    any before in 0..at { edges[result[before]].has(result[at]) }
  }

  var found: List<Size> = [start], seen = Set<Size>(), done = 0
  _ = seen.add(start)
  while done < found.size {
    node = found[done]
    for next in edges[node] {
      if seen.add(next) { found.push(next) }
    }

    done += 1
  }

  found
}

expect reachable([[1, 2], [3], [3], [], [0]], 0) == [0, 1, 2, 3]
expect reachable([[1], [0]], 1) == [1, 0]
expect reachable([[0]], 0) == [0]
