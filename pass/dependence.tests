import ./helpers { fork_at, parse }

// Returns each group's labels, and then its edges, with ! for an edge that's followed when false.
fn groups_of(text: Str) -> List<Text> {
  function = parse(text)
  fork = fork_at(function)
  var groups = List<Group>()
  find_groups(fork, function.blocks, [], edit groups)
  groups.map(group => {
    var members = "", edges = ""
    for at, node in fork.nodes {
      label = function.blocks[node.block].label
      if group.has(at) { members.add(label) }
      if group.edges.if_true & bit(at) != 0 { edges.add(" {label}") }
      if group.edges.if_false & bit(at) != 0 { edges.add(" !{label}") }
    }

    "{members}:{edges}"
  })
}

test "the blocks before and after an inner fork share a guard" {
  expect groups_of("""
    h: branch p0 to a else j
    a: branch p1 to b else c
    b: r0 = 1, jump d
    c: r0 = 2, jump d
    d: r0 = 3, jump j
    j: return
    """)
    == ["b: a", "c: !a", "ad: h"]
}

test "a side that two tests share depends on both" {
  expect groups_of("""
    h: branch p0 to a else c
    a: branch p1 to b else c
    b: r0 = 1, jump j
    c: r0 = 2, jump j
    j: return
    """)
    == ["a: h", "b: a", "c: !h !a"]
}

test "blocks that decide nothing need no guard" {
  expect groups_of("h: branch p0 to a else j, a: branch p1 to b else j, b: jump j, j: return") == []
}
