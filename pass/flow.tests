import ../assembly

const looping = """
  top:
    branch p0 to body else end
  body:
    branch p1 to top else top
  end:
    return
  dead:
    jump end
  """

test "every edge is an entrance, and so is the start" {
  flow = Flow.new(assembly.parse(looping).blocks)
  expect flow.predecessors(0) == [1, 1] and flow.predecessors(2).sorted() == [0, 3]
  expect flow.entrance_count(0) == 3 and flow.entrance_count(1) == 1 and flow.entrance_count(3) == 0
}

test "postorder ends with the start, and leaves out dead blocks" {
  expect postorder(assembly.parse(looping).blocks) == [2, 1, 0]
}
