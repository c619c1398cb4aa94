import ./helpers/shapes {
  Shape, SmallElement, WideSlack, bar, mesh_of, plate, plate_in_rows, tangle, whole_of,
}

type BatchSize = Int where 1 <= it <= 5

// Runs the whole stream as a caller would, and checks each rule against the shape itself.
fn check_stream(shape: Shape, slack: Int, max_steps: Size) {
  mesh = mesh_of(shape)
  limit = mesh.smallest_limit + slack
  plan = Frozen.of(Plan(whole_of(mesh), limit))
  var stream = Stream.at(plan, 0), held = Set<Int>(), delivered = List<Int>(), repeats = 0
  var released_at = Map<Int, Int>(), latest_full_step = -1
  while stream.position < shape.size {
    // A resume here would rebuild just what the caller has.
    rebuilt = Stream.at(plan, delivered.size)
    expect Set.of(rebuilt.held.map(point => Int(point))) == held

    batch = stream.next_batch(max_steps)
    expect 1 <= batch.size <= max_steps
    expect held.size + batch.sum(step => step.sends.size) <= limit
    for step in batch {
      corners = shape[Int(step.element)]
      for point in step.sends.map(point => Int(point)) {
        expect corners.has(point) and held.add(point)

        // A point comes again only if memory was full at some time while it was gone.
        if released_at.get(point) is some(gone_since) {
          expect latest_full_step > gone_since
          repeats += 1
        }
      }

      expect corners.all(point => held.has(point))
      if held.size == limit { latest_full_step = delivered.size }
      for point in step.releases.map(point => Int(point)) {
        expect corners.has(point) and held.swap_remove(point)
        released_at[point] = delivered.size
      }

      delivered.push(Int(step.element))
    }
  }

  expect held.is_empty()
  expect delivered.sorted() == List.filled_by(shape.size, i => i)
  expect repeats == plan.repeats
}

test "any mesh keeps the rules" (
  elements: List<SmallElement>,
  slack: WideSlack,
  max_steps: BatchSize,
) {
  check_stream(tangle(elements), slack, max_steps)
}

test "plates and bars keep the rules, from the smallest limit to a roomy one" {
  check_stream(each(plate(12, 20), plate_in_rows(9, 9), bar(4, 8)), each(0, 1, 7, 20, 1000), 64)
}

test "a point that every element shares is sent once, if there's room for it" {
  var spokes = Shape()
  for i in 1..=500 { spokes.push([0, i]) }
  check_stream(spokes, 0, 64)
  mesh = mesh_of(spokes)
  expect Plan(whole_of(mesh), 2).repeats == 0
}

test "a batch is as long as asked, if there's room" {
  mesh = mesh_of(plate(4, 10))
  plan = Frozen.of(Plan(whole_of(mesh), 55))
  var stream = Stream.at(plan, 0)
  expect stream.next_batch(40).size == 40
}
