// Prints the worst pause of a frame loop, with whole full collections and with steps.
import cycles { Heap, Schedule }
import ./shapes { Node, Shape }

const budget = 10_000

// With `whole` or `steps`, each frame asks for its collections. Otherwise inserts run them.
type Plan = whole | steps | full_in_steps

// Each frame makes 100 rings of ten, and drops those of the frame before.
fn worst_frame(shape: Shape, size: Size, plan: Plan) -> Duration {
  var heap = Heap<Node>.new(0, none)
  _ = shapes.build(edit heap, shape, size)
  _ = heap.collect()
  if plan is :full_in_steps { heap.schedule = Schedule { full_in_steps: true } }

  // These are enough for a whole round. The schedule's first is due after about size / 120 frames.
  frames = if plan is :full_in_steps { size / 100 } else { size / 1000 }
  var worst = 0ms, scene = List.filled_by(100, _ => shapes.build(edit heap, :ring, 10))
  for frame in 1..=frames {
    start = Clock.monotonic()
    for edit ring in scene {
      heap.release(replace(edit ring, shapes.build(edit heap, :ring, 10)))
    }

    if heap.schedule is none { _ = heap.collect(:young) }
    if plan is :whole and frame % 500 == 0 { _ = heap.collect() }
    if plan is :steps { _ = heap.collect_step(budget) }
    worst = max(worst, Clock.monotonic() - start)
  }

  worst
}

fn main() {
  for size in [1_000_000, 5_000_000] {
    for shape in Shape.all {
      for plan in Plan.all {
        milliseconds = worst_frame(shape, size, plan).float_seconds() * 1000.0
        label = "{shape} of {size.with_commas()}, {plan}"
        Console.print("{label.pad_end(40)}{milliseconds.to_fixed(1).pad_start(8)} ms")
      }
    }
  }
}
