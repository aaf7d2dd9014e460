// Prints the worst pause of a frame loop, with whole full collections and with steps. It also
// prints the most objects that the heap had, since a loop that falls behind has pauses that are too
// good.
import cycles { Heap, Schedule }
import ./shapes { Node, Shape }

const inserts_per_frame = 1000

// This is README.md's rule.
const budget = 40 * inserts_per_frame

// With `whole` or `steps`, each frame asks for its collections. Otherwise inserts run them.
type Plan = whole | steps | full_in_steps

data Worst { pause: Duration = 0ms, objects: Size = 0 }

// Each frame makes rings of ten, and drops those of the frame before.
fn worst_frame(shape: Shape, size: Size, plan: Plan) -> Worst {
  var heap = Heap<Node>.new(0, none)
  _ = shapes.build(edit heap, shape, size)
  _ = heap.collect()
  if plan is :full_in_steps { heap.schedule = Schedule { full_in_steps: true } }

  // These are enough for a whole round. The schedule's first is due after about size / 120 frames.
  frames = if plan is :full_in_steps { size / 100 } else { size / 1000 }
  var worst = Worst {}
  var scene = List.filled_by(inserts_per_frame / 10, _ => shapes.build(edit heap, :ring, 10))
  for frame in 1..=frames {
    start = Clock.monotonic()
    for edit ring in scene {
      heap.release(replace(edit ring, shapes.build(edit heap, :ring, 10)))
    }

    if heap.schedule is none { _ = heap.collect(:young) }
    if plan is :whole and frame % 500 == 0 { _ = heap.collect() }
    if plan is :steps { _ = heap.collect_step(budget) }
    worst.pause = max(worst.pause, Clock.monotonic() - start)
    worst.objects = max(worst.objects, heap.size())
  }

  worst
}

fn main() {
  for size in [1_000_000, 5_000_000] {
    for shape in Shape.all {
      for plan in Plan.all {
        worst = worst_frame(shape, size, plan)
        milliseconds = (worst.pause.float_seconds() * 1000.0).to_fixed(1)
        label = "{shape} of {size.with_commas()}, {plan}"
        Console.print("{label.pad_end(40)}{milliseconds.pad_start(8)} ms, {worst.objects} objects")
      }
    }
  }
}
