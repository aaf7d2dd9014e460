// Holds a million objects while five million more pass through, with full collections in steps.
import cycles { Heap, Ref, Schedule }
import ./support/beads { Bead, Findings, add_ring, kept_to_limits, release_ring }

const ring_size = 200
const held_rings = 5000
const new_rings = 25_000
const most_objects = 3 * held_rings * ring_size

fn main() -> u8 {
  var heap = Heap<Bead>.new(Findings {}, Schedule { full_in_steps: true }), held = Deque<Ref>()
  for ring in 1..=held_rings + new_rings {
    held.push_back(add_ring(edit heap, ring_size, ring))
    if held.size > held_rings and held.pop_front() is some(oldest) {
      release_ring(edit heap, oldest)
    }
  }

  if kept_to_limits(heap, most_objects, largest_structure: ring_size) { 0 } else { 1 }
}
