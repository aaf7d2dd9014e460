// A heap of reference-counted objects for a scripting library, which frees cycles without being
// told where the host keeps its references.
//
// A collection subtracts the links among a group of objects from their counts. Any remainder is an
// outside holder, and whatever those holders can't reach is garbage.

pub module

part freeing, stepping, heap_terms, proofs/heap_lemmas

import ./ledger { Graph, Ledger, Slot, Zone }
import ./round { Round }
import ./schedule as scheduling { Plan, Scheduler, Sizes, sizes_of }
import ./web { Web }

// A slot that reaches this version is never used again, since starting over at 0 would make its old
// ids find new objects.
const last_version: u32 = 0xffff_ffff

// Names an object without keeping it alive, so it also serves as a weak reference. It never names
// another object, even once its own is freed. Use it only with the heap that it came from.
pub type Id { slot: Slot, version: u32 }

pub Id is Equal

// One counted reference. Keep it anywhere, in an object or outside the heap, and move it as you
// like. It can't be copied, so a count is never too low. Give it to `release` when you've finished
// with it, since one that's just dropped keeps its object alive for good.
pub unique type Ref { pub readonly id: Id }

// What a heap needs from the type of its objects.
pub trait Object: Owned {
  // The state that cleanup calls share with the rest of the program, as the heap's `host` field.
  type Host: Owned

  // Calls visit once with each Ref that this object owns. A Ref that's left out counts as an
  // outside holder. One that's visited twice, even by two objects that share it in a Frozen, can
  // get an object freed too soon.
  each_link(self, visit: fn(Ref))

  // The Refs that each_link visits, in order. Only proofs use this, so you can leave it out unless
  // you prove something about code that changes the heap.
  spec refs(self) -> [Ref] { [] }

  // Runs before an object is freed, while it and all that it reaches are still whole. It runs at
  // most once per object. It may use the heap freely, short of replacing it, and if that makes the
  // object reachable again, the object is spared. Calls never nest: whatever one releases is freed
  // after it returns.
  clean_up(edit heap: Heap<Self>, id: Id)
}

// The version counts the objects that have been freed from this slot.
type Cell<T: Object> { version: u32, value: T? }

// The age of an object: young, middle or oldest.
pub type Generation = scheduling.Generation

// When a heap collects by itself.
pub type Schedule = scheduling.Schedule

table zone_of(generation: Generation) -> Zone {
  :young  => :young
  :middle => :middle
  :oldest => :oldest
}

table zone_for_survivors(generation: Generation) -> Zone {
  :young             => :middle
  :middle or :oldest => :oldest
}

// What one collection did.
pub data Report {
  checked: Size = 0,      // The objects in the group.
  unreachable: Size = 0,  // Those of them that no outside holder reached.
  revived: Size = 0,      // Those of the unreachable that cleanup calls made reachable again.
}

// What one step of a full collection did.
pub data StepReport {
  work: Size = 0,             // One unit is one look at an object and its links.
  is_finished: Bool = false,  // Whether it finished the round.
  unreachable: Size = 0,      // This leaves out objects that were freed as their counts reached 0.
  revived: Size = 0,
}

// An object that's held from outside the heap, and the number of references that hold it so.
pub data Held { id: Id, holders: Size }

pub type Heap<T: Object> {
  pub host: T.Host,
  pub schedule: Schedule?,  // With none, the heap only collects when it's asked to.
  cells: List<Cell<T>>,
  ledger: Ledger,
  scheduler: Scheduler,
  round: Round = Round.new(),

  // Whether a release, a collection or a step is under way, in which case the caller is a cleanup
  // call.
  is_busy: Bool = false,

  // The id that each cleanup call was given, and what those that changed a count or a link did.
  called: ProofOnly<List<Id>> = proof_only([]),
  effects: ProofOnly<List<Effect>> = proof_only([]),
}
  // An object that has been freed or marked has had one cleanup call, and any other has had none.
  claim every id: Id {
    @called.count_of(id) == Int(is_freed_or_marked(@cells, @ledger, id))
  }

  // A slot holds a value just when the ledger has an object there.
  claim @cells.size == @ledger.capacity()
  claim every slot, cell in @cells { (cell.value is none) == (@ledger.zone(slot) is none) }

  // No work is left over between calls.
  claim @is_busy or (@ledger.is_settled() and @ledger.has_no_garbage_zones())
  claim every pub method except [get] { @is_busy == old @is_busy }

pub fn Heap.new(take host: T.Host, schedule: Schedule? = Schedule {}) -> Heap<T> {
  claim not result.is_busy and result.web().counts_all_links()
  claim every id: Id { not result.has(id) }

  Heap { host, schedule, cells: [], ledger: Ledger.new(), scheduler: Scheduler.new() }
}

// Returns the number of objects that haven't been freed.
pub fn Heap.size(self) -> Size { @ledger.size() - @ledger.holes }

// Stores a new object, and returns the only reference to it. If a collection or a step is due, that
// runs first, and may make cleanup calls.
pub fn Heap.insert(edit self, take value: T) -> Ref {
  claim @has(result.id) and @count(result.id) == 1 and identical(@get(result.id), value)
  claim not (old self).has(result.id) and @calls_for(result.id) == 0
  claim @suits_cleanup(old self)
    and @owes_no_calls(old self)
    and @spares(old self, (old self).web())

  // The new object has one outside holder, and the value's own Refs are no longer outside.
  claim every slot: Slot {
    @holders_gained(old self, slot)
      == Int(slot == result.id.slot) - targets_of(value).count_of(slot)
  }

  plan = @scheduler.plan_insert(@schedule, @ledger, is_in_cleanup: @is_busy)
  if plan.duty is not none or plan.step is not none { @carry_out(plan) }
  proof freeing_spares(old self, self, (old self).web())
  spec before = self

  var slot = @ledger.add()
  while slot < @cells.size and @cells[slot].version == last_version {
    invariant @ledger.has_added(before.ledger, slot)

    @ledger.retire_newest()
    slot = @ledger.add()
  }

  if slot == @cells.size { @cells.push(Cell { version: 0, value: none }) }
  spec links = links_in(@cells)
  @cells[slot].value = value
  prove links[slot].is_empty()
    and links_in(@cells) == links.with_item_at(slot, @cells[slot].targets())
  prove every target: Slot {
    @web().holders(target) - before.web().holders(target)
      == Int(target == slot) - @cells[slot].targets().count_of(target)
  }

  Ref { id: Id { slot, version: @cells[slot].version } }
}

fn Heap.carry_out(edit self, plan: Plan) {
  proved require not @is_busy
  claim not @is_busy and @has_only_collected(old self)

  match plan.duty {
    some(:collect(generation)) => _ = @collect(generation)
    some(:skip(group_size)) => {
      @ledger.promote(:oldest, @ledger.size())
      @scheduler.record_skip(group_size, sizes_of(@ledger))
    }
    none => {}
  }

  step = plan.step else return
  if @scheduler.take_budget(step, @ledger) is some(budget) { _ = @collect_step(budget) }
}

// Says whether an object is still there. The other calls that take an Id panic if it isn't.
pub fn Heap.has(self, id: Id) -> Bool {
  // A vacant slot's version is one that only another heap's id can have.
  @cells.get(id.slot) is some(cell) and cell.version == id.version and cell.value is not none
}

// Returns the object itself, which can be changed in place.
pub fn Heap.get(self, id: Id) -> edit T {
  require @has(id)

  @cells[id.slot].value else never
}

// Returns the number of references to an object, from inside the heap and out.
pub fn Heap.count(self, id: Id) -> Size {
  require @has(id)
  claim result == @web().count(id.slot)

  // An object is freed as soon as its last reference has gone.
  claim @is_busy or result > 0

  @ledger.count(id.slot)
}

// Returns each object that has an outside holder, in no promised order. Its holders are its count,
// less the links to it from all the objects. This panics if there are more links than that allows.
//
// It leaves the heap as it was, and only edits it so as to need no memory beyond the list.
pub fn Heap.list_held(edit self) -> List<Held> {
  claim identical(self, old self)

  // Each entry is a different object that's held, with just its number of holders.
  claim every held in result {
    @has(held.id) and held.holders == @web().holders(held.id.slot) and held.holders > 0
  }

  claim every j in 0..result.size {
    every i in 0..j { result[i].id != result[j].id }
  }

  // No object that's held is left out, and none has more links than references.
  claim every id: Id {
    if @has(id) and @web().holders(id.slot) > 0 {
      any held in result { held.id == id }
    }
  }

  claim @web().counts_all_links()

  // Without this hint, the proof that none is left out needs a long search.
  prove every slot: Slot {
    if @web().holders(slot) > 0 { @ledger.held_slots(@web()).has(slot) }
  }

  @ledger.list_held(Links { cells: @cells }, (slot, holders) => Held {
    id: Id { slot, version: @cells[slot].version },
    holders,
  })
}

// Returns one more reference to an object.
pub fn Heap.retain(edit self, id: Id) -> Ref {
  require @has(id)
  claim result.id == id and @count(id) == (old self).count(id) + 1
  claim @suits_cleanup(old self) and @owes_no_calls(old self) and identical(@cells, old @cells)
  claim every slot: Slot { @holders_gained(old self, slot) == Int(slot == id.slot) }

  @ledger.increment(id.slot)
  Ref { id }
}

// Gives up a reference. If it was the last, this cleans up the object, frees it and releases its
// links.
pub fn Heap.release(edit self, take reference: Ref) {
  require @has(reference.id)
  claim @suits_cleanup(old self) and @owes_no_calls(old self)
  claim @spares(old self, (old self).web().without_holder(reference.id.slot))
  claim every slot: Slot {
    @holders_gained(old self, slot) == -Int(slot == reference.id.slot)
  }

  @ledger.decrement(reference.id.slot)
  spec released = (old self).web().without_holder(reference.id.slot)
  prove identical(@web(), released)

  // Inside a cleanup call, the work is left to whoever made that call.
  if @is_busy or not @ledger.has_dying() { return }
  @is_busy = true
  @free_dying()
  @is_busy = false
  proof freeing_spares(old self, self, released)
}

// Takes a generation and the younger ones as a group, and cleans up and frees the objects in it
// that no outside holder can reach. A link from an older object counts as an outside holder. Inside
// a cleanup call, this checks nothing. Otherwise, a full collection ends any round of steps.
pub fn Heap.collect(edit self, generation: Generation = :oldest) -> Report {
  claim @suits_cleanup(old self) and @owes_no_calls(old self)

  // All that an outside holder reaches survives, and every count is as exact as it was.
  claim @spares(old self, (old self).web()) and @keeps_holders(old self)
  claim @has_only_freed(old self)

  // The rest of the group gets its cleanup calls, and is freed if those are quiet.
  claim every id: Id {
    if not old @is_busy and (old self).is_lost(id, generation) {
      @calls_for(id) == 1 and not (@is_quiet_since(old self) and @has(id))
    }
  }

  claim if not old @is_busy {
    result.checked == (old self).group(generation).count(slot => (old self).is_object(slot))
  }

  if @is_busy { return Report {} }
  @is_busy = true
  @scheduler.take_turn(@schedule, generation, @ledger)
  if generation is :oldest { @ledger.abandon_round() }

  survivors = zone_for_survivors(generation)
  start = @ledger.start(zone_of(generation))
  end = @ledger.size()
  proof holes_make_no_difference(old self, self, generation)
  reachable = @condemn_unreachable(start, end, survivors)
  @clean_up_condemned()
  revived = @free_unless_revived(survivors)
  prove @has_only_freed(old self)
  @free_any_dying()  // The garbage may have held the last reference to an older object.
  @scheduler.record_collection(generation, end - start, sizes_of(@ledger))
  @is_busy = false
  proof freeing_spares(old self, self, (old self).web())
  Report { checked: end - start, unreachable: end - start - reachable, revived }
}

// Does about `budget` units of a full collection. The steps of one make a round, which covers the
// objects that were there at its first step, and the heap can be used freely between them.
//
// A step passes its budget only to judge one structure whole: a set of linked objects that are
// lost, or that seemed lost because references changed. Inside a cleanup call, this does nothing.
pub fn Heap.collect_step(edit self, budget: Int) -> StepReport {
  require budget >= 1
  claim @suits_cleanup(old self) and @owes_no_calls(old self)

  // All that an outside holder reaches survives, and every count is as exact as it was. This holds
  // whatever the round has made of the heap so far.
  claim @spares(old self, (old self).web()) and @keeps_holders(old self)
  claim @has_only_freed(old self)

  claim if old @is_busy {
    identical(self, old self) and result == StepReport {}
  } else {
    result.is_finished or result.work >= budget
  }

  var report = StepReport {}
  if @is_busy { return report }
  @is_busy = true
  if not @ledger.has_round() { @start_round() }

  while @ledger.has_round() and report.work < budget {
    // Nothing needs to be known of the round, since each structure is judged afresh.
    invariant @is_busy and @ledger.is_settled() and @ledger.has_no_garbage_zones()
    invariant @has_only_collected(old self)  // This is enough for `spares`, below.

    report.work += 1
    ready = @round.advance(edit @ledger, Links { cells: @cells })
    if ready is some(start) { @judge(start, edit report) }
  }

  report.is_finished = not @ledger.has_round()
  if report.is_finished { @scheduler.record_round_end(sizes_of(@ledger)) }
  @is_busy = false
  proof freeing_spares(old self, self, (old self).web())
  report
}
