// The terms in which the ledger's claims are written. None of this is compiled.

part of ledger

// What the ledger records about one object.
pub spec data Entry { zone: Zone, count: Int, is_cleaned: Bool }

// A vacant slot has no entry.
pub spec fn Ledger.entry(self, slot: Int) -> Entry? {
  zone = try @zone(slot)
  Entry { zone, count: @headers[slot].count, is_cleaned: @headers[slot].is_cleaned }
}

pub spec fn Ledger.zone(self, slot: Int) -> Zone? {
  if 0 <= slot < @headers.size { zone_at(@ends, @headers[slot].position) } else { none }
}

// The number of slots, whether or not they're in use.
pub spec fn Ledger.capacity(self) -> Int { @headers.size }

pub spec fn Ledger.keeps_others(self, before: Ledger, changed: Slot) -> Bool {
  every slot: Slot { slot == changed or @entry(slot) == before.entry(slot) }
}

spec fn zone_at(ends: [Size; zone_count], position: Int) -> Zone? {
  if position < ends[Int(Zone.oldest)] { return :oldest }
  if position < ends[Int(Zone.middle)] { return :middle }
  if position < ends[Int(Zone.cleaned)] { return :cleaned }
  if position < ends[Int(Zone.condemned)] { return :condemned }
  if position < ends[Int(Zone.young)] { return :young }
  none
}

// Each slot that isn't retired is in the order once, where its header says.
spec fn positions_agree(order: [Slot], headers: [Header]) -> Bool {
  (every position, slot in order { slot < headers.size and headers[slot].position == position })
    and every slot, header in headers {
      header.position == retired
        or (header.position < order.size and order[header.position] == slot)
    }
}

spec fn only_moved(before: [Header], after: [Header]) -> Bool {
  after.size == before.size and every slot, header in before {
    after[slot] == Header { ..header, position: after[slot].position }
  }
}

spec fn same_counts(before: [Header], after: [Header]) -> Bool {
  after.size == before.size and every slot, header in before { after[slot].count == header.count }
}

spec fn stays_cleaned(before: [Header], after: [Header]) -> Bool {
  after.size == before.size and every slot, header in before {
    if header.is_cleaned { after[slot].is_cleaned }
  }
}

spec fn others_are_unchanged(before: [Header], after: [Header], changed: Slot) -> Bool {
  after.size >= before.size
    and every slot, header in before { slot == changed or after[slot] == header }
}
