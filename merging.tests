test "moving every second stamp leaves alone the slots that a merge still needs" {
  to = 2
  for from in [2, 3, 4, 5, 11, 40] {
    for count in 0..70 {
      var slots = List.filled_by(from + 2 * count + spare_slots, slot => u16(slot))
      move_alternate(edit slots, from, to, count)
      for slot, stamp in slots {
        if to <= slot < to + count { expect stamp == from + 2 * (slot - to) }
        if slot < to or slot >= to + 2 * count - 1 { expect stamp == slot }
      }
    }
  }
}

// Each bee's stamp is its number, so a slot's rank says what it should hold.
test "a merge of any number of bees leaves each bucket's newest in its slot" {
  plan = Layout(1000, each(2, 3, 7, 20, 100))
  for unmerged in 1..=130 {
    var slots = List.filled(plan.slots + unmerged + spare_slots, u32(0))
    var bees = 0
    while bees + unmerged <= plan.window {
      for i in 0..unmerged { slots[plan.slots + i] = u32(bees + i + 1) }
      merge_levels(
        edit slots,
        plan,
        unmerged,
        bees,
        bees + unmerged,
        proof_only(History { now: 0, times: [] }),
      )
      bees += unmerged
      for depth in 0..=plan.depth_of(bees - 1, bees) {
        expect slots[plan.slots - 1 - depth] == bees - plan.rank_at(depth, bees)
      }
    }
  }
}
