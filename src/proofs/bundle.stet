// Proves that one more delivery changes its own slot as the code does, and leaves the others alone,
// and that a survey's parts join into its characters.
part of bundle

spec fn slot_after(slot: Slot, part: Part?) -> Slot {
  match (slot, part) {
    (:empty(:missing), none) => :empty(:damaged)
    (:empty(:missing | :damaged), some(intact)) => :received(intact)
    (:received(earlier), some(intact)) if earlier != intact => :empty(:conflict)
    else => slot
  }
}

spec fn changes_rightly(before: [Delivery], last: Delivery, id: SurveyId, number: Int) -> Bool {
  was = slot_for(before, id, number)
  slot_for(before + [last], id, number)
    == if last.is_for(id, number) { slot_after(was, last.part) } else { was }
}

proof fn slot_changes(before: [Delivery], last: Delivery, id: SurveyId, number: Int) {
  claim changes_rightly(before, last, id, number)
}

proof fn one_slot_changes(before: [Delivery], last: Delivery) {
  spec was = slots_for(before, last.id)
  claim slots_for(before + [last], last.id)
    == was.with_item_at(last.number - 1, slot_after(was[last.number - 1], last.part))
  claim every id: SurveyId {
    id == last.id or slots_for(before + [last], id) == slots_for(before, id)
  }

  prove every id: SurveyId {
    every at in 0..id.label.part_count { changes_rightly(before, last, id, at + 1) }
  } by {
    slot_changes(before, last, id, at + 1)
  }
}

spec fn holds_what_was_sent(
  slot: Slot,
  id: SurveyId,
  number: Int,
  whole: [u8],
  deliveries: [Delivery],
) -> Bool {
  match slot {
    :received(part) =>
      came_intact(id, number, deliveries) and part.characters == message.part_of(whole, number)
    :empty(_) => not came_intact(id, number, deliveries)
  }
}

proof fn slot_holds_what_was_sent(id: SurveyId, number: Int, whole: [u8], deliveries: [Delivery]) {
  require were_sent(id, whole, deliveries)

  claim holds_what_was_sent(slot_for(deliveries, id, number), id, number, whole, deliveries)
}

proof fn parts_join(slots: [Slot], whole: [u8]) {
  require every at, slot in slots { characters_in(slot) == message.part_of(whole, at + 1) }

  claim slots.flat_map(characters_in) == whole[..min(slots.size * 138, whole.size)]

  if slots.size > 0 { parts_join(slots[..slots.size - 1], whole) }
}
