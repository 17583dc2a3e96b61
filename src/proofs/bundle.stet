// Proves that one more delivery changes its own slot as the code does, and leaves the others alone,
// and that a survey's parts join into its characters.
part of bundle

spec fn slot_after(slot: Slot, part: Part?) -> Slot {
  match (slot, part) {
    (:empty(:missing), none) => :empty(:damaged)
    (:empty(:missing | :damaged), some(intact)) => :received(intact)
    (:received(earlier), some(intact)) if earlier != intact => :empty(:conflict)
    else => slot
  }
}

proof fn one_slot_changes(before: [Delivery], last: Delivery) {
  spec was = slots_for(before, last.id)
  claim slots_for(before + [last], last.id)
    == was.with_item_at(last.number - 1, slot_after(was[last.number - 1], last.part))
  claim every id: SurveyId {
    id == last.id or slots_for(before + [last], id) == slots_for(before, id)
  }
}

spec fn holds_what_was_sent(
  slot: Slot,
  id: SurveyId,
  number: Int,
  whole: [u8],
  deliveries: [Delivery],
) -> Bool {
  match slot {
    :received(part) =>
      came_intact(id, number, deliveries) and part.characters == message.part_of(whole, number)
    :empty(_) => not came_intact(id, number, deliveries)
  }
}

proof fn parts_join(slots: [Slot], whole: [u8]) {
  require every at, slot in slots { characters_in(slot) == message.part_of(whole, at + 1) }

  claim slots.flat_map(characters_in) == whole[..min(slots.size * 138, whole.size)]

  if slots.size > 0 { parts_join(slots[..slots.size - 1], whole) }
}

proof fn only_its_own_stands_for(bundle: Bundle, id: SurveyId, deliveries: [Delivery]) {
  require is_joined(bundle, deliveries), stands_for(bundle, id, deliveries)
  require has_its_own_code(id, deliveries)

  claim bundle.id == id
}
