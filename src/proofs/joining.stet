// Proves what joining_rules.stet means for a survey: no part is made up, dropped in silence or
// forgotten, and what's joined is what was sent. The lemmas come after those four theorems.
part of joining

// A survey holds no part that didn't come intact from its own sender, under its own label and
// number. Each part that didn't is requested.
pub proof fn a_part_came_or_is_requested(bundle: Bundle, deliveries: [Delivery], number: Int) {
  require is_joined(bundle, deliveries), 1 <= number <= bundle.id.label.part_count

  claim match bundle.slots[number - 1] {
    :received(part) => any each in deliveries {
      each.is_for(bundle.id, number) and each.part == part
    }
    :empty(gap) => bundle.requests().has(Request { part: number, gap })
  }
}

// No intact message is dropped in silence. Its part is in its survey, or else is in conflict.
pub proof fn a_part_is_used_or_in_conflict(
  bundles: [Bundle],
  deliveries: [Delivery],
  delivery: Delivery,
) {
  require are_joined(bundles, deliveries), deliveries.has(delivery)

  claim if delivery.part is some(part) {
    has_conflict(bundles, delivery.id, delivery.number) or any bundle in bundles {
      bundle.id == delivery.id and bundle.slots[delivery.number - 1] == :received(part)
    }
  }

  part = delivery.part else return
  slot = slots_for(deliveries, delivery.id)[delivery.number - 1]
  prove slot == :received(part) or slot is :empty(:conflict)
  bundle =
    bundles.first_where(each => is_own_or_miscount(each, delivery.id, deliveries)) else return
  prove bundle.id == delivery.id
  prove bundle.slots[delivery.number - 1] == :received(part)
    or is_conflict(bundle.slots, delivery.number)
}

// True if the intact messages with this id are all ones that a phone wrote for these characters.
// Any of them may be missing, repeated or damaged, and other ids' may hold anything.
pub spec fn were_sent(id: SurveyId, whole: [u8], deliveries: [Delivery]) -> Bool {
  message.is_label_of(id.label, whole) and every each in deliveries {
    if each.id == id and each.part is some(part) {
      part.characters == message.part_of(whole, each.number)
        and part.text
          == message.spell_message(Header { label: id.label, part: each.number }, part.characters)
    }
  }
}

pub spec fn came_intact(id: SurveyId, number: Int, deliveries: [Delivery]) -> Bool {
  any each in deliveries { each.is_for(id, number) and each.part is not none }
}

pub spec fn all_came_intact(id: SurveyId, deliveries: [Delivery]) -> Bool {
  every at in 0..id.label.part_count { came_intact(id, at + 1, deliveries) }
}

// No survey is forgotten. Once any message has named it, each part that hasn't come intact is
// requested, whatever else has arrived.
pub proof fn a_lacking_part_is_requested(
  bundles: [Bundle],
  deliveries: [Delivery],
  id: SurveyId,
  number: Int,
) {
  require are_joined(bundles, deliveries), is_mentioned(id, deliveries)
  require cannot_be_miscount(id, deliveries)
  require 1 <= number <= id.label.part_count, not came_intact(id, number, deliveries)

  claim any bundle in bundles {
    bundle.id == id and any request in bundle.requests() { request.part == number }
  }

  bundle = bundles.first_where(each => is_own_or_miscount(each, id, deliveries)) else return
  no_miscount_means_own(bundle, id, deliveries)
  a_part_came_or_is_requested(bundle, deliveries, number)
}

// What's joined is the start of what was sent, and is all of it just when every part came intact.
pub proof fn joins_what_was_sent(bundle: Bundle, deliveries: [Delivery], whole: [u8]) {
  require is_joined(bundle, deliveries), were_sent(bundle.id, whole, deliveries)

  spec joined = characters_before_gap(bundle.slots)
  claim joined.is_prefix_of(whole) and (joined == whole) == are_all_received(bundle.slots)
  claim are_all_received(bundle.slots) == all_came_intact(bundle.id, deliveries)
  claim every at, slot in bundle.slots {
    (slot is :received(_)) == came_intact(bundle.id, at + 1, deliveries)
  }

  slots = slots_for(deliveries, bundle.id)
  prove every at, slot in slots {
    holds_what_was_sent(slot, bundle.id, at + 1, whole, deliveries)
  }

  first_gap = slots.find_where(slot => slot is :empty(_)) else slots.size
  parts_join(slots[..first_gap], whole)
  prove not has_wrong_code(slots, bundle.id)
}

spec fn slot_after(slot: Slot, part: Part?) -> Slot {
  match (slot, part) {
    (:empty(:missing), none) => :empty(:damaged)
    (:empty(:missing | :damaged), some(intact)) => :received(intact)
    (:received(earlier), some(intact)) if earlier != intact => :empty(:conflict)
    else => slot
  }
}

// One more delivery changes its own slot as the code does, and leaves the others alone.
proof fn one_slot_changes(before: [Delivery], last: Delivery) {
  spec was = slots_for(before, last.id)
  claim slots_for(before + [last], last.id)
    == was.with_item_at(last.number - 1, slot_after(was[last.number - 1], last.part))
  claim every id: SurveyId {
    id == last.id or slots_for(before + [last], id) == slots_for(before, id)
  }
}

spec fn holds_what_was_sent(
  slot: Slot,
  id: SurveyId,
  number: Int,
  whole: [u8],
  deliveries: [Delivery],
) -> Bool {
  match slot {
    :received(part) =>
      came_intact(id, number, deliveries) and part.characters == message.part_of(whole, number)
    :empty(_) => not came_intact(id, number, deliveries)
  }
}

proof fn parts_join(slots: [Slot], whole: [u8]) {
  require every at, slot in slots { characters_in(slot) == message.part_of(whole, at + 1) }

  claim slots.flat_map(characters_in) == whole[..min(slots.size * 138, whole.size)]

  if slots.size > 0 { parts_join(slots[..slots.size - 1], whole) }
}

proof fn no_miscount_means_own(bundle: Bundle, id: SurveyId, deliveries: [Delivery]) {
  require is_joined(bundle, deliveries), is_own_or_miscount(bundle, id, deliveries)
  require cannot_be_miscount(id, deliveries)

  claim bundle.id == id
}
