// Says what joining has to give, from the list of all the messages that were delivered.
part of joining

// A message that named one part of a survey. `part` is none if the message was damaged.
pub data Delivery { id: SurveyId, number: message.PartNumber, part: Part? }
  where number <= id.label.part_count

pub spec fn Delivery.is_for(self, id: SurveyId, number: Int) -> Bool {
  @id == id and @number == number
}

// What one part's slot has to hold after these deliveries. No other part's or survey's messages
// count, and nor do their order or repeats.
pub spec fn slot_for(deliveries: [Delivery], id: SurveyId, number: Int) -> Slot {
  if every each in deliveries { not each.is_for(id, number) } { return :empty(:missing) }
  intact = deliveries.first_where(each => each.is_for(id, number) and each.part is not none)
  part = intact?.part else return :empty(:damaged)
  if any each in deliveries {
    each.is_for(id, number) and each.part is some(other) and other != part
  } {
    return :empty(:conflict)
  }

  :received(part)
}

pub spec fn slots_for(deliveries: [Delivery], id: SurveyId) -> [Slot] {
  range_list(0, id.label.part_count).map(at => slot_for(deliveries, id, at + 1))
}

pub spec fn has_wrong_code(slots: [Slot], id: SurveyId) -> Bool {
  are_all_received(slots) and message.code_of(characters_before_gap(slots)) != id.label.code
}

pub spec fn are_checked(checked: [Slot], slots: [Slot], id: SurveyId) -> Bool {
  if not has_wrong_code(slots, id) { return checked == slots }
  checked.size == slots.size and every slot in checked { slot is :empty(:conflict) }
}

pub spec fn is_joined(bundle: Bundle, deliveries: [Delivery]) -> Bool {
  are_checked(bundle.slots, slots_for(deliveries, bundle.id), bundle.id)
}

pub spec fn is_mentioned(id: SurveyId, deliveries: [Delivery]) -> Bool {
  any each in deliveries { each.id == id }
}

spec fn is_echo_of(bundle: Bundle, other: Bundle) -> Bool {
  not has_any_intact(bundle.slots)
    and has_any_intact(other.slots)
    and name_of(other.id) == name_of(bundle.id)
}

// A survey that's known only from damaged messages may be another one with a damaged count of
// parts.
pub spec fn stands_for(bundle: Bundle, id: SurveyId, deliveries: [Delivery]) -> Bool {
  if bundle.id == id { return true }
  has_any_intact(bundle.slots)
    and not has_any_intact(slots_for(deliveries, id))
    and bundle.id.sender == id.sender
    and bundle.id.label.edition == id.label.edition
    and bundle.id.label.code == id.label.code
}

// There's one bundle for each survey that was heard of, and each has its own parts in their slots.
pub spec fn are_joined(bundles: [Bundle], deliveries: [Delivery]) -> Bool {
  bundles.all_distinct(bundle => bundle.id)
    and every bundle in bundles {
      is_mentioned(bundle.id, deliveries) and is_joined(bundle, deliveries)
    }
    and every each in deliveries {
      any bundle in bundles { stands_for(bundle, each.id, deliveries) }
    }
}
