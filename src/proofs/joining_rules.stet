// Says what joining has to give, from the list of all the messages that were delivered.
part of joining

// A message that named one part of a survey. `part` is none if the message was damaged.
pub data Delivery { id: SurveyId, number: message.PartNumber, part: Part? }
  where number <= id.label.part_count

spec fn is_from(delivery: Delivery, sender: Str, header: Header) -> Bool {
  delivery.id.sender == sender
    and delivery.id.label == header.label
    and delivery.number == header.part
}

pub spec fn Delivery.is_for(self, id: SurveyId, number: Int) -> Bool {
  @id == id and @number == number
}

// What one part's slot has to hold after these deliveries. No other part's or survey's messages
// count, and nor do their order or repeats.
pub spec fn slot_for(deliveries: [Delivery], id: SurveyId, number: Int) -> Slot {
  if every each in deliveries { not each.is_for(id, number) } { return :empty(:missing) }
  intact = deliveries.first_where(each => each.is_for(id, number) and each.part is not none)
  part = intact?.part else return :empty(:damaged)
  if any each in deliveries {
    each.is_for(id, number) and each.part is some(other) and other != part
  } {
    return :empty(:conflict)
  }

  :received(part)
}

pub spec fn slots_for(deliveries: [Delivery], id: SurveyId) -> [Slot] {
  range_list(0, id.label.part_count).map(at => slot_for(deliveries, id, at + 1))
}

pub spec fn has_wrong_code(slots: [Slot], id: SurveyId) -> Bool {
  are_all_received(slots) and message.code_of(characters_before_gap(slots)) != id.label.code
}

pub spec fn are_checked(checked: [Slot], slots: [Slot], id: SurveyId) -> Bool {
  if not has_wrong_code(slots, id) { return checked == slots }
  checked.size == slots.size and every slot in checked { slot is :empty(:conflict) }
}

pub spec fn is_joined(bundle: Bundle, deliveries: [Delivery]) -> Bool {
  are_checked(bundle.slots, slots_for(deliveries, bundle.id), bundle.id)
}

pub spec fn is_mentioned(id: SurveyId, deliveries: [Delivery]) -> Bool {
  any each in deliveries { each.id == id }
}

// There's one bundle for each survey that was heard of, and each has its own parts in their slots.
pub spec fn are_joined(bundles: [Bundle], deliveries: [Delivery]) -> Bool {
  bundles.all_distinct(bundle => bundle.id)
    and every bundle in bundles {
      is_mentioned(bundle.id, deliveries) and is_joined(bundle, deliveries)
    }
    and every each in deliveries {
      any bundle in bundles { is_own_or_miscount(bundle, each.id, deliveries) }
    }
}

// The rest is about miscounts, which `drop_miscounts` explains. They're the only surveys that are
// heard of and get no bundle.
spec fn match_but_for_count(a: SurveyId, b: SurveyId) -> Bool {
  a.sender == b.sender and a.label.edition == b.label.edition and a.label.code == b.label.code
}

// True if the survey that has this id and these slots is taken for `real` with its count damaged.
spec fn is_miscount_of(id: SurveyId, slots: [Slot], real: Bundle) -> Bool {
  not has_any_intact(slots) and has_any_intact(real.slots) and match_but_for_count(id, real.id)
}

// True if the id is the bundle's own, or a miscount of it.
pub spec fn is_own_or_miscount(bundle: Bundle, id: SurveyId, deliveries: [Delivery]) -> Bool {
  bundle.id == id or is_miscount_of(id, slots_for(deliveries, id), bundle)
}

// True if no intact message has this survey's sender, edition and code but another count of parts,
// as none does unless two different surveys have the same code.
pub spec fn cannot_be_miscount(id: SurveyId, deliveries: [Delivery]) -> Bool {
  every each in deliveries {
    if each.part is not none and match_but_for_count(each.id, id) { each.id == id }
  }
}
