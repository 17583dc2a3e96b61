// Joins messages into surveys, whatever order they came in and however often.
part proofs/bundle

import ./message { Header, Label }

pub data SurveyId { sender: Text, label: Label }

// What the reports call a survey. It leaves out the count of parts, which the characters decide.
fn SurveyId.name(self) -> (Text, Int, Text) { (@sender, @label.edition, @label.code) }

// `text` is the whole message that carried these characters.
pub data Part { characters: List<u8>, text: Text }

// Why a part has to be sent again. It's in conflict if it passed its own check, but disagrees with
// another copy or with the survey's code.
pub type Gap = missing | damaged | conflict
pub type Slot = received(Part) | empty(Gap)

// One survey's parts, with a slot for each.
pub data Bundle { id: SurveyId, slots: List<Slot> }

// `intact` is none if the message was damaged.
fn Slot.receive(edit self, take intact: Part?) {
  part = take intact else {
    if self is :empty(:missing) { self = :empty(:damaged) }
    return
  }

  match self {
    :received(earlier) => if earlier != part { self = :empty(:conflict) }
    :empty(:missing | :damaged) => self = :received(part)
    :empty(:conflict) => {}
  }
}

pub spec fn are_all_received(slots: [Slot]) -> Bool {
  every slot in slots { slot is :received(_) }
}

pub fn Bundle.is_complete(self) -> Bool {
  claim result == are_all_received(@slots)

  @slots.all(slot => slot is :received(_))
}

pub spec fn has_any_intact(slots: [Slot]) -> Bool {
  not every slot in slots { slot is :empty(:missing | :damaged) }
}

// False if only damaged messages tell of this survey, so that it may not exist.
pub fn Bundle.has_arrived(self) -> Bool {
  claim result == has_any_intact(@slots)

  @slots.any(slot => slot is :received(_) | :empty(:conflict))
}

spec fn characters_in(slot: Slot) -> [u8] {
  if slot is :received(part) { part.characters } else { [] }
}

pub spec fn characters_before_gap(slots: [Slot]) -> [u8] {
  first_gap = slots.find_where(slot => slot is :empty(_)) else slots.size
  slots[..first_gap].flat_map(characters_in)
}

// Returns the characters before the first gap. Those after it can't be tied to their questions,
// since the missing answers decide which questions were asked.
pub fn Bundle.characters(self) -> List<u8> {
  claim result == characters_before_gap(@slots)

  var characters = List<u8>()
  for slot in @slots {
    :received(part) = slot else break
    characters.extend(part.characters)
  }

  characters
}

pub fn Bundle.messages(self) -> List<Text> {
  claim if are_all_received(@slots) {
    result.size == @slots.size
      and every at, slot in @slots { slot is :received(part) and part.text == result[at] }
  }

  @slots.filter_map(slot => if slot is :received(part) { part.text } else { none })
}

pub data Request { part: Int, gap: Gap }

pub spec fn gaps_in(slots: [Slot]) -> [Request] {
  range_list(0, slots.size)
    .filter_map(at => if slots[at] is :empty(gap) { Request { part: at + 1, gap } } else { none })
}

pub fn Bundle.requests(self) -> List<Request> {
  claim result == gaps_in(@slots)

  // Every part that's lacking is asked for, and no other.
  claim every at, slot in @slots {
    if slot is :empty(gap) { result.has(Request { part: at + 1, gap }) }
  }

  claim every request in result {
    1 <= request.part <= @slots.size and @slots[request.part - 1] == :empty(request.gap)
  }

  var requests = List<Request>()
  for at, slot in @slots {
    if slot is :empty(gap) { requests.push(Request { part: at + 1, gap }) }
  }

  requests
}

spec fn is_conflict(slots: [Slot], number: Int) -> Bool {
  1 <= number <= slots.size and slots[number - 1] is :empty(:conflict)
}

pub spec fn has_conflict(bundles: [Bundle], id: SurveyId, number: Int) -> Bool {
  any bundle in bundles { bundle.id == id and is_conflict(bundle.slots, number) }
}

// A part, by its survey and its number.
pub type PartId = (SurveyId, Int)

pub fn parts_in_conflict(bundles: [Bundle]) -> Set<PartId> {
  claim every part: PartId { result.has(part) == has_conflict(bundles, part.0, part.1) }

  var parts = Set<PartId>()
  for bundle in bundles {
    spec before = parts
    for at, slot in bundle.slots {
      invariant every part: PartId {
        is_new = part.0 == bundle.id and is_conflict(bundle.slots[..at], part.1)
        parts.has(part) == (before.has(part) or is_new)
      }

      if slot is :empty(:conflict) { parts.add((bundle.id, at + 1)) }
    }
  }

  parts
}

// A message that named one part of a survey. `part` is none if the message was damaged.
pub data Delivery { id: SurveyId, number: message.PartNumber, part: Part? }
  where number <= id.label.part_count

pub spec fn Delivery.is_for(self, id: SurveyId, number: Int) -> Bool {
  @id == id and @number == number
}

// What one part's slot has to hold after these deliveries. No other part's or survey's messages
// count, and nor do their order or repeats.
pub spec fn slot_for(deliveries: [Delivery], id: SurveyId, number: Int) -> Slot {
  if every each in deliveries { not each.is_for(id, number) } { return :empty(:missing) }
  intact = deliveries.first_where(each => each.is_for(id, number) and each.part is not none)
  part = intact?.part else return :empty(:damaged)
  if any each in deliveries {
    each.is_for(id, number) and each.part is some(other) and other != part
  } {
    return :empty(:conflict)
  }

  :received(part)
}

pub spec fn slots_for(deliveries: [Delivery], id: SurveyId) -> [Slot] {
  range_list(0, id.label.part_count).map(at => slot_for(deliveries, id, at + 1))
}

pub spec fn has_wrong_code(slots: [Slot], id: SurveyId) -> Bool {
  are_all_received(slots) and message.code_of(characters_before_gap(slots)) != id.label.code
}

pub spec fn are_checked(checked: [Slot], slots: [Slot], id: SurveyId) -> Bool {
  if not has_wrong_code(slots, id) { return checked == slots }
  checked.size == slots.size and every slot in checked { slot is :empty(:conflict) }
}

pub spec fn is_joined(bundle: Bundle, deliveries: [Delivery]) -> Bool {
  are_checked(bundle.slots, slots_for(deliveries, bundle.id), bundle.id)
}

pub spec fn is_mentioned(id: SurveyId, deliveries: [Delivery]) -> Bool {
  any each in deliveries { each.id == id }
}

// A survey that's known only from damaged messages may be another one with a damaged count of
// parts.
pub spec fn stands_for(bundle: Bundle, id: SurveyId, deliveries: [Delivery]) -> Bool {
  if bundle.id == id { return true }
  has_any_intact(bundle.slots)
    and not has_any_intact(slots_for(deliveries, id))
    and bundle.id.sender == id.sender
    and bundle.id.label.edition == id.label.edition
    and bundle.id.label.code == id.label.code
}

// There's one bundle for each survey that was heard of, and each has its own parts in their slots.
pub spec fn are_joined(bundles: [Bundle], deliveries: [Delivery]) -> Bool {
  bundles.all_distinct(bundle => bundle.id)
    and every bundle in bundles {
      is_mentioned(bundle.id, deliveries) and is_joined(bundle, deliveries)
    }
    and every each in deliveries {
      any bundle in bundles { stands_for(bundle, each.id, deliveries) }
    }
}

pub type Joiner {
  slots: Map<SurveyId, List<Slot>> = Map(),
  pub readonly deliveries: ProofOnly<List<Delivery>> = proof_only([]),
}
  claim every each in @deliveries { @slots.has(each.id) }
  claim every id, slots in @slots {
    is_mentioned(id, @deliveries) and slots == slots_for(@deliveries, id)
  }

pub fn Joiner.new() -> Joiner {
  claim result.deliveries.is_empty()

  Joiner {}
}

fn Joiner.deliver(edit self, sender: Str, header: Header, take part: Part?) {
  claim @deliveries
    == old @deliveries
      + [Delivery { id: SurveyId { sender, label: header.label }, number: header.part, part }]

  id = SurveyId { sender, label: header.label }
  spec before = @deliveries
  spec delivery = Delivery { id, number: header.part, part }
  edit slots = @slots.get_or_insert(id, List.filled(header.label.part_count, Slot.empty(:missing)))
  prove slots == slots_for(before, id)
  slots[header.part - 1].receive(part)
  proof one_slot_changes(before, delivery)
  prove slots == slots_for(before + [delivery], id)
  @deliveries = proof_only(before + [delivery])
}

pub fn Joiner.add_intact(edit self, sender: Str, header: Header, take part: Part) {
  @deliver(sender, header, part)
}

pub fn Joiner.add_damaged(edit self, sender: Str, header: Header) { @deliver(sender, header, none) }

fn check_code(take id: SurveyId, take slots: List<Slot>) -> Bundle {
  claim result.id == id and are_checked(result.slots, slots, id)
  claim has_any_intact(result.slots) == has_any_intact(slots)

  var bundle = Bundle { id, slots }

  // The code can't show which part is the stranger, so none of them is trusted.
  if bundle.is_complete() and message.survey_code(bundle.characters()) != bundle.id.label.code {
    for edit slot in bundle.slots { slot = :empty(:conflict) }
  }

  bundle
}

spec fn is_echo_of(bundle: Bundle, other: Bundle) -> Bool {
  not has_any_intact(bundle.slots)
    and has_any_intact(other.slots)
    and other.id.name() == bundle.id.name()
}

// Damage to a known survey's count of parts, as when 1/12 is cut to 1/1, doesn't make it a second
// survey.
fn drop_echoes(edit bundles: List<Bundle>) {
  claim every bundle in bundles { (old bundles).has(bundle) }
  claim every bundle in old bundles {
    any kept in bundles { kept == bundle or is_echo_of(bundle, kept) }
  }

  claim if (old bundles).all_distinct(bundle => bundle.id) {
    bundles.all_distinct(bundle => bundle.id)
  }

  var arrived = Set<(Text, Int, Text)>()
  for bundle in bundles {
    invariant every key in arrived {
      any other in bundles { has_any_intact(other.slots) and key == other.id.name() }
    }

    if bundle.has_arrived() { arrived.add(bundle.id.name()) }
  }

  bundles.retain(each => each.has_arrived() or not arrived.has(each.id.name()))
}

// Returns the surveys in the order in which they were first heard of.
pub fn Joiner.finish(take self) -> List<Bundle> {
  claim are_joined(result, @deliveries)

  spec entries = @slots.entry_list()
  var bundles = List<Bundle>()
  for id, slots in take @slots { bundles.push(check_code(id, slots)) }
  prove bundles.size == entries.size

  drop_echoes(edit bundles)
  bundles
}

// A survey holds no part that didn't come intact from its own sender, under its own label and
// number. Each part that didn't is requested.
pub proof fn a_part_came_or_is_requested(bundle: Bundle, deliveries: [Delivery], number: Int) {
  require is_joined(bundle, deliveries), 1 <= number <= bundle.id.label.part_count

  claim match bundle.slots[number - 1] {
    :received(part) => any each in deliveries {
      each.is_for(bundle.id, number) and each.part == part
    }
    :empty(gap) => bundle.requests().has(Request { part: number, gap })
  }
}

// No intact message is dropped in silence. Its part is in its survey, or else is in conflict.
pub proof fn a_part_is_used_or_in_conflict(
  bundles: [Bundle],
  deliveries: [Delivery],
  delivery: Delivery,
) {
  require are_joined(bundles, deliveries), deliveries.has(delivery)

  claim if delivery.part is some(part) {
    has_conflict(bundles, delivery.id, delivery.number) or any bundle in bundles {
      bundle.id == delivery.id and bundle.slots[delivery.number - 1] == :received(part)
    }
  }

  part = delivery.part else return
  slot = slots_for(deliveries, delivery.id)[delivery.number - 1]
  prove slot == :received(part) or slot is :empty(:conflict)
  bundle = bundles.first_where(each => stands_for(each, delivery.id, deliveries)) else return
  prove bundle.id == delivery.id
  prove bundle.slots[delivery.number - 1] == :received(part)
    or is_conflict(bundle.slots, delivery.number)
}

// True if the intact messages with this id are all ones that a phone wrote for these characters.
// Any of them may be missing, repeated or damaged, and other ids' may hold anything.
pub spec fn were_sent(id: SurveyId, whole: [u8], deliveries: [Delivery]) -> Bool {
  message.is_label_of(id.label, whole) and every each in deliveries {
    if each.id == id and each.part is some(part) {
      part.characters == message.part_of(whole, each.number)
        and part.text
          == message.spell_message(Header { label: id.label, part: each.number }, part.characters)
    }
  }
}

pub spec fn came_intact(id: SurveyId, number: Int, deliveries: [Delivery]) -> Bool {
  any each in deliveries { each.is_for(id, number) and each.part is not none }
}

pub spec fn all_came_intact(id: SurveyId, deliveries: [Delivery]) -> Bool {
  every at in 0..id.label.part_count { came_intact(id, at + 1, deliveries) }
}

// True if no intact message has this survey's sender, edition and code but another count of parts,
// as none does unless two different surveys have the same code.
pub spec fn has_its_own_code(id: SurveyId, deliveries: [Delivery]) -> Bool {
  every each in deliveries {
    if each.part is not none
        and each.id.sender == id.sender
        and each.id.label.edition == id.label.edition
        and each.id.label.code == id.label.code {
      each.id == id
    }
  }
}

// No survey is forgotten. Once any message has named it, each part that hasn't come intact is
// requested, whatever else has arrived.
pub proof fn a_lacking_part_is_requested(
  bundles: [Bundle],
  deliveries: [Delivery],
  id: SurveyId,
  number: Int,
) {
  require are_joined(bundles, deliveries), is_mentioned(id, deliveries)
  require has_its_own_code(id, deliveries)
  require 1 <= number <= id.label.part_count, not came_intact(id, number, deliveries)

  claim any bundle in bundles {
    bundle.id == id and any request in bundle.requests() { request.part == number }
  }

  bundle = bundles.first_where(each => stands_for(each, id, deliveries)) else return
  only_its_own_stands_for(bundle, id, deliveries)
  a_part_came_or_is_requested(bundle, deliveries, number)
}

// What's joined is the start of what was sent, and is all of it just when every part came intact.
pub proof fn joins_what_was_sent(bundle: Bundle, deliveries: [Delivery], whole: [u8]) {
  require is_joined(bundle, deliveries), were_sent(bundle.id, whole, deliveries)

  spec joined = characters_before_gap(bundle.slots)
  claim joined.is_prefix_of(whole) and (joined == whole) == are_all_received(bundle.slots)
  claim are_all_received(bundle.slots) == all_came_intact(bundle.id, deliveries)
  claim every at, slot in bundle.slots {
    (slot is :received(_)) == came_intact(bundle.id, at + 1, deliveries)
  }

  slots = slots_for(deliveries, bundle.id)
  prove every at, slot in slots {
    holds_what_was_sent(slot, bundle.id, at + 1, whole, deliveries)
  }

  first_gap = slots.find_where(slot => slot is :empty(_)) else slots.size
  parts_join(slots[..first_gap], whole)
  prove not has_wrong_code(slots, bundle.id)
}
