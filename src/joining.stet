// Joins messages into surveys, whatever order they came in and however often. This file is the
// program, in the order in which a message goes through it. The terms in its claims are defined in
// proofs/joining_rules.stet, and what follows from them is proved in proofs/joining.stet.
part proofs/joining_rules, proofs/joining

import ./arrival { Arrival }
import ./bundle {
  Bundle, Part, Request, Slot, SurveyId, are_all_received, characters_before_gap, characters_in,
  has_any_intact, has_conflict, is_conflict,
}
import ./message { Header }

// Returns the surveys in the order in which these arrivals first name them.
pub fn join(arrivals: [Arrival]) -> List<Bundle> {
  var joiner = Joiner()
  for arrival in arrivals { add_message(arrival, edit joiner) }
  joiner.finish()
}

fn add_message(arrival: Arrival, edit joiner: Joiner) {
  // A message is delivered once, for the part that its header names, and only an intact one brings
  // any characters.
  spec before = old joiner.deliveries
  claim before.is_prefix_of(joiner.deliveries)
  claim match message.parse(arrival.text) {
    :intact(header, characters) => joiner.deliveries[before.size..] is [added]
      and is_from(added, arrival.sender, header)
      and added.part is some(part)
      and part.characters == characters
      and part.text == arrival.text
    :damaged(header) => joiner.deliveries[before.size..] is [added]
      and is_from(added, arrival.sender, header)
      and added.part is none
    :unrelated => joiner.deliveries == before
  }

  match arrival.message {
    :intact(header, characters) =>
      joiner.add_intact(arrival.sender, header, Part { characters, text: arrival.text })
    :damaged(header) => joiner.add_damaged(arrival.sender, header)
    :unrelated => {}
  }
}

// `deliveries` is for proofs alone, and lists every message that was delivered.
pub type Joiner {
  slots: Map<SurveyId, List<Slot>> = Map(),
  pub readonly deliveries: ProofOnly<List<Delivery>> = proof_only([]),
}
  claim every each in @deliveries { @slots.has(each.id) }
  claim every id, slots in @slots {
    is_mentioned(id, @deliveries) and slots == slots_for(@deliveries, id)
  }

pub fn Joiner.new() -> Joiner {
  claim result.deliveries.is_empty()

  Joiner {}
}

pub fn Joiner.add_intact(edit self, sender: Str, header: Header, take part: Part) {
  @deliver(sender, header, part)
}

pub fn Joiner.add_damaged(edit self, sender: Str, header: Header) { @deliver(sender, header, none) }

fn Joiner.deliver(edit self, sender: Str, header: Header, take part: Part?) {
  claim @deliveries
    == old @deliveries
      + [Delivery { id: SurveyId { sender, label: header.label }, number: header.part, part }]

  id = SurveyId { sender, label: header.label }
  spec before = @deliveries
  spec delivery = Delivery { id, number: header.part, part }
  edit slots = @slots.get_or_insert(id, List.filled(header.label.part_count, Slot.empty(:missing)))
  prove slots == slots_for(before, id)
  receive(edit slots[header.part - 1], part)
  proof one_slot_changes(before, delivery)
  prove slots == slots_for(before + [delivery], id)
  @deliveries = proof_only(before + [delivery])
}

// `intact` is none if the message was damaged.
fn receive(edit slot: Slot, take intact: Part?) {
  part = take intact else {
    if slot is :empty(:missing) { slot = :empty(:damaged) }
    return
  }

  match slot {
    :received(earlier) => if earlier != part { slot = :empty(:conflict) }
    :empty(:missing | :damaged) => slot = :received(part)
    :empty(:conflict) => {}
  }
}

// Returns the surveys in the order in which they were first heard of.
pub fn Joiner.finish(take self) -> List<Bundle> {
  claim are_joined(result, @deliveries)

  spec entries = @slots.entry_list()
  var bundles = List<Bundle>()
  for id, slots in take @slots { bundles.push(check_code(id, slots)) }
  prove bundles.size == entries.size

  drop_miscounts(edit bundles)
  bundles
}

fn check_code(take id: SurveyId, take slots: List<Slot>) -> Bundle {
  claim result.id == id and are_checked(result.slots, slots, id)
  claim has_any_intact(result.slots) == has_any_intact(slots)

  var bundle = Bundle { id, slots }

  // The code can't show which part is the stranger, so none of them is trusted.
  if bundle.is_complete() and message.survey_code(bundle.characters()) != bundle.id.label.code {
    for edit slot in bundle.slots { slot = :empty(:conflict) }
  }

  bundle
}

// Damage to a survey's count of parts, as when 1/12 is cut to 1/1, doesn't make it a second survey.
// So one that's known only from damaged messages is dropped as a miscount, if an intact message has
// its sender, edition and code. Every name with `miscount` in it is about this one rule.
fn drop_miscounts(edit bundles: List<Bundle>) {
  claim every bundle in bundles { (old bundles).has(bundle) }
  claim every bundle in old bundles {
    any kept in bundles {
      kept == bundle or is_miscount_of(bundle.id, bundle.slots, kept)
    }
  }

  claim if (old bundles).all_distinct(bundle => bundle.id) {
    bundles.all_distinct(bundle => bundle.id)
  }

  var arrived = Set<(Text, Int, Text)>()
  for bundle in bundles {
    invariant every key in arrived {
      any other in bundles {
        has_any_intact(other.slots) and key == miscount_key(other.id)
      }
    }

    if bundle.has_arrived() { arrived.add(miscount_key(bundle.id)) }
  }

  bundles.retain(each => each.has_arrived() or not arrived.has(miscount_key(each.id)))
}

// What a miscount has in common with the real survey, which is all but the count of parts.
fn miscount_key(id: SurveyId) -> (Text, Int, Text) { (id.sender, id.label.edition, id.label.code) }
