// One survey's parts, as joining.stet leaves them: those that came, and the gaps.
import ./message { Label }

pub data SurveyId { sender: Text, label: Label }

// `text` is the whole message that carried these characters.
pub data Part { characters: List<u8>, text: Text }

// Why a part has to be sent again. It's in conflict if it passed its own check, but disagrees with
// another copy or with the survey's code.
pub type Gap = missing | damaged | conflict
pub type Slot = received(Part) | empty(Gap)

// One survey's parts, with a slot for each.
pub data Bundle { id: SurveyId, slots: List<Slot> }

pub spec fn are_all_received(slots: [Slot]) -> Bool {
  every slot in slots { slot is :received(_) }
}

pub fn Bundle.is_complete(self) -> Bool {
  claim result == are_all_received(@slots)

  @slots.all(slot => slot is :received(_))
}

pub spec fn has_any_intact(slots: [Slot]) -> Bool {
  not every slot in slots { slot is :empty(:missing | :damaged) }
}

// False if only damaged messages tell of this survey, so that it may not exist.
pub fn Bundle.has_arrived(self) -> Bool {
  claim result == has_any_intact(@slots)

  @slots.any(slot => slot is :received(_) | :empty(:conflict))
}

pub spec fn characters_in(slot: Slot) -> [u8] {
  if slot is :received(part) { part.characters } else { [] }
}

pub spec fn characters_before_gap(slots: [Slot]) -> [u8] {
  first_gap = slots.find_where(slot => slot is :empty(_)) else slots.size
  slots[..first_gap].flat_map(characters_in)
}

// Returns the characters before the first gap. Those after it can't be tied to their questions,
// since the missing answers decide which questions were asked.
pub fn Bundle.characters(self) -> List<u8> {
  claim result == characters_before_gap(@slots)

  var characters = List<u8>()
  for slot in @slots {
    :received(part) = slot else break
    characters.extend(part.characters)
  }

  characters
}

pub fn Bundle.messages(self) -> List<Text> {
  claim if are_all_received(@slots) {
    result.size == @slots.size
      and every at, slot in @slots { slot is :received(part) and part.text == result[at] }
  }

  @slots.filter_map(slot => if slot is :received(part) { part.text } else { none })
}

pub data Request { part: Int, gap: Gap }

pub spec fn gaps_in(slots: [Slot]) -> [Request] {
  range_list(0, slots.size)
    .filter_map(at => if slots[at] is :empty(gap) { Request { part: at + 1, gap } } else { none })
}

pub fn Bundle.requests(self) -> List<Request> {
  claim result == gaps_in(@slots)

  // Every part that's lacking is asked for, and no other.
  claim every at, slot in @slots {
    if slot is :empty(gap) { result.has(Request { part: at + 1, gap }) }
  }

  claim every request in result {
    1 <= request.part <= @slots.size and @slots[request.part - 1] == :empty(request.gap)
  }

  var requests = List<Request>()
  for at, slot in @slots {
    if slot is :empty(gap) { requests.push(Request { part: at + 1, gap }) }
  }

  requests
}

pub spec fn is_conflict(slots: [Slot], number: Int) -> Bool {
  1 <= number <= slots.size and slots[number - 1] is :empty(:conflict)
}

pub spec fn has_conflict(bundles: [Bundle], id: SurveyId, number: Int) -> Bool {
  any bundle in bundles { bundle.id == id and is_conflict(bundle.slots, number) }
}

// A part, by its survey and its number.
pub type PartId = (SurveyId, Int)

pub fn parts_in_conflict(bundles: [Bundle]) -> Set<PartId> {
  claim every part: PartId { result.has(part) == has_conflict(bundles, part.0, part.1) }

  var parts = Set<PartId>()
  for bundle in bundles {
    spec before = parts
    for at, slot in bundle.slots {
      invariant every part: PartId {
        is_new = part.0 == bundle.id and is_conflict(bundle.slots[..at], part.1)
        parts.has(part) == (before.has(part) or is_new)
      }

      if slot is :empty(:conflict) { parts.add((bundle.id, at + 1)) }
    }
  }

  parts
}
