// Joins messages into surveys, whatever order they came in and however often.
import ./message { Header, Label }

pub data SurveyId { sender: Text, label: Label }

// `text` is the whole message that carried these characters.
pub data Part { characters: List<u8>, text: Text }

// Why a part has to be sent again. It's in conflict if it passed its own check, but disagrees with
// another copy or with the survey's code.
pub type Gap = missing | damaged | conflict
pub type Slot = received(Part) | empty(Gap)

// One survey's parts, with a slot for each.
pub data Bundle { id: SurveyId, slots: List<Slot> }

fn Slot.receive(edit self, take part: Part) {
  match self {
    :received(earlier) => if earlier != part { self = :empty(:conflict) }
    :empty(:missing | :damaged) => self = :received(part)
    :empty(:conflict) => {}
  }
}

pub fn Bundle.is_complete(self) -> Bool { @slots.all(slot => slot is :received(_)) }

// False if only damaged messages tell of this survey, so that it may not exist.
pub fn Bundle.has_arrived(self) -> Bool {
  @slots.any(slot => slot is :received(_) | :empty(:conflict))
}

spec fn characters_in(slot: Slot) -> [u8] {
  if slot is :received(part) { part.characters } else { [] }
}

// Returns the characters before the first gap. Those after it can't be tied to their questions,
// since the missing answers decide which questions were asked.
pub fn Bundle.characters(self) -> List<u8> {
  spec first_gap = @slots.find_where(slot => slot is :empty(_)) else @slots.size
  claim result == @slots[..first_gap].flat_map(characters_in)

  var characters = List<u8>()
  for slot in @slots {
    :received(part) = slot else break
    characters.extend(part.characters)
  }

  characters
}

pub fn Bundle.messages(self) -> List<Text> {
  @slots.filter_map(slot => if slot is :received(part) { part.text } else { none })
}

pub data Request { part: Int, gap: Gap }

pub fn Bundle.requests(self) -> List<Request> {
  // Every part that's lacking is asked for, and no other.
  claim every at, slot in @slots {
    if slot is :empty(gap) { result.has(Request { part: at + 1, gap }) }
  }

  claim every request in result {
    1 <= request.part <= @slots.size and @slots[request.part - 1] == :empty(request.gap)
  }

  var requests = List<Request>()
  for at, slot in @slots {
    if slot is :empty(gap) { requests.push(Request { part: at + 1, gap }) }
  }

  requests
}

pub type Joiner { slots: Map<SurveyId, List<Slot>> = Map() }

pub fn Joiner.new() -> Joiner { Joiner {} }

fn Joiner.slot(edit self, sender: Str, header: Header) -> edit Slot {
  id = SurveyId { sender, label: header.label }
  @slots.get_or_insert(id, List.filled(header.label.part_count, Slot.empty(:missing)))[header.part
    - 1]
}

pub fn Joiner.add_intact(edit self, sender: Str, header: Header, take part: Part) {
  @slot(sender, header).receive(part)
}

pub fn Joiner.add_damaged(edit self, sender: Str, header: Header) {
  edit slot = @slot(sender, header)
  if slot is :empty(:missing) { slot = :empty(:damaged) }
}

// Returns the surveys in the order in which they were first heard of.
pub fn Joiner.finish(take self) -> List<Bundle> {
  var bundles = List<Bundle>(), arrived = Set<(Text, Text)>()
  for id, slots in take @slots {
    var bundle = Bundle { id, slots }

    // The code can't show which part is the stranger, so none of them is trusted.
    if bundle.is_complete() and message.survey_code(bundle.characters()) != bundle.id.label.code {
      for edit slot in bundle.slots { slot = :empty(:conflict) }
    }

    if bundle.has_arrived() { arrived.add((bundle.id.sender, bundle.id.label.code)) }
    bundles.push(bundle)
  }

  // Damage to a known survey's edition or count of parts doesn't make it a second survey.
  bundles.retain(
    each => each.has_arrived() or not arrived.has((each.id.sender, each.id.label.code))
  )
  bundles
}
