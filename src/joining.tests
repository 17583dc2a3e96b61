import ./bundle { Gap }
import ./message { Label }

const parts = ["aaa", "bbb", "ccc"]

fn header(part: message.PartNumber, edition: Int = 1, part_count: Int = 3) -> Header {
  Header { label: Label { edition, code: message.survey_code("aaabbbccc"), part_count }, part }
}

fn Joiner.add(edit self, number: message.PartNumber, characters: Str, sender: Str = "ann") {
  @add_intact(sender, header(number), Part { characters: copy characters.bytes, text: characters })
}

type Position = Int where 0 <= it <= 2
type Step = intact(Position) | damaged(Position)

test "order, repeats and damaged copies make no difference" (steps: List<Step>) {
  var joiner = Joiner()
  for step in steps {
    match step {
      :intact(at) => joiner.add(at + 1, parts[at])
      :damaged(at) => joiner.add_damaged("ann", header(at + 1))
    }
  }

  bundles = joiner.finish()
  expect bundles.size == min(steps.size, 1)
  bundle = bundles.first() else return

  var requests = List<Request>(), characters = ""
  for at in 0..3 {
    if not steps.has(:intact(at)) {
      gap: Gap = if steps.has(:damaged(at)) { :damaged } else { :missing }
      requests.push(Request { part: at + 1, gap })
    } else if requests.is_empty() {
      characters.add(parts[at])
    }
  }

  expect bundle.requests() == requests
  expect bundle.characters() == characters.bytes
  expect bundle.is_complete() == requests.is_empty()
  expect bundle.has_arrived() == (requests.size < 3)
}

test "two senders' parts aren't joined" {
  var joiner = Joiner()
  joiner.add(1, "aaa")
  joiner.add(2, "bbb", sender: "bob")
  expect joiner.finish().map(bundle => bundle.requests().map(it => it.part)) == [[2, 3], [1, 3]]
}

test "neither of two different copies is believed" {
  var joiner = Joiner()
  for at, characters in parts { joiner.add(at + 1, characters) }
  joiner.add(2, "xxx")
  joiner.add(2, "bbb")
  bundle = joiner.finish()[0]
  expect bundle.characters() == "aaa".bytes
  expect bundle.requests() == [Request { part: 2, gap: :conflict }]
}

test "parts that don't add up to the survey's code aren't believed" {
  var joiner = Joiner()
  for at, characters in ["aaa", "xxx", "ccc"] { joiner.add(at + 1, characters) }
  bundle = joiner.finish()[0]
  expect bundle.characters().is_empty() and bundle.has_arrived()
  expect bundle.requests().map(request => request.gap) == [:conflict, :conflict, :conflict]
}

test "a damaged count of parts doesn't make a second survey" {
  var joiner = Joiner()
  joiner.add_damaged("ann", header(2, part_count: 7))
  joiner.add(1, "aaa")
  expect joiner.finish().map(bundle => bundle.id.label.part_count) == [3]
}

test "one sender's surveys keep their own parts, even if only their editions differ" {
  var joiner = Joiner()
  joiner.add(1, "aaa")
  joiner.add_intact("ann", header(2, edition: 7), Part {
    characters: copy "bbb".bytes,
    text: "bbb",
  })

  expect joiner.finish().map(bundle => bundle.requests().map(it => it.part)) == [[2, 3], [1, 3]]
}

test "a damaged survey is requested, even if someone else's with the same code has arrived" {
  var joiner = Joiner()
  joiner.add(1, "aaa", sender: "bob")
  joiner.add_damaged("ann", header(1))
  expect joiner.finish().map(bundle => bundle.requests().map(it => it.part)) == [[2, 3], [1, 2, 3]]
}
