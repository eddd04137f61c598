import ./statement { Statement }
import ./website { halfway_website }

const example: [u8] = embed "../examples/website.json"

fn example_and(events: Str) -> List<u8> { example.replace("50}}", "50}}, {events}") }

test "the example is the halfway website" {
  expect Statement(History.read(example).project) == Statement(halfway_website())
}

test "each kind of event is replayed in order" {
  history = History.read(
    example_and(`{"payment": 2000.50}, {"change": {"drop": ["shop", "pages"]}}, {"refund": 600}`)
  )
  expect history.changes.map(change => change.repricing.new_price()) == [4400]
  expect history.project.schedule.refund_due() == 0.50
}

test "a change is listed even if it leaves the price alone" {
  history = History.read(example_and(`{"change": {}}`))
  expect history.changes
    == [PricedChange { change: Change {}, repricing: Repricing { old_price: 8000 } }]
}

test "every task in a report of progress is recorded, even at 0%" {
  source = example_and(`{"progress": {"content": 10, "catalog": 0}}`)
  expect History.read(source) fails RefusedEvent {
    index: 2,
    reason: `the task "catalog" is already 50% done`,
  }
}

test "an event that's refused is named by its position" {
  expect History.read(example_and(`{"progress": {"design": 90}}`)) fails RefusedEvent {
    index: 2,
    reason: `the task "design" is already 100% done`,
  }
}

test "a number that's out of range, or a field that's unknown, is refused" {
  event = each(
    `{"payment": -1}`,
    `{"payment": 0.005}`,
    `{"payment": 1000000000000000.01}`,
    `{"progress": {"content": 101}}`,
    `{"progress": {"content": 10, "content": 20}}`,
    `{"change": {"price": -1}}`,
    `{"change": {"price": 7000.005}}`,
    `{"change": {"dorp": ["shop"]}}`,
  )
  expect History.read(example_and(event)) fails json.Error { .. }
}

test "a minimum fee is an amount like any other" {
  minimum = each("-1", "0.005", "1000000000000000.01", "true")
  source = example.replace(`"name": "checkout"`, `"name": "checkout", "minimum_fee": ` + minimum)
  expect History.read(source) fails json.Error { .. }
}

test "a damaged file is refused or priced, and never panics" (position: u16, new_byte: u8?) {
  var source = example_and(`{"change": {"drop": ["shop"], "add": ["booking"]}}`)
  index = Int(position) % source.size
  if new_byte is some(byte) { source[index] = byte } else { _ = source.remove(index) }
  history = History.read(source) catch _ { return }
  expect Statement(history.project).revised_price >= 0
}
