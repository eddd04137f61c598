import ./example { example }
import ./statement { Statement }
import ./website { halfway_website }

test "the example is the halfway website" {
  expect Statement(History.read(example().source()).project) == Statement(halfway_website())
}

test "each kind of event is replayed in order" {
  file = example()
    .then(`{"payment": 2000.50}`)
    .then(`{"change": {"drop": ["shop", "pages"]}}`)
    .then(`{"refund": 600}`)
  history = History.read(file.source())
  expect history.changes.map(change => change.repricing.new_price()) == [4400]
  expect history.project.schedule.refund_due() == 0.50
}

test "a change is listed even if it leaves the price alone" {
  history = History.read(example().then(`{"change": {}}`).source())
  expect history.changes
    == [PricedChange { change: Change {}, repricing: Repricing { old_price: 8000 } }]
}

test "every task in a report of progress is recorded, even at 0%" {
  source = example().then(`{"progress": {"content": 10, "catalog": 0}}`).source()
  expect History.read(source) fails RefusedEvent {
    index: 2,
    reason: `the task "catalog" is already 50% done`,
  }
}

test "an event that's refused is named by its position" {
  source = example().then(`{"progress": {"design": 90}}`).source()
  expect History.read(source) fails RefusedEvent {
    index: 2,
    reason: `the task "design" is already 100% done`,
  }
}

test "a number that's out of range, or a field that's unknown, is refused" {
  event = each(
    `{"payment": -1}`,
    `{"payment": 0.005}`,
    `{"payment": 1000000000000000.01}`,
    `{"progress": {"content": 101}}`,
    `{"progress": {"content": 10, "content": 20}}`,
    `{"change": {"price": -1}}`,
    `{"change": {"price": 7000.005}}`,
    `{"change": {"dorp": ["shop"]}}`,
  )
  expect History.read(example().then(event).source()) fails json.Error { .. }
}

test "a minimum fee is an amount like any other" {
  minimum = each("-1", "0.005", "1000000000000000.01", "true")
  source = example().with_task_field("checkout", "minimum_fee", minimum).source()
  expect History.read(source) fails json.Error { .. }
}

test "a damaged file is refused or priced, and never panics" (position: u16, new_byte: u8?) {
  var source =
    example().then(`{"change": {"drop": ["shop"], "add": ["booking"]}}`).source().into_bytes()
  index = Int(position) % source.size
  if new_byte is some(byte) { source[index] = byte } else { _ = source.remove(index) }
  history = History.read(source) catch _ { return }
  expect Statement(history.project).revised_price >= 0
}
