// Writes a project's statement as text for people, or as JSON for programs.
import json { Json }
import printf
import unicode
import ./ledger { Repricing }
import ./money { Money }
import ./project { Change }
import ./project_file { History, PricedChange }
import ./statement { Statement }

data JsonReport is Json { changes: List<JsonChange>, statement: Statement }
data JsonChange { change: Change, repricing: Repricing, new_price: Money }

pub fn as_json(history: History) -> Text {
  changes = history.changes.map(priced => JsonChange {
    change: priced.change,
    repricing: priced.repricing,
    new_price: priced.repricing.new_price(),
  })

  json.encode(JsonReport { changes, statement: Statement(history.project) }) + "\n"
}

pub fn as_text(history: History) -> Text {
  statement = Statement(history.project)
  sections = history.changes.map(change_section) + [
    feature_section(statement),
    task_section(statement),
    payment_section(statement),
    concession_line(statement) + stop_line(statement),
  ]
  sections.join("\n")
}

fn shown(amount: Money) -> Text { amount.text().with_commas() }

fn row(label: Str, amount: Money) -> List<Text> { ["  {label}", shown(amount)] }

// Names each feature once, in the order first given.
fn feature_list(names: [Text]) -> Text { Set.of(names).keys().join(", ") }

fn change_title(change: Change) -> Text {
  dropped = feature_list(change.drop)
  added = feature_list(change.add)
  match (change.drop.is_empty(), change.add.is_empty()) {
    (false, false) => "Swap {dropped} for {added}"
    (false, true) => "Drop {dropped}"
    (true, false) => "Add {added}"
    (true, true) => if change == Change {} { "No change" } else { "Renegotiate" }
  }
}

fn change_section(priced: PricedChange) -> Text {
  repricing = priced.repricing
  var rows: List<List<Text>> = [row("Price before", repricing.old_price)]
  for (label, amount) in [
    ("Credit for unbuilt work", -repricing.credit),
    ("Cancellation fee", repricing.cancellation_fee),
    ("New work", repricing.new_work),
    ("Discount carried over", -repricing.discount),
    ("Earlier fee waived", -repricing.fee_waived),
    ("Agreed concession", -repricing.concession),
  ] {
    if amount != 0 { rows.push(row(label, amount)) }
  }

  rows.push(row("Price after", repricing.new_price()))
  title = printf.replace_control_chars(change_title(priced.change))
  "{title}\n{unicode.format_table(rows, [:left, :right])}"
}

fn feature_section(statement: Statement) -> Text {
  var rows = List<List<Text>>()
  for feature in statement.features { rows.push(["  {feature.name}", feature.status.name]) }
  "Features\n{unicode.format_table(rows, [])}"
}

fn task_section(statement: Statement) -> Text {
  var rows: List<List<Text>> = [["Tasks", "", "Done", "Built", "Charge"]]
  for task in statement.tasks {
    rows.push([
      "  {task.name}",
      task.status.name,
      "{task.percent_done}%",
      shown(task.built),
      shown(task.charge),
    ])
  }

  unicode.format_table(rows, [:left, :left, :right, :right, :right])
}

fn payment_section(statement: Statement) -> Text {
  has_ended = statement.has_ended()
  var rows: List<List<Text>> = [row("Received", statement.paid)]
  for milestone in statement.milestones {
    label = if has_ended { "Due now" } else { "Due at {milestone.name}" }
    rows.push(row(label, milestone.amount))
  }

  if statement.refunded > 0 { rows.push(row("Refunded", -statement.refunded)) }
  if statement.refund_due > 0 { rows.push(row("Refund due", -statement.refund_due)) }
  rows.push(row("Revised price", statement.revised_price))
  "Payments\n{unicode.format_table(rows, [:left, :right])}"
}

fn concession_line(statement: Statement) -> Text {
  if statement.conceded == 0 { return "" }
  "Concessions take {shown(statement.conceded)} off this price.\n"
}

fn stop_line(statement: Statement) -> Text {
  due = statement.due_on_stopping
  if due < 0 {
    return "If the client stops now, they get back {shown(-due)}.\n"
  }

  "If the client stops now, they owe {shown(due)}.\n"
}
