// Reads a project from JSON, as its plan, its agreement and what has happened since.
import json { Json }
import ./ledger { Repricing }
import ./money { Amount, Percent }
import ./plan { Feature, Plan, Task }
import ./project { Agreement, Change, Project }

type Event = progress(Map<Text, Percent>) | payment(Amount) | refund(Amount) | change(Change)

data ProjectFile is Json {
  tasks: List<Task>,
  features: List<Feature>,
  agreement: Agreement,
  history: List<Event> = [],
}

pub data PricedChange { change: Change, repricing: Repricing }

// A project, and the changes that brought it to its price.
pub data History { project: Project, changes: List<PricedChange> = [] }

pub data RefusedEvent { index: Size, reason: Text }

pub RefusedEvent is Shown {
  fn text(self) -> Text { "history[{@index}]: {@reason}" }
}

pub fn History.read(source: [u8]) -> History {
  // A misspelled field would silently change the price, so unknown ones are refused.
  file = json.decode_strict<ProjectFile>(source)
  var history = History { project: Project(Plan(file.tasks, file.features), file.agreement) }
  for index, event in file.history {
    history.record(event) catch e { fail RefusedEvent { index, reason: "{e}" } }
  }

  history
}

fn History.record(edit self, event: Event) {
  match event {
    :progress(tasks) => for task, percent in tasks { @project.record_progress(task, percent) }
    :payment(amount) => @project.record_payment(amount)
    :refund(amount) => @project.record_refund(amount)
    :change(change) => @rescope(change)
  }
}

pub fn History.rescope(edit self, change: Change) {
  repricing = @project.rescope(change)
  @changes.push(PricedChange { change, repricing })
}
