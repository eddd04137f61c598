// README.md's warning about editing the plan, and the safe way that it gives.
import server/scenarios
import ../example { example }
import ./helpers { printed }

test "editing an ordered task reprices the past, and new tasks in a new feature don't"
    with scenarios {
  agreed = example()
    .then(`{"change": {"drop": ["shop"], "add": ["booking"]}}`)
    .then(`{"progress": {"calendar": 100, "reservations": 100}}`)
  edited = agreed.with_task_field("calendar", "list_price", "4500")
  expect printed(edited).contains("\n  Revised price  10,780.00\n")

  // The new task goes first, which also renumbers the others.
  extended = agreed.with_first_task(`{"name": "sync", "list_price": 600, "needs": ["calendar"]}`)
    .with_feature(`{"name": "sync", "needs": ["sync"]}`)
  expect printed(extended) == printed(agreed)
  expect printed(extended, "--add sync").contains("""
    Add sync
      Price before   9,780.00
      New work         600.00
      Price after   10,380.00
    """)
}
