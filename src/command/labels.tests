// Whether a feature that has gone is shown as dropped or abandoned. No amount depends on that.
import server/scenarios
import ../example { example, unstarted_example }
import ./helpers { expect_rows, printed, recorded }

const swap = `{"change": {"drop": ["shop"], "add": ["booking"]}}`

test "a feature is only dropped if its wasted work was done before it came" with scenarios {
  file = example().then(swap).then(`{"progress": {"payments": 100}}`)
  output = printed(file, "--drop booking")
  expect_rows(output, ["shop abandoned", "booking dropped"])
  expect output == recorded("work-before-feature.txt")
}

test "a feature is only dropped if its wasted work was done after it went" with scenarios {
  file =
    unstarted_example().then(`{"change": {"drop": ["shop"]}}`).then(`{"progress": {"design": 100}}`)
  output = printed(file, "--drop pages")
  expect_rows(output, ["pages abandoned", "shop dropped"])
  expect output == recorded("work-after-feature.txt")
}

test "two features are abandoned if a wasted task rose in the time of each" with scenarios {
  file = unstarted_example()
    .then(`{"progress": {"payments": 50}}`)
    .then(swap)
    .then(`{"progress": {"payments": 60}}`)
  output = printed(file, "--drop booking")
  expect_rows(output, ["shop abandoned", "booking abandoned"])
  expect output == recorded("work-for-both-features.txt")
}

test "a feature is abandoned for work in an earlier time in the project" with scenarios {
  file = unstarted_example()
    .then(`{"progress": {"payments": 50}}`)
    .then(`{"change": {"drop": ["shop"]}}`)
    .then(`{"change": {"add": ["shop"]}}`)
  expect_rows(printed(file, "--drop shop"), [
    "pages included",
    "shop abandoned",
    "Due at Beta 993.75",
    "Due at Launch 1,490.62",
    "Revised price 3,975.00",
  ])
  expect printed(file, "--drop shop --json") == recorded("work-in-earlier-time.json")
}
