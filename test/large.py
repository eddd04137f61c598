#!/usr/bin/env python3
"""Runs the built program on a very large project, and on the largest amounts that it accepts."""
import json
import os
import subprocess
from decimal import Decimal

MAX_AMOUNT = 10**15


def statement_of(project):
    source = json.dumps(project).encode()
    program = os.environ["PROGRAM"]
    subprocess.run([program], input=source, stdout=subprocess.DEVNULL, check=True)
    output = subprocess.run([program, "--json"], input=source, stdout=subprocess.PIPE, check=True)
    statement = json.loads(output.stdout, parse_float=Decimal)["statement"]
    to_come = sum(milestone["amount"] for milestone in statement["milestones"])
    given_back = statement["refunded"] + statement["refund_due"]
    assert statement["paid"] + to_come - given_back == statement["revised_price"]
    return statement


def agreement(features, milestones, fee_percent):
    return {
        "features": features,
        "price": sum(milestones),
        "milestones": [{"name": f"m{i}", "amount": amount} for i, amount in enumerate(milestones)],
        "terms": {"cancellation_fee_percent": fee_percent, "discount_covers": "swaps"},
    }


# Every feature shares one long chain of groundwork, and each swap is an even trade.
chain, swaps = 100_000, 200
tasks = [{"name": "g0", "list_price": 10}]
tasks += [{"name": f"g{i}", "list_price": 10, "needs": [f"g{i - 1}"]} for i in range(1, chain)]
tasks += [{"name": f"t{i}", "list_price": 10, "needs": [f"g{chain - 1}"]} for i in range(swaps + 1)]
history = [{"progress": {f"g{i}": 50}} for i in range(chain)]
for i in range(swaps):
    history += [{"change": {"drop": [f"f{i}"], "add": [f"f{i + 1}"]}}, {"payment": 1000}]
project = {
    "tasks": tasks,
    "features": [{"name": f"f{i}", "needs": [f"t{i}"]} for i in range(swaps + 1)],
    "agreement": agreement(["f0"], [8] + [800] * (chain // 100), fee_percent=0),
}
statement = statement_of({**project, "history": history})
assert statement["revised_price"] == 8 * (chain + 1)
assert statement["due_on_stopping"] == 4 * chain - 1000 * swaps
assert sum(task["status"] == "reusable" for task in statement["tasks"]) == chain

# The same project, with some groundwork done before every other swap, ends with no feature.
history = []
for i in range(swaps):
    history += [{"progress": {f"g{i}": 50 if i % 2 == 0 else 0}}]
    history += [{"change": {"drop": [f"f{i}"], "add": [f"f{i + 1}"]}}]
history += [{"change": {"drop": [f"f{swaps}"]}}]
statement = statement_of({**project, "history": history})
assert statement["milestones"] == [{"name": "Closing", "amount": 4 * swaps // 2}]
statuses = [feature["status"] for feature in statement["features"]]
assert statuses == ["abandoned", "dropped"] * (swaps // 2) + ["dropped"]

# The same project, where each swap has a price that makes the new task free and takes a cent off
# each task of the groundwork, and has its own milestone.
history, price = [], 8 * chain
for i in range(swaps):
    price -= chain // 100
    milestones = [{"name": "Live", "amount": price, "feature": f"f{i + 1}"}]
    swap = {"drop": [f"f{i}"], "add": [f"f{i + 1}"]}
    history += [{"change": {**swap, "price": price, "milestones": milestones}}]
statement = statement_of({**project, "history": history})
assert statement["revised_price"] == price and statement["milestones"] == milestones
assert statement["conceded"] == 8 * (chain + 1) - price
assert [task["charge"] for task in statement["tasks"]] == [6] * chain + [0] * (swaps + 1)

# The same project, where each task costs 8 and has a minimum of up to its list price of 10.
minimums = [{**task, "minimum_fee": i % 11} for i, task in enumerate(tasks)]
statement = statement_of({**project, "tasks": minimums})
assert statement["due_on_stopping"] == sum(min(i % 11, 8) for i in range(chain + 1))

# Canceled work comes back at its list price, which covers any minimum. After it's been canceled a
# hundred times, each task has one fee.
history = [{"change": {kind: ["f0"]}} for _ in range(swaps // 2) for kind in ["drop", "add"]]
statement = statement_of({**project, "tasks": minimums, "history": history[:-1]})
assert [task["charge"] for task in statement["tasks"]] == [i % 11 for i in range(chain + 1)]

# The same project, with a deposit and then a milestone for each task of the groundwork, half of them
# for its feature. They're set aside through many changes, and then return to take on more work.
deposit = 4 * chain + 8
staged = agreement(["f0"], [deposit] + [4] * chain, fee_percent=0)
unpaid = staged["milestones"][1:]
for milestone in unpaid[::2]:
    milestone["feature"] = "f0"
history = [{"payment": deposit}] + [{"change": {"price": deposit}}] * swaps
history += [{"change": {"add": [f"f{i + 1}"]}} for i in range(swaps)]
dearer = tasks[: chain + 1] + [{**task, "list_price": 5 * chain} for task in tasks[chain + 1 :]]
statement = statement_of({**project, "tasks": dearer, "agreement": staged, "history": history})
assert statement["milestones"][::2] == unpaid[::2]
assert statement["milestones"][1::2] == [{**due, "amount": 10 * swaps - 4} for due in unpaid[1::2]]

# The highest bid for the cheapest task, and then the dearest addition, nearly double the limit.
project = {
    "tasks": [{"name": "a", "list_price": 1}, {"name": "b", "list_price": MAX_AMOUNT - 1}],
    "features": [{"name": "a", "needs": ["a"]}, {"name": "b", "needs": ["b"]}],
    "agreement": agreement(["a"], [1, MAX_AMOUNT - 1], fee_percent=100),
    "history": [
        {"change": {"add": ["b"]}},
        {"progress": {"a": 99, "b": 33}},
        {"change": {"drop": ["a", "b"]}},
        {"change": {"add": ["a", "b"]}},
        {"payment": MAX_AMOUNT},
    ],
}
statement = statement_of(project)
assert statement["revised_price"] == 2 * MAX_AMOUNT - 1
assert statement["due_on_stopping"] == MAX_AMOUNT - 1

# An agreed price can be anything from the quote down to what's built, even above the limit on a bid.
for price in [2 * MAX_AMOUNT - 2, 132 * MAX_AMOUNT // 100]:
    history = project["history"] + [{"change": {"price": price}}]
    statement = statement_of({**project, "history": history})
    assert statement["revised_price"] == price
    assert statement["conceded"] == 2 * MAX_AMOUNT - 1 - price

# The highest bid's milestone for its feature takes none of the dearest addition.
bid = agreement(["a"], [MAX_AMOUNT], fee_percent=100)
bid["milestones"][0]["feature"] = "a"
statement = statement_of({**project, "agreement": bid, "history": [{"change": {"add": ["b"]}}]})
assert statement["milestones"] == bid["milestones"] + [{"name": "Balance", "amount": MAX_AMOUNT - 1}]

# The largest minimum is charged in full, beside the fee on the highest bid.
project["tasks"][1]["minimum_fee"] = MAX_AMOUNT - 1
project["agreement"]["terms"]["cancellation_fee_percent"] = 50
history = [{"change": {"add": ["b"]}}, {"change": {"drop": ["a", "b"]}}]
statement = statement_of({**project, "history": history})
assert [task["charge"] for task in statement["tasks"]] == [MAX_AMOUNT // 2, MAX_AMOUNT - 1]
