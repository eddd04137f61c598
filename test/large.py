#!/usr/bin/env python3
"""Runs the built program on a very large project, and on the largest amounts that it accepts.

Each function whose name starts with test_ is a scenario, and builds its own project.
"""
import json
import os
import subprocess
from decimal import Decimal


def statement_of(project):
    """Checks that the project prints as text and that its payments add up, and returns its JSON."""
    source = json.dumps(project).encode()
    program = os.environ["PROGRAM"]
    subprocess.run([program], input=source, stdout=subprocess.DEVNULL, check=True)
    output = subprocess.run([program, "--json"], input=source, stdout=subprocess.PIPE, check=True)
    statement = json.loads(output.stdout, parse_float=Decimal)["statement"]
    to_come = sum(milestone["amount"] for milestone in statement["milestones"])
    given_back = statement["refunded"] + statement["refund_due"]
    assert statement["paid"] + to_come - given_back == statement["revised_price"]
    return statement


def charges(statement):
    return [task["charge"] for task in statement["tasks"]]


def agreement(feature, milestones, fee_percent):
    return {
        "features": [feature],
        "price": sum(milestone["amount"] for milestone in milestones),
        "milestones": milestones,
        "terms": {"cancellation_fee_percent": fee_percent, "discount_covers": "swaps"},
    }


def milestones_of(amounts):
    return [{"name": f"m{i}", "amount": amount} for i, amount in enumerate(amounts)]


def change(**fields):
    return {"change": fields}


# A very large project

CHAIN = 100_000  # The number of tasks in the groundwork.
SWAPS = 200
LIST_PRICE = 10
BID_SHARE = 8  # What each task of the bid costs.
HALF_BUILT = BID_SHARE // 2
BID_TASKS = CHAIN + 1
BID_PRICE = BID_SHARE * BID_TASKS


def chain_project(history, milestones=None, feature_price=LIST_PRICE, has_minimums=False):
    """Each feature f0, f1, ... has one task of its own, and they share one chain of groundwork.

    The bid is for f0, and has no percentage fee. `feature_price` is the list price of each other
    feature's task, so by default every swap is an even trade.
    """
    tasks = [
        {"name": f"g{i}", "list_price": LIST_PRICE, "needs": [f"g{i - 1}"] if i > 0 else []}
        for i in range(CHAIN)
    ]
    for i, price in enumerate([LIST_PRICE] + [feature_price] * SWAPS):
        tasks.append({"name": f"t{i}", "list_price": price, "needs": [f"g{CHAIN - 1}"]})
    if has_minimums:
        tasks = [{**task, "minimum_fee": minimum_fee(i)} for i, task in enumerate(tasks)]

    # By default, there's a milestone for f0's own task, and one for each 100 of the groundwork.
    milestones = milestones or milestones_of([BID_SHARE] + [100 * BID_SHARE] * (CHAIN // 100))
    return {
        "tasks": tasks,
        "features": [{"name": f"f{i}", "needs": [f"t{i}"]} for i in range(SWAPS + 1)],
        "agreement": agreement("f0", milestones, fee_percent=0),
        "history": history,
    }


def minimum_fee(task_number):
    """Goes through every whole amount from 0 to the list price."""
    return task_number % (LIST_PRICE + 1)


def swap(i, **fields):
    return change(drop=[f"f{i}"], add=[f"f{i + 1}"], **fields)


def test_even_swaps_keep_the_price_and_reuse_the_groundwork():
    payment = 1000
    history = [{"progress": {f"g{i}": 50}} for i in range(CHAIN)]
    for i in range(SWAPS):
        history += [swap(i), {"payment": payment}]
    statement = statement_of(chain_project(history))
    assert statement["revised_price"] == BID_PRICE
    assert statement["due_on_stopping"] == HALF_BUILT * CHAIN - payment * SWAPS
    assert sum(task["status"] == "reusable" for task in statement["tasks"]) == CHAIN


def test_only_features_that_saw_work_are_abandoned():
    # Every other feature's time sees one task half built, and in the end no feature remains.
    history = []
    for i in range(SWAPS):
        history += [{"progress": {f"g{i}": 50 if i % 2 == 0 else 0}}, swap(i)]
    statement = statement_of(chain_project(history + [change(drop=[f"f{SWAPS}"])]))
    assert statement["milestones"] == [{"name": "Closing", "amount": HALF_BUILT * (SWAPS // 2)}]
    statuses = [feature["status"] for feature in statement["features"]]
    assert statuses == ["abandoned", "dropped"] * (SWAPS // 2) + ["dropped"]


def test_every_swap_has_a_price_and_its_own_milestone():
    # Each price makes the new task free, and takes another cent off each task of the groundwork.
    history, price = [], BID_SHARE * CHAIN
    for i in range(SWAPS):
        price -= CHAIN // 100
        milestones = [{"name": "Live", "amount": price, "feature": f"f{i + 1}"}]
        history += [swap(i, price=price, milestones=milestones)]
    statement = statement_of(chain_project(history))
    assert statement["revised_price"] == price and statement["milestones"] == milestones
    assert statement["conceded"] == BID_PRICE - price
    assert charges(statement) == [BID_SHARE - SWAPS // 100] * CHAIN + [0] * (SWAPS + 1)


def test_stopping_charges_each_minimum_up_to_its_unbuilt_price():
    statement = statement_of(chain_project([], has_minimums=True))
    fees = [min(minimum_fee(i), BID_SHARE) for i in range(BID_TASKS)]
    assert statement["due_on_stopping"] == sum(fees)


def test_a_task_that_is_canceled_a_hundred_times_has_one_fee():
    # Canceled work comes back at its list price, which covers any minimum.
    drop, add = change(drop=["f0"]), change(add=["f0"])
    statement = statement_of(chain_project([drop, add] * 99 + [drop], has_minimums=True))
    assert charges(statement) == [minimum_fee(i) for i in range(BID_TASKS)]


def test_milestones_are_set_aside_through_many_changes_and_return():
    # After the deposit there's a milestone for each task of the groundwork, half of them for f0.
    installment = 4
    deposit = BID_PRICE - installment * CHAIN
    milestones = milestones_of([deposit] + [installment] * CHAIN)
    for milestone in milestones[1::2]:
        milestone["feature"] = "f0"
    for_feature, others = milestones[1::2], milestones[2::2]

    # The price is cut to the deposit, so all that's owed in the end is the features that are added.
    feature_price = 5 * CHAIN
    history = [{"payment": deposit}] + [change(price=deposit)] * SWAPS
    history += [change(add=[f"f{i + 1}"]) for i in range(SWAPS)]
    statement = statement_of(chain_project(history, milestones, feature_price))

    # Those for f0 keep their amounts, and the others share the rest equally.
    share = (feature_price * SWAPS - installment * len(for_feature)) // len(others)
    assert statement["milestones"][::2] == for_feature
    assert statement["milestones"][1::2] == [{**other, "amount": share} for other in others]


# The largest amounts

MAX_AMOUNT = 10**15
DEAREST = MAX_AMOUNT - 1  # With the other task's 1, the list prices are at their limit.
HIGHEST_PRICE = MAX_AMOUNT + DEAREST


def dearest_project(history, milestones=None, fee_percent=100, minimum=0):
    """The highest bid is for a, which lists at 1. `minimum` is the minimum fee of the dearest, b."""
    return {
        "tasks": [
            {"name": "a", "list_price": 1},
            {"name": "b", "list_price": DEAREST, "minimum_fee": minimum},
        ],
        "features": [{"name": "a", "needs": ["a"]}, {"name": "b", "needs": ["b"]}],
        "agreement": agreement("a", milestones or milestones_of([1, MAX_AMOUNT - 1]), fee_percent),
        "history": history,
    }


# Both tasks are partly built, canceled and ordered again, and the client pays the most they can.
BOTH_PARTLY_BUILT = (
    change(add=["b"]),
    {"progress": {"a": 99, "b": 33}},
    change(drop=["a", "b"]),
    change(add=["a", "b"]),
    {"payment": MAX_AMOUNT},
)


def test_the_price_can_be_nearly_double_the_limit_on_a_bid():
    statement = statement_of(dearest_project(BOTH_PARTLY_BUILT))
    assert statement["revised_price"] == HIGHEST_PRICE

    # With a fee of 100%, stopping costs as much as finishing.
    assert statement["due_on_stopping"] == HIGHEST_PRICE - MAX_AMOUNT


def test_an_agreed_price_can_be_above_the_limit_on_a_bid():
    just_above_built = (99 + 33) * MAX_AMOUNT // 100
    for price in [HIGHEST_PRICE - 1, just_above_built]:
        statement = statement_of(dearest_project([*BOTH_PARTLY_BUILT, change(price=price)]))
        assert statement["revised_price"] == price
        assert statement["conceded"] == HIGHEST_PRICE - price


def test_the_highest_milestone_for_a_feature_takes_none_of_the_dearest_addition():
    milestones = [{"name": "Live", "amount": MAX_AMOUNT, "feature": "a"}]
    statement = statement_of(dearest_project([change(add=["b"])], milestones))
    assert statement["milestones"] == milestones + [{"name": "Balance", "amount": DEAREST}]


def test_the_largest_minimum_is_charged_beside_the_fee_on_the_highest_bid():
    history = [change(add=["b"]), change(drop=["a", "b"])]
    statement = statement_of(dearest_project(history, fee_percent=50, minimum=DEAREST))
    assert charges(statement) == [MAX_AMOUNT // 2, DEAREST]


if __name__ == "__main__":
    for name, scenario in list(globals().items()):
        if name.startswith("test_"):
            scenario()
