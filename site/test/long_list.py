#!/usr/bin/env python3
"""A long list is filed, and cleared for the next claim, in seconds. A page test can't time it."""
import contextlib, time
from chromium import claim_of, entry, new_profile, page_until_killed, serve_site


@contextlib.contextmanager
def within(seconds, job):
    start = time.monotonic()
    yield
    taken = time.monotonic() - start
    print(f"{job} took {taken:.1f} s.")
    assert taken < seconds, f"That should be under {seconds} s."


def expect_paid(page, paid):
    page.expect_texts(".summary .payable strong", paid)


def file_all(page, seconds, paid):
    page.click("Items")
    page.expect("document.querySelector('.schedule thead input').click(), true", True)
    page.click("File ticked items under…")
    with within(seconds, "Filing"):
        page.click("Contents")
        expect_paid(page, paid)


def start_next_claim(page, seconds, left):
    page.click("Outline")
    page.click("New")
    page.click("Next claim on this policy")
    time.sleep(1)  # A new dialog takes no click at first.
    with within(seconds, "The next claim"):
        page.click("Replace")
        page.expect_texts(".summary .claimed strong, .usage", f"$0.00 {left} left")


url = serve_site()
with new_profile() as profile, page_until_killed(profile, url) as page:
    contents = entry(1, [0], "Contents", level={"limit": 250_000})
    page.load(claim_of([entry(0, [], "Policy", level={}), contents]))
    page.click("Paste a list")
    page.enter("List of items", "\n".join(f"Thing {number}, 100, 2" for number in range(1, 2001)))
    page.click("Add these items")
    file_all(page, 5, paid="$200,000.00")
    page.click("Undo")
    page.expect_texts(".summary .tone-unfiled strong", "−$200,000.00")
    page.click("Redo")
    expect_paid(page, "$200,000.00")
    start_next_claim(page, 5, left="$50,000.00")
    page.click("Undo")
    expect_paid(page, "$200,000.00")

# Every item is depreciated and capped, so each has steps and an earlier payment of its own to work
# out. Every tenth already holds one, and they're all in other levels to begin with.
terms = {"deductible": 500, "yearly_depreciation": 10, "recovery": "recoverable"}
entries = [entry(0, [], "Policy", level=terms)]
entries += [entry(id, [0], f"Room {id}", level={}) for id in range(1, 21)]
items = [entry(id, [0, id % 20 + 1], f"Thing {id}", item={"claimed": 100, "age": 2})
         for id in range(21, 5021)]
entries += items
entries += [entry(item["id"] + 5000, item["above"] + [item["id"]], "Repair", earlier_payment=10)
            for item in items[::10]]
entries.append(entry(20_000, [0], "Contents", level={"limit": 400_000, "item_cap": 60}))
with new_profile() as profile, page_until_killed(profile, url) as page:
    page.load(claim_of(entries))
    file_all(page, 10, paid="$295,000.00")
    start_next_claim(page, 10, left="$100,000.00")
