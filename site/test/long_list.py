#!/usr/bin/env python3
"""A long list is filed, and cleared for the next claim, in seconds. A page test has no real clock."""
import contextlib, time
from chromium import claim_of, entry, new_profile, page_until_killed, serve_site


@contextlib.contextmanager
def within(seconds, job):
    start = time.monotonic()
    yield
    taken = time.monotonic() - start
    print(f"{job} took {taken:.1f} s.")
    assert taken < seconds, f"That should be under {seconds} s."


def expect_paid(page, paid):
    page.expect_texts(".summary .payable strong", paid)


def file_all(page, seconds, paid):
    page.click("Items")
    page.expect("document.querySelector('.schedule thead input').click(), true", True)
    page.click("File ticked items under…")
    with within(seconds, "Filing"):
        page.click("Contents")
        expect_paid(page, paid)


def start_next_claim(page, seconds, left):
    page.click("Outline")
    page.click("New")
    page.click("Next claim on this policy")
    time.sleep(1)  # A new dialog takes no click at first.
    with within(seconds, "The next claim"):
        page.click("Replace")
        page.expect_texts(".summary .claimed strong, .usage", f"$0.00 {left} left")


url = serve_site()
with new_profile() as profile, page_until_killed(profile, url) as page:
    contents = entry(1, [0], "Contents", level={"limit": 250_000})
    page.load(claim_of([entry(0, [], "Policy", level={}), contents]))
    page.click("Paste a list")
    page.enter("List of items", "\n".join(f"Thing {number}, 100, 2" for number in range(1, 2001)))
    page.click("Add these items")
    file_all(page, 5, paid="$200,000.00")
    page.click("Undo")
    page.expect_texts(".summary .unfiled strong", "−$200,000.00")
    page.click("Redo")
    expect_paid(page, "$200,000.00")
    start_next_claim(page, 5, left="$50,000.00")
    page.click("Undo")
    expect_paid(page, "$200,000.00")
