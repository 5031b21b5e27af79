#!/usr/bin/env python3
"""A browser that held an older claim has room for seven payments on 1,000 items, as a fresh one
does. Only a real browser runs out of room."""
import json, time
from chromium import claim_of, entry, new_profile, page_until_killed, serve_site

TERMS = {"deductible": 500, "limit": 50000, "yearly_depreciation": 10, "recovery": "recoverable"}
ITEMS = [entry(id, [0], f"Thing {id}", item={"claimed": 100, "age": 2}) for id in range(1, 1001)]


def pay(page, numbers):
    page.click("Statement")
    for number in numbers:
        page.enter("Payment ($)", "100")
        page.click("Record payment")
        page.expect("document.querySelectorAll('#payment-list li').length", number)
        page.expect("""document.body.textContent.includes("couldn't be saved")""", False)


def as_before_set_payments(claim):
    """Gives just the text that the page from before set payments saved for such a claim."""
    return (claim.replace('{"stet_version":2,"cause":', '{"stage":')
            .replace('{"stet_version":3,', '{"stet_version":2,'))


def statements(claim):
    return json.loads(claim)["ledger"]["statements"]


url = serve_site()
with new_profile() as profile, page_until_killed(profile, url) as page:
    page.load(claim_of([entry(0, [], "Policy", level=TERMS), *ITEMS]))
    pay(page, [1, 2, 3, 4])
    paid = page.saved_claim()

older = as_before_set_payments(paid)


def expect_seven_payments(page):
    page.expect_texts(".standing .figure:not(.recoverable) strong", "$700.00 $49,300.00")
    assert statements(page.saved_claim())[:4] == statements(paid)


for is_renamed in [True, False]:
    with new_profile() as profile, page_until_killed(profile, url) as page:
        page.load(older)
        if is_renamed:
            page.click("Statement")
            page.enter("Claimant", "Ann Lee")

        pay(page, [5, 6, 7])
        page.reload()
        expect_seven_payments(page)

# This browser has since saved the claim, in a page that kept a copy of the older one. It's killed
# while that copy is still on its disk, since Chromium holds all but its first change for a minute.
with new_profile() as profile:
    with page_until_killed(profile, url) as page:
        page.put("claim", paid)
        page.put("claim.replaced", older)
        time.sleep(7)
        page.reload()
        pay(page, [5, 6, 7])
        page.reload()
        expect_seven_payments(page)
        time.sleep(3)

    with page_until_killed(profile, url) as page:
        expect_seven_payments(page)
