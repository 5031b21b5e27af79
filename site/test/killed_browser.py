#!/usr/bin/env python3
"""Changes outlast a browser that's killed. A page test can't kill its browser, so this does."""
import time
from chromium import new_profile, page_until_killed, serve_site

NEW_LEVELS = """document.querySelector('.entry') && [...document.querySelectorAll('.entry b')]
  .filter(it => it.textContent == 'New level').length"""

url = serve_site()
with new_profile() as profile:
    with page_until_killed(profile, url) as page:
        page.expect(NEW_LEVELS, 0)

        # Chromium writes its first change to disk soon, and holds later ones for a minute.
        for count in [1, 2]:
            page.click("Add level")
            page.expect(NEW_LEVELS, count)
            time.sleep(7)

    with page_until_killed(profile, url) as page:
        page.expect(NEW_LEVELS, 2)
