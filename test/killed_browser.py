#!/usr/bin/env python3
"""Writes part of a reply, kills the browser, and expects the reply to be there afterward.

A page test can close a tab but can't kill a browser.
"""
import sys, tempfile, time
from browser import Browser, address

with tempfile.TemporaryDirectory(ignore_cleanup_errors=True) as profile:
    with Browser(profile, address) as browser:
        browser.press("form .primary")
        browser.press(".phrase")
        written = [browser.text(".placed"), browser.text(".letter .verse")]
        time.sleep(3)  # This is long enough for IndexedDB, but not for plain local storage.

    with Browser(profile, address) as browser:
        found = [browser.text(".placed"), browser.text(".letter .verse")]

if None in written or found != written:
    sys.exit(f"The page had {written} before the browser was killed, and {found} after.")
