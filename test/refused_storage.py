#!/usr/bin/env python3
"""Tries the built site in a Chromium that refuses storage, which a page test can't arrange."""
import sys, time

sys.dont_write_bytecode = True
from support.chromium import Tab, call, site_in_chromium

# While `refuses` is set, every use of IndexedDB fails, as it does when the connection is lost.
REFUSING = """
  refuses = true
  written = []
  const put = IDBObjectStore.prototype.put
  IDBObjectStore.prototype.put = function (...args) {
    written.push(JSON.stringify(args))
    return put.apply(this, args)
  }
  const transaction = IDBDatabase.prototype.transaction
  IDBDatabase.prototype.transaction = function (...args) {
    if (refuses) throw new DOMException('The connection was lost.', 'UnknownError')
    return transaction.apply(this, args)
  }"""

BLOCKING = """
  for (const name of ['localStorage', 'sessionStorage', 'indexedDB'])
    Object.defineProperty(window, name, { get() { throw new DOMException('', 'SecurityError') } })"""


def a_refused_read_loses_no_record():
    ada = Tab("drill")
    ada.sign_in("Ada")
    ada.click("Covered")
    Tab("team").wait_until("document.querySelector('table')?.innerText.includes('In training')")

    # The browser recovers just after the page has opened, so a save would now work.
    refused = Tab("drill", REFUSING)
    refused.run("refuses = false")
    if refused.run("Boolean(document.querySelector('input'))"):
        refused.sign_in("Ada")
        time.sleep(1)

    later = Tab("drill")
    later.click("Carry on as Ada")
    later.expect("Call 2 ")


def no_button_saves_a_record_until_they_have_been_read():
    for screen in ["drill", "team", "recall"]:
        tab = Tab(screen, REFUSING)
        tab.run("refuses = false; document.querySelector('input')?.focus()")
        call("Input.insertText", tab.session, text="Ben")
        for button in range(tab.run("document.querySelectorAll('main button').length")):
            tab.run(f"document.querySelectorAll('main button')[{button}]?.click()")
        time.sleep(1)
        written = tab.run("written.filter(it => it.includes('agents/')).length")
        assert written == 0, f"the {screen} screen saved a record"

    # The same spy does see a record that's saved after a good read.
    tab = Tab("drill", REFUSING + "; refuses = false")
    tab.sign_in("Ben")
    tab.wait_until("written.some(it => it.includes('agents/'))")


def a_browser_that_allows_no_storage_is_told_so():
    for screen in ["drill", "team"]:
        Tab(screen, BLOCKING).expect("won't let the page read the agents' records")
    Tab("recall", BLOCKING).expect("Set up the recall")


with site_in_chromium():
    no_button_saves_a_record_until_they_have_been_read()
    a_refused_read_loses_no_record()
    a_browser_that_allows_no_storage_is_told_so()
