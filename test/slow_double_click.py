#!/usr/bin/env python3
"""A double click that's slower than half a second, as someone may have set theirs to be."""
import sys
import time

sys.dont_write_bytecode = True
from support.chromium import open_tab

with open_tab() as tab:
    # The second click lands on the calendar in one case, and on another warning in the other.
    for card, nights in [(17, "Sat Mar 13"), (1, "Thu Mar 18 – Sun Mar 21")]:
        tab.visit("/")
        tab.click(tab.middle(".warnings .link"))
        point = tab.middle(f".warning-card:nth-child({card})")
        for count in [1, 2, 3]:
            tab.click(point, count)
            assert tab.text(".pace h2") == nights, (card, count, tab.text(".pace h2"))
            time.sleep(0.8)

        time.sleep(1)
        tab.click(point)
        assert tab.text(".pace h2") != nights, "a later click in the same place was dropped"
