#!/usr/bin/env python3
"""Checks that a forecast is still saved when every valley of the largest river is full.

Each has 100 of the longest redraws, with their bases, and 1,920 readings.
"""
from largest import START, VALLEYS, Client, forecast_of, running_server, steady

with running_server():
    feed, ann = Client("model"), Client("ann")
    feed.ask(forecast_of("999999.999"))
    for name in VALLEYS:
        for number in range(100):
            ann.ask(f"REDRAW {name} {number:032} {START} {steady('888888.888')}")
        for month in range(6, 11):
            feed.ask(f"MEASURE {name} 2026-{month:02}-01T00 {steady('777777.777')}")

    for flow, status in [("500000", "outdated"), ("999999.999", "live")]:
        feed.timed(forecast_of(flow))
        assert [words[5] for words in ann.timed("ADJUSTMENTS")] == [status] * 100 * len(VALLEYS)
