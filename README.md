# Hotel Booking Pace

A dashboard that gives the managers of six budget hotels early warning of empty nights. It compares the rooms sold for the next twelve weeks with the same point last year, and projects how full each hotel will be. The reservations are invented in the browser, for whatever day you open it.

It's written in Stet, whose pages are experimental, and it has only been tried in Chromium.

    stet run --watch    # serves the page, and needs Node 22.15 or later
    stet test           # runs the tests, some of which need Chromium
    stet prove          # proves the claims
    stet release        # writes the site to site/dist

## Using it

- **Pick a warning** to see a run of nights on which a hotel is behind, and the channel that lost most.
- **Drag across the calendar** to redraw the curves. The arrow keys work too, Shift extends the choice, and Escape abandons a drag. With a finger, begin the drag sideways.
- **Click a hotel or a channel** to narrow the page to it, and again to widen it.
- **Point at the curves** to read them. The table below has each night, to sort or download.

The nights, hotel and channel are in the address, so a view can be shared.

## Its rules

1. A stay counts once for each night, but not for the day of departure. Each reservation is for one room, and "days before arrival" are counted back from each of its nights.
2. A point on a curve counts the reservations that were live at the end of that day, even if they were canceled later.
3. Last year is 52 weeks ago, so the weekdays match. Holidays that move aren't lined up.
4. The projection is what's sold, plus what five like nights gained on average from the same point, less their cancellations. They are last year's matching night, and its weekday for two weeks on each side. It's worked out for each channel of each hotel.
5. Projected occupancy never exceeds the rooms available, in any hotel on any night. If a hotel would overflow, the guests who have rooms keep them, and late bookings share the rest in proportion.
6. A night is flagged when it has sold at least 10% less, and at least 5 rooms fewer, than at this point last year. Totals follow the same rule.

Today's bookings count as complete, so the first coming night is tomorrow's. Several nights are each at a different point on their curves today. So the line is solid only as far as all of them have got, and "Sold so far" is usually more than where it ends.

## What's proved, and what's only tested

These are proved for all inputs, short of a calculation that panics, as on a number too large to hold.

- For each hotel, channel and coming night, last year's curve and the past part of this year's follow rules 1 to 3.
- Each hotel's projection for a night is what rule 4 gives for its channels together, or else all of its rooms if that's fewer.
- The projected total for any choice of nights, hotel and channel is between nothing and those hotels' rooms.
- The function that shares out a hotel's rooms gives no channel more than it would sell. Unless the hotel is overbooked, it takes from none a room that it has sold and expects to keep.
- Given a night's figures, it's flagged just when rule 6 says. Given a hotel's flags, the runs that become warnings hold every flagged night and no other.
- A brush or a link can only choose coming nights.

The rest is only tested: picking out and adding up the figures and curves for what's chosen, the shares that channels get in a full hotel, the order and wording of the warnings, the invented reservations, and all that the page draws and does. Page tests read it back against a small book that was worked out by hand (samples.tests). One test plays the invented future out from a fixed day, and checks that the projection misses a hotel's night by under 6% of its rooms on average. That says nothing about real hotels.

## The code

It's all in site/src.

| Part | Files |
|-|-|
| The rules, in reading order | days, hotels, reservations, demand, capacity, hotel_night, pace, outlook, warnings |
| The invented world | market, diary, invented, and bookings, which is the port that supplies the page |
| Plain helpers for the views | brush, plot, report, wording |
| The views | app, masthead, warning_cards, night_picker, calendar, pace_panel, chart, breakdown, pace_bar, night_table |

It uses Stet's look, data_table, dialog, tooltips and icons. Stet has no part for a chart. These parts might have fitted, and were left out:

- range_slider, since nights are brushed on a calendar.
- combobox and tabs, since the hotel and channel rows show figures side by side, and none need be chosen.
- list_keys and shortcuts, since the calendar's keys move in two directions, and no key applies to the whole page.
