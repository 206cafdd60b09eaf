# Hotel Booking Pace

A dashboard that gives the managers of six budget hotels early warning of empty nights. It compares the rooms sold for the next twelve weeks with the same point last year, and projects how full each hotel will be, with a low and a high. The reservations are invented in the browser, for whatever day you open it. No invented stay has both a Sunday night and the Monday after it.

It's written in Stet, whose pages are experimental, and it has only been tried in Chromium.

    stet run --watch    # serves the page, and needs Node 22.15 or later
    stet test           # runs the tests, some of which need Chromium
    stet test --scripts # also runs the scripts in test/, which need Python 3 too
    stet prove          # proves the claims
    stet release        # writes the site to site/dist

## Using it

- **Pick a warning** to see a run of nights on which a hotel is behind, and the channel that lost most.
- **Drag across the calendar** to redraw the curves. The arrow keys work too, Shift extends the choice, and Escape abandons a drag. With a finger, begin the drag sideways.
- **Click a hotel or a channel** to narrow the page to it, and again to widen it.
- **Read the low and the high** under "Projected to fill", to see a slow finish and a strong one.
- **Point at the curves** to read them. The table below has each night, to sort or download.
- **Set aside last year's unusual nights,** with the button beside the warnings, to compare with ordinary ones.

The nights, hotel and channel are in the address, so a view can be shared. Until nights are chosen, it shows the next two weeks, whatever the day. Chosen nights keep their dates. A link to /index.html leads to the same view at /.

## Its rules

1. A stay counts once for each night, but not for the day of departure. Each reservation is for one room, and "days before arrival" are counted back from each of its nights. So for the later nights of a stay, they aren't the days before check-in.
2. A point on a curve counts the reservations that were live at the end of that day, even if they were canceled later.
3. A coming night has five like nights: 52, 53, 51, 54 and 50 weeks ago, so the weekdays match. Each hotel's night is compared with the first of them that isn't set aside for that hotel, at the same days before arrival. That night supplies all of last year's figures and curve. If all five are set aside, the hotel's night is worked out as if none were. Holidays that move, such as Easter, aren't lined up, so real reservations would bring false warnings around them until they're set aside.
4. The projection is what's sold, plus what the like nights that aren't set aside gained on average from the same point, less their cancellations. It's worked out for each channel of each hotel, to the nearest room, with halves upward: 2.5 is 3, and −2.5 is −2.
5. Projected occupancy never exceeds the rooms available, in any hotel on any night. If a hotel would overflow, the guests who have rooms keep them, and late bookings share the rest in proportion. A part of a room is carried on to the next channel in the list. A hotel that's already overbooked shows all that it has sold, but is projected to be at most full. In a full hotel, each point is shared out afresh, so a channel's projected curve may dip with no cancellations.
6. A night is flagged when it has sold at least 10% less, and at least 5 rooms fewer, than at this point last year. Totals follow the same rule.
7. A warning is one hotel's whole run of flagged nights. The largest shortfall comes first, and of two that are equal, the one that begins sooner. Other ties go by the order in which hotels and channels are listed. A long, shallow shortfall with no flagged night gets no warning.
8. At each point of this year's curve where any chosen night is still projected, each hotel's night counts for at most that hotel's rooms, even if its sales at that point are known. Spare rooms on another night, or in another hotel, don't absorb the excess. Where an overbooked night's sales are known, its channels share its rooms in proportion to what they had sold at that point, rounded as in rule 5. The solid line, last year's line, "Sold so far", the table and the flags keep the real counts, and the dotted line starts from the solid line's end.
9. The Pace column of hotels and channels gives the gap in rooms if it's under 5 either way, or if last year had none. Otherwise it gives the percent.

Today's bookings count as complete, so the first coming night is tomorrow's. Several nights are each at a different point on their curves today. So the line is solid only as far as all of them have got, and "Sold so far" is usually more than where it ends. When several nights are chosen, the chart marks that figure's height. Its label and "Full" stay readable and apart at every width, and cover any line that they can't keep away from.

From 1000 pixels wide, every column of the table fits. From 320, each night's date, whether it's behind, its projected percent and its rooms left empty show without scrolling sideways. So under 1000 pixels those columns come first, and the table scrolls to the rest. At 390, "Last year then" shows whole.

### Nights that are set aside

10. An entry has a name, one hotel or all, and a first and last night, both included. It covers every channel. A name loses the spaces at its ends, and must then have 1 to 40 characters, counted as Unicode code points. The last night can't be before the first, or after today.
11. The list starts empty, and holds up to 50 entries. They may overlap, and adding an identical one changes nothing. If adding several at once would pass 50, none is added.
12. Each event in the diary that touches a like night of any coming night is offered, with its whole dates. If it brought extra guests, as the concerts, the conference, the festival and the trade fair do, its offer runs through the night after it too. Later nights may still be swollen by guests who stayed longer. The extra night doesn't count toward which events are offered, or a card's notes, and entries that are already saved keep their dates. The form starts with the chosen hotel, and the chosen nights less 52 weeks.
13. The calendar and the table mark a night on which a chosen hotel is compared with another week. The mark gives the date, and names each entry that covers a like night that was passed over. The heading over the curves gives last year's dates only if every chosen night and hotel goes back by the same number of weeks. The CSV's "Compared with" is the date, or "Mixed" if the chosen hotels differ. A night with all five set aside has no mark, and when it's chosen the page says "No ordinary night to compare with", naming the hotel.
14. A card names an event of last year only if it fell on a night that the card compares with.
15. The list is saved in the browser, where it keeps its dates and is the same in every tab. It's in the address too, where an empty one is `aside=none`. So on the same day, a link to chosen nights, a hotel or a channel shows its reader the sender's figures. The list is left out only while nothing is chosen, if the page opened with no list and hasn't had one since. An address with no list uses the saved one.
16. Opening a link never changes the saved list. If their entries differ, in more than their order, the page offers "Add to mine" and "Use mine". Until one is picked, changes affect only the address, even if the two lists come to match along the way.
17. A link's entry is skipped as damaged if it can't be read or breaks rule 10. But it may end tomorrow, since that may be the sender's today. Sound entries after the fiftieth are skipped because the list is full. The page says how many there were of each kind. If saving fails, the page says so and keeps working. If the saved list can't be read, it says so and starts empty.

Fifty entries with the longest names make an address of about 3.5 KB in plain letters, and up to 26 KB in other scripts or emoji. Many hosts refuse one that's over 8 KB.

### The low and the high

18. Each like night that a hotel's projection averages has a gain: what it gained from the same point to its end, less cancellations, over all channels together. The night's low is what's sold plus the smallest gain, and its high is what's sold plus the largest. If the projection falls outside them, as rounding by channel can cause, the nearer one moves to meet it.
19. The low and the high are projections too, so rule 5 holds for them: in any hotel on any night, neither is above the rooms available. Nor is either below nothing.
20. For several nights or hotels, the lows are added up, and so are the highs. Both show under "Projected to fill", after its percent and "Of the rooms.", even when they're equal, rounded like the other percents. The CSV's last two columns have them in rooms. They're for whole hotels, so when a channel is chosen, the line is left out and those cells are empty.

A night can still end outside the range. It shows only how five nights or fewer finished last year.

### Pointing, seeing and hearing

21. A double click or tap never chooses a night, hotel or channel that its first half didn't point at. If the page has moved in between, the second half is dropped. It counts as a second half if it's within half a second and 8 pixels of the first, or 30 for a finger, or if the browser counts it as one. Two clicks on one row still narrow the page and widen it again.
22. With forced colors, as in a light or a dark contrast theme, the page is drawn in the theme's colors. All text can be read, and each key matches what it explains. Chosen nights are filled, and a chosen row or warning has a thick frame. A night that's ahead has a triangle, last year's line is dashed, and the hatching for cancellations leans the other way.
23. A screen reader is told whether each hotel's or channel's row is behind, on pace or ahead, and which figure is its pace and which its projection.

## What's proved, and what's only tested

These are proved for any reservations, any list of nights set aside, and any choice of coming nights, hotel and channel, short of a calculation that panics, as on a number too large to hold. meaning.stet says what each figure means in terms of the reservations and the list, and calls none of the code that works it out.

- **The figures.** What's sold, last year's count at this point and at the end, the projection, the rooms available and those left empty are what rules 1 to 5 give. So are the figures for each night of the calendar and each row of the table, and they're flagged just when rule 6 says. Each row has its own night's date.
- **The curves.** Every point of both follows the same rules and rule 8, so last year's has the reservations that were canceled later. For each night at each point, the channels add up to their hotel, and the hotels to the group. Rule 8 changes nothing for a night on which none of the chosen hotels has been overbooked.
- **The cap.** The projected total is between nothing and the chosen hotels' rooms. At each projected point of the curve, no hotel's night counts for more than its own rooms. With no channel chosen, a night's solid line goes above full only if a hotel has really been overbooked.
- **A full hotel.** No channel gets more than it would sell. Unless the hotel is overbooked, none loses a room that it has sold by today and expects to keep. Its share of the rest is less than a room from its exact proportion.
- **The warnings.** Each coming night on which a hotel is behind is in exactly one, and no other night is in any. Each is a whole run, has that run's figures, and names a channel that has lost at least as much as any other. They're in order of shortfall, and then of first night.
- **The low and the high.** In rooms, they're what rules 18 to 20 give, for the chosen nights and for each row. They're left out when a channel is chosen, and only then. The projection is never below the low or above the high, and rounding to percents keeps that order. Neither is below nothing or above the rooms, in any hotel on any night. The group's are the sums of its hotels'.
- **Nights set aside.** What a hotel sold on a past night that's set aside changes none of its figures, curves, flags, lows or highs for a coming night, unless all five like nights are set aside. No list changes this year's sales, and no entry changes the figures, low or high of a hotel that it doesn't cover. With an empty list, last year is 52 weeks ago and the projection averages all five.
- **What's compared.** A hotel's mark has the date that rule 3 gives. The heading and each row of the CSV go back by rule 3's number of weeks, and count as mixed just when that differs among their hotels or nights. Turning those weeks into dates is only tested. A night has "no ordinary night" just when all five are set aside.
- **The list.** An entry is accepted just when rule 10 allows, given the latest night on which it may end. That this is today in the form, and tomorrow in a link, is only tested. The list never has more than 50, or the same one twice. Adding and removing change no other entry, entries that fit aren't refused, and a refusal changes nothing.
- **The reservations.** The figures are worked out from all the reservations that are loaded for the day, and no others. Of the invented ones, only bookings and cancellations after today are held back.
- **Choosing nights.** A drag or a link chooses just the coming nights between its two ends. A link with no coming nights gets the next two weeks. Finding the night under the pointer is only tested.
- **Percents.** A percent of the rooms is the nearest one, but is never rounded up to 100. A change on last year is a percent just when rule 9 says. Its size is to the nearest tenth, but is never rounded up to the 10% of rule 6. Its sign and wording are only tested.

The proofs cover how the numbers are worked out, and not how they reach the screen. So these are only tested too:

- All that the page draws and does. That includes asking for the right day, nights, hotel and channel, putting each figure under the right label and date, and writing the CSV. Page tests read it back against a small book that was worked out by hand (samples.tests).
- Saving the list, writing and reading its link, and which list the page goes by (rules 15 to 17). If two tabs save within a few milliseconds, one change can be lost.
- Double clicks, forced colors and the rows' spoken names (rules 21 to 23). Forced colors are Chromium's emulation, and neither Windows nor a real screen reader has been tried.
- Which events are offered and for which nights, gathering the chosen hotels' marks, and which entries a mark names.
- The warnings' wording and notes, and rule 7's other ties.
- Inventing the reservations: that they cover every night that's read, include cancellations, and never overbook a hotel. One test plays the invented future out from a fixed day, and checks that the projection misses a hotel's night by under 6% of its rooms on average. That says nothing about real hotels.

That the page asks only for coming nights is checked on every call.

## The code

It's all in site/src. saved/ records the layout of the list that browsers keep, so run `stet accept` after changing it. test/ drives the built page in Chromium, for forced colors and slow double clicks, which Stet's page tests can't set up.

| Part | Files |
|-|-|
| The rules, in reading order | days, hotels, reservations, set_aside, like_nights, demand, capacity, projected_range, hotel_night, pace, outlook, warnings |
| What the figures mean, for the proofs | meaning, aside_promises |
| Keeping and sharing the list | kept_list, links |
| The invented world | market, diary, invented, and bookings, which is the port that supplies the page |
| Helpers for the views | brush, double_clicks, plot, report, wording |
| The views | app, masthead, list_notices, warning_cards, aside_editor, night_picker, calendar, pace_panel, chart, breakdown, pace_bar, night_table |

It uses Stet's look, data_table, dialog, menus, tooltips and icons. Stet has no part for a chart. These parts might have fitted, and were left out:

- data_table's cards for phones, since only three nights fit on a screen, and can't be compared down a column.
- data_table for the entries and offers, since they're short lists that have to fit a phone, with nothing to sort.
- toasts, since a notice about the list has to stay for as long as it's true.
- range_slider, since nights are brushed on a calendar.
- combobox and tabs, since the hotel and channel rows show figures side by side, and none need be chosen.
- list_keys and shortcuts, since the calendar's keys move in two directions, and no key applies to the whole page.
