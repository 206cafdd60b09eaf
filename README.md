# Hotel Booking Pace

This page gives the managers of six budget hotels early warning of empty nights. It compares the rooms sold for the next twelve weeks with the same point last year, and projects how full each hotel will be. It has no server, and invents its reservations in the browser for whatever day you open it. No invented stay has both a Sunday night and the Monday after it.

## Running it

It's written in Stet, whose pages are experimental.

    stet run --watch    # serves the page at http://127.0.0.1:8080, and needs Node 22.15 or later
    stet test           # runs the tests, some of which need Chromium
    stet test --scripts # also runs the scripts in test/, which need Python 3 too
    stet prove          # proves the claims
    stet release        # writes the site to site/dist

## Looking into a warning

The figures depend on the day, so yours will differ from these, which are for March 1, 2027.

1. Read the first card under "Early warnings". The Arena is 100 room nights behind for March 18 to 21, and travel sites have lost the most. The card also notes that there were stadium concerts last year.
2. Click the card to see its curves. The Arena has sold 164 room nights, and is projected to fill 70%.
3. Press "Set aside", add "Stadium concerts" from the known events, and close the sheet. Against ordinary nights, the Arena is only 20 behind, and is projected to fill 74%.

Tests always run on that day, so this takes the same steps and gets the same figures whenever you run it:

```sh
stet eval site/src/app.stet <<'END' | grep -o 'Figures.*'
tab = open_tab("/"); tab.click(css(".warning-card:first-child"))
  figures(tab)
  add_offer(tab, "Stadium concerts"); figures(tab)
END
```
```
Figures { sold: "164", gap: "100 fewer than", to_come: "+71", projected: "70%", range: some("Low 59%, high 80%"), empty: "101" }
Figures { sold: "164", gap: "20 fewer than", to_come: "+84", projected: "74%", range: some("Low 68%, high 80%"), empty: "88" }
```

To look further, click a hotel or a channel to narrow the page, and click it again to widen it. Drag across the calendar to choose other nights, and point at the curves to read them. The table has each chosen night, to sort or download.

## Limits

- About a third of the invented hotel nights end outside their low and high, which show only how five nights or fewer finished last year. On March 1, 2027, it's 166 of 504.
- A long, shallow shortfall gets no warning if none of its nights is flagged.
- Holidays that move, such as Easter, aren't lined up. Real reservations would bring false warnings around them until they're set aside.
- A tab whose save failed can stay unable to save once another tab has saved. If two tabs save within a few milliseconds, one change can be lost.
- Fifty entries with the longest names make an address of about 3.5 KB in plain letters, and up to 26 KB in other scripts or emoji. Many hosts refuse one that's over 8 KB.
- A row can move when a hotel has no ordinary night, so a separate second click may land on another.
- Only Chromium has been tried, with its own emulation of forced colors. Windows and a real screen reader haven't.

## The rules

### Counting and comparing

1. A reservation is for one room, and counts once for each night, but not for the day of departure. "Days before arrival" are counted back from each of its nights, and not from check-in.
2. A point on a curve counts the reservations that were live at the end of that day, even if they were canceled later. Today's bookings count as complete, so the first coming night is tomorrow's.
3. A coming night has five *like nights*, which are 52, 53, 51, 54 and 50 weeks ago, so the weekdays match. Each hotel's night is compared with the first that isn't set aside for that hotel, at the same days before arrival. That night supplies all of last year's figures and curve. If all five are set aside, the night is worked out as if none were, and when it's chosen the page says "No ordinary night to compare with" and names the hotel.

### Projecting

4. The projection is what's sold, plus the average *gain* of the like nights that aren't set aside. A gain is what a night added from the same point on, less cancellations. Each channel of each hotel is projected to the nearest room, with halves upward, so 2.5 is 3 and −2.5 is −2.
5. The low is what's sold plus the smallest of those gains, taken over all channels together, and the high is what's sold plus the largest. If rounding by channel puts the projection outside them, the nearer one moves to meet it. For several nights or hotels, the lows are added up, and so are the highs. They're for whole hotels, so a channel has none.
6. No projection, low or high is below nothing or above the rooms, in any hotel on any night. An overbooked hotel shows all that it has sold, but is projected to be at most full. If a hotel would overflow, the guests who have rooms keep them, and late bookings share the rest in proportion. A part of a room is carried on to the next channel in the list. Each point is shared out afresh, so a channel's projected curve may dip with no cancellations.
7. The same cap holds at each point of this year's curve where any chosen night is still projected, even for a night whose sales at that point are known. Such a night's channels share its rooms in proportion to what they had sold then, rounded in the same way. Spare rooms on another night or in another hotel don't absorb the excess. The solid line, last year's line, "Sold so far", the table and the flags keep the real counts.

### Flags and warnings

8. A night or a total is flagged when it has sold at least 10% less, and at least 5 rooms fewer, than at this point last year. The Pace column of hotels and channels gives that gap as a percent, or in rooms if it's under 5 either way or last year had none.
9. A warning is one hotel's whole run of flagged nights, and names the channel that lost most. The largest shortfall comes first, and then the one that begins sooner. Other ties go by the order in which hotels and channels are listed. A card names an event of last year only if it fell on a night that the card compares with.

### Setting nights aside

10. An entry has a name, one hotel or all, and a first and last night, both included. It covers every channel. A name loses the spaces at its ends, and must then have 1 to 40 Unicode code points. The last night can't be before the first, or after today. In a link it may be tomorrow, since that may be the sender's today. The form starts with the chosen hotel, and the chosen nights less 52 weeks.
11. The list starts empty, and holds up to 50 entries. They may overlap, and adding an identical one changes nothing. If adding several at once would pass 50, none is added.
12. Each event in the diary that touches a like night of any coming night is offered, with its whole dates. The concerts, the conference, the festival and the trade fair brought extra guests, so their offers run through the night after too, though later nights may still be swollen. That extra night doesn't count toward which events are offered, or toward a card's notes.
13. The calendar and the table mark a night on which a chosen hotel is compared with another week than 52 weeks ago. The mark gives the date, and names each entry that covers a like night that was passed over. The heading over the curves gives last year's dates only if every chosen night and hotel goes back by the same number of weeks. The CSV's "Compared with" is the date, or "Mixed" if the chosen hotels differ.

### Saving and sharing

14. The list is saved in the browser, and is the same in every tab. Saved entries keep their dates, even those from an older offer. If saving fails, the page says so and keeps working. If the saved list can't be read, the page says so and starts with an empty one.
15. The address holds the chosen nights, hotel and channel, and the list, so on the same day a link shows its reader the sender's figures. An empty list is `aside=none`. The list is left out only while nothing is chosen, if the page opened with no list and hasn't had one since. An address with no list uses the saved one, and /index.html leads to the same view at /.
16. Opening a link never changes the saved list. If their entries differ in more than their order, the page offers "Add to mine" and "Use mine". Until one is picked, changes affect only the address, even if the two lists come to match.
17. A link's entry is skipped as damaged if it can't be read or breaks rule 10. Sound entries after the fiftieth are skipped because the list is full. The page says how many there were of each kind.

### Choosing

18. Until nights are chosen, the page shows the next two weeks, whatever the day. Chosen nights keep their dates. On the calendar, the arrow keys choose too, Shift extends the choice, and Escape abandons a drag. A finger has to begin its drag sideways.
19. A double click or tap never chooses a night, hotel or channel that its first half didn't point at. If the page has moved in between, the second half is dropped. A press is a second half if it's within half a second and 8 pixels of the first, or 30 for a finger, or if the browser counts it as one. Two clicks on one row still narrow the page and widen it again.

### What's shown

20. This year's line is solid only as far as all the chosen nights have got, and the dotted line starts from its end. For several nights, "Sold so far" is usually more than that, so the chart marks its height. That label and "Full" stay readable and apart at every width, and cover any line that they can't keep away from.
21. The low and the high both show under "Projected to fill", after its percent and "Of the rooms.", even when they're equal. They're rounded like the other percents, and the CSV's last two columns have them in rooms. When a channel is chosen, the line is left out and those cells are empty.
22. From 1000 pixels wide, every column of the table fits. Under that, each night's date, verdict, projection and rooms left empty come first, and the table scrolls to the rest. Those four fit from 320 pixels, and at 390 "Last year then" shows whole.
23. With forced colors, the page is drawn in the contrast theme's own, whether light or dark. All text can be read, and each key matches what it explains. Chosen nights are filled, and a chosen row or warning has a thick frame. A night that's ahead has a triangle, last year's line is dashed, and the hatching for cancellations leans the other way.
24. A screen reader is told whether each hotel's or channel's row is behind, on pace or ahead, and which figure is its pace and which its projection.

## What's proved

The proofs hold for any reservations, any list, and any choice of coming nights, hotel and channel, unless a calculation panics, as on a number too large to hold. meaning.stet says what each figure means, and calls none of the code that works it out.

- **The figures and curves follow rules 1 to 7,** in total, on the calendar and in each dated row of the table. They're flagged just when rule 8 says.
- **The parts add up.** At each point of a night's curves, the channels add up to their hotel, and the hotels to the group.
- **No projection passes full,** or lies outside its low and high, even as percents. With no channel chosen, a night's solid line passes full only if a hotel has really been overbooked. Rule 7 changes nothing unless one has.
- **A full hotel is shared fairly.** No channel gets more than it would sell. Unless the hotel is overbooked, none loses a room that it has sold and expects to keep. Its share of the rest is less than a room from its exact proportion.
- **No warning is missed or false.** Each flagged hotel night is in exactly one, and no other night is in any. Their runs, figures and channels follow rule 9, as does their order, apart from the other ties.
- **Sales on a past night that's set aside change nothing** for that hotel's coming nights, except those with all five set aside. No list changes this year's sales, and no entry changes another hotel's figures. With an empty list, last year is 52 weeks ago and all five are averaged.
- **Rule 3 decides how far back** a hotel's mark, the heading and the CSV go, and when they're mixed. A night has "no ordinary night" just when all five are set aside.
- **An entry is accepted just when rules 10 and 11 allow,** given the latest night on which it may end. Adding and removing change no other entry, and a refusal changes nothing.
- **The figures use all the reservations that are loaded for the day,** and no others. Of the invented ones, only bookings and cancellations after today are held back.
- **A drag or a link chooses just the coming nights between its ends.** A link with none gets the next two weeks.
- **Percents are the nearest,** but the rooms' is never rounded up to 100, or a gap's up to 10. A gap's is to a tenth, and is given just when rule 8 says.

That the page asks only for coming nights is checked on every call.

## What's only tested

The proofs cover how the numbers are worked out, and not how they reach the screen.

- Nothing that the page draws or does is proved. Tests check that it asks for the right day, nights, hotel and channel, and gives each figure the right label, date and sign, in the CSV too. They check rules 19 to 24, the keys, and which night is under the pointer.
- Saving and sharing (rules 14 to 17) are only tested, as is the latest night that the form and a link allow.
- So are the offers, which marks are gathered and which entries they name, and the warnings' wording, notes and other ties.
- Tests check that the invented reservations cover every night that's read, include cancellations, and never overbook a hotel. From one fixed day, the projection misses a hotel's night by under 6% of its rooms on average, which says nothing about real hotels.

## The code

The code is in site/src, with each file's tests beside it. The spec functions and the tests' slow models repeat the code on purpose, with their own numbers, so don't merge them with it. saved/ records the layout of the list that browsers keep, so run `stet accept` after changing that. The scripts in test/ try forced colors and slow double clicks, which Stet's page tests can't set up.

| Part | Files |
|-|-|
| The rules, in reading order | days, hotels, reservations, set_aside, like_nights, demand, capacity, projected_range, hotel_night, pace, outlook, warnings, offers |
| What the figures mean, and what follows from that | meaning, sum_promises, overbooking_promises, aside_promises |
| Keeping and sharing the list | kept_list, links |
| The invented world | market, diary, invented, and bookings, which is the port that supplies the page |
| Helpers for the views | brush, double_clicks, plot, report, wording |
| The views | app, masthead, list_notices, warning_cards, aside_editor, night_picker, calendar, pace_panel, chart, breakdown, night_table, pace_bar, verdict |
| Helpers for the tests | samples has the sample books, and page_helpers drives and reads the page |

The page uses Stet's look, data_table, dialog, menus, tooltips and icons. Stet has no chart, and these parts didn't fit:

- data_table's cards show only three nights on a phone, and can't be compared down a column. The entries and offers are short lists with nothing to sort.
- toasts go away while a notice is still true.
- range_slider isn't a calendar.
- combobox and tabs can't show the rows' figures side by side, with none chosen.
- list_keys and shortcuts don't suit a calendar whose own keys move in two directions.
