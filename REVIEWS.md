# Reviews

## January 8, 2027, at c5b90d0

**No bug found.**

### What was tried

All of it was on the built page, in Chromium.

- **The figures,** against a separate model written from README.md's rules. There were 48 views, on four days that include a leap day, with random nights, hotels, channels and lists of up to 50 entries. Every CSV cell, curve point and calendar tile agreed, as did the totals, the range, and the cards' shortfalls and order. So did 24 views of an uncommitted copy whose hotels overbook.
- **The list:** two tabs, a frozen tab, Back, a reload straight after a change, full or blocked storage, odd names, impossible dates, and links that are old, damaged or cut short.
- **The page:** midnight with the sheet open, seven languages, far time zones, sorting and downloading, the corners of the calendar's tiles, a finger's drag, a held key, and drags at 20 widths from 320 to 1920 pixels.

Other browsers weren't tried. Nor were holidays that move (rule 3), since the invented years have none.

### Gaps for the owner to decide

Each was seen, and none is counted as a bug. Those that could hurt most come first. Unless it says otherwise, today is March 1, 2027, and nothing is set aside.

1. **A third of nights end outside the low and the high.** With the invented future played out, 68 of the 504 hotel nights end below their low, and 98 above their high. The Airport's May 19 has a low of 110, and ends at 84. The page says only that a night "can still" end outside, so a manager may take the low for a floor. Should it say how often?
2. **A link from someone with no list shows the reader other figures, with no notice** (rule 15). The sender of `/?hotel=arena&from=2027-03-19&to=2027-03-19` sees 30 rooms behind and "Low 64%". A reader who has added all the known events sees 9 behind and "Low 79%". Yet "How it works" says that "a link shows your figures". Should every link carry its list, even an empty one?
3. **A long, shallow shortfall gets no warning** (rule 7). The Ring Road's May 3 to 23 has sold 82 against 114, which is 28% behind. No one night is 5 rooms short, so it has no flag and no card, while the Harbor's May 15 is flagged though it's heading for 96%. Should a run be flagged by its total?
4. **"Use mine" throws away what was typed, with no undo** (rule 16). Save two entries, bookmark the page, remove one, and open the bookmark. Your own old list now counts as a link's. An entry that you add is gone after "Use mine", and "Add to mine" would bring the removed one back. The page does warn that changes aren't saved.
5. **A long list stops the page from reloading.** With 50 names of 40 Chinese characters, the address is 18.7 KB, and `stet run --watch` answers a reload with error 431. Opening / still works, and has the list.
6. **A tab whose save failed can stay unable to save.** Fill the storage and add an entry. Free the storage, and add one in a second tab. The first tab doesn't show that one, and its next entry isn't saved either, though there's room. It does go on saying that it couldn't save.
7. **Two tabs that save at the same instant lose one entry, with no notice.** That happened 8 times out of 8, but it took a script. Stet's guide gives the window as a few milliseconds.

## January 8, 2027, a second review, at 7ef3437

**Two small bugs were found.** Neither loses data or miscounts a room. Unless it says otherwise, today is March 1, 2027, and nothing is set aside.

### Bugs

1. **Double-clicking a warning can show a night that has nothing to do with it.**
   - *Input:* in a window of 1440 by 900, press "Show all 35". Double-click the middle of the 17th card, "Ring Road, Sat Mar 13", with 150 ms between the clicks.
   - *Right answer:* the Ring Road's March 13, marked "Behind", since the page says "Pick one to see its curves".
   - *What it did:* it scrolled to the curves, and showed the Ring Road's **March 31, marked "Ahead"**. The 13th card, "Campus, Fri Mar 19", gave March 17, "On pace". Both cards also went wrong at 1366 by 650 and at 1920 by 950. Single clicks were right, and so were the double clicks that were tried on the first row.
2. **In high contrast mode, what's chosen can't be read.**
   - *Input:* turn on forced colors, as Windows' contrast themes do. Here that was Chromium's emulation of `forced-colors: active`. Open /, and then click the Arena.
   - *Right answer:* the chosen nights' percents and the chosen row can be read, as the others can. These are the figures that the manager asked for.
   - *What it did:* as the page opened, 11 of the 14 chosen nights had their percent in white on near white, a contrast of 1.1 to 1. They're the ones that are on pace. The Arena's name and its 71% then did the same, as does a chosen channel's name. In a dark theme they're black on navy, at 1.4 to 1. The other rows' bars don't show at all, and the chart's key draws "This year" and "Last year" alike.

### What was tried

All of it was on the released page, in Chromium, and it was chosen to be what the first review doesn't list. Nothing else went wrong, apart from the gaps below.

- **Doing things twice, or halfway:** double clicks and double taps on "Remove", Enter held on it, dates typed key by key, two-digit years, clicks past an open tooltip, and drags broken by the wheel, the right button, Tab or leaving the window.
- **The list,** against a model of rules 15 and 16. In 350 random steps over three tabs, with links, reloads, "Add to mine" and "Use mine", the saved list, the addresses and the notices always agreed with it.
- **One tab left open for 450 days** from January 8, 2027, by moving its clock. Each day's dates, weekday columns and totals were consistent, and memory didn't grow. Five columns were sorted both ways across New Year, and downloaded. The percents in the ticket's cases 5 to 7 were right.
- **README.md's promises about widths,** in 44 views at 28 widths, with every known event set aside. They held, except that at 390 pixels with a desktop's scrollbar, the cell of "Last year then" runs up to 4 pixels past the edge.
- **Other ways to see it:** dark mode, print styles, very large fonts, the names that a screen reader gets, a mark that names 50 entries, going offline, and a processor six times slower, on which it opens in 4 seconds.

Other browsers, real Windows and a real screen reader weren't tried. The first review's seven gaps still stand, since no code has changed.

### Gaps for the owner to decide

Each was seen, and none is counted as a bug.

1. **Setting an event aside can leave a warning on the night after it** (rules 12 and 14). After "Add them all", the fourth card is the Arena's March 21, 14 rooms behind, and it names no event. It's compared with the Sunday after the concerts, which had sold 43 at this point. The next three like nights had 33, 27 and 28, and this year has 29, so against any of them it's on pace. Should an offer include the night after its event?
2. **A hotel's row can move away when it's clicked,** if another hotel has no ordinary night. Set aside February 1 to April 15, 2026 for the Harbor. At 1366 by 768, click Campus, and click again without moving the mouse. The rows have risen 33 pixels, so the page narrows to the Ring Road and doesn't widen. At 1024 by 768 they rise by up to 87. It didn't happen with an empty list, or with the known events.
3. **A screen reader isn't told that a hotel or a channel is flagged.** The Harbor's row is named "Harbor −12.7% 62%", with no "Behind", and nothing says which figure is which. The calendar and the table do say "Behind".
