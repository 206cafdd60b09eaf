# Reviews

## January 8, 2027, at c5b90d0

**No bug found.**

### What was tried

All of it was on the built page, in Chromium.

- **The figures,** against a separate model written from README.md's rules. There were 48 views, on four days that include a leap day, with random nights, hotels, channels and lists of up to 50 entries. Every CSV cell, curve point and calendar tile agreed, as did the totals, the range, and the cards' shortfalls and order. So did 24 views of an uncommitted copy whose hotels overbook.
- **The list:** two tabs, a frozen tab, Back, a reload straight after a change, full or blocked storage, odd names, impossible dates, and links that are old, damaged or cut short.
- **The page:** midnight with the sheet open, seven languages, far time zones, sorting and downloading, the corners of the calendar's tiles, a finger's drag, a held key, and drags at 20 widths from 320 to 1920 pixels.

Other browsers weren't tried. Nor were holidays that move (rule 3), since the invented years have none.

### Gaps for the owner to decide

Each was seen, and none is counted as a bug. Those that could hurt most come first. Unless it says otherwise, today is March 1, 2027, and nothing is set aside.

1. **A third of nights end outside the low and the high.** With the invented future played out, 68 of the 504 hotel nights end below their low, and 98 above their high. The Airport's May 19 has a low of 110, and ends at 84. The page says only that a night "can still" end outside, so a manager may take the low for a floor. Should it say how often?
2. **A link from someone with no list shows the reader other figures, with no notice** (rule 15). The sender of `/?hotel=arena&from=2027-03-19&to=2027-03-19` sees 30 rooms behind and "Low 64%". A reader who has added all the known events sees 9 behind and "Low 79%". Yet "How it works" says that "a link shows your figures". Should every link carry its list, even an empty one?
3. **A long, shallow shortfall gets no warning** (rule 7). The Ring Road's May 3 to 23 has sold 82 against 114, which is 28% behind. No one night is 5 rooms short, so it has no flag and no card, while the Harbor's May 15 is flagged though it's heading for 96%. Should a run be flagged by its total?
4. **"Use mine" throws away what was typed, with no undo** (rule 16). Save two entries, bookmark the page, remove one, and open the bookmark. Your own old list now counts as a link's. An entry that you add is gone after "Use mine", and "Add to mine" would bring the removed one back. The page does warn that changes aren't saved.
5. **A long list stops the page from reloading.** With 50 names of 40 Chinese characters, the address is 18.7 KB, and `stet run --watch` answers a reload with error 431. Opening / still works, and has the list.
6. **A tab whose save failed can stay unable to save.** Fill the storage and add an entry. Free the storage, and add one in a second tab. The first tab doesn't show that one, and its next entry isn't saved either, though there's room. It does go on saying that it couldn't save.
7. **Two tabs that save at the same instant lose one entry, with no notice.** That happened 8 times out of 8, but it took a script. Stet's guide gives the window as a few milliseconds.
