# Reviews

## 2027-01-08, of 89dfa11

**No bug found.**

### What I tried
All of it was on the built server, over HTTP.
- 3,399 random readers of 40 editions, at the edge of each threshold and on changing screens. Their
  events came shuffled and repeated from 32 callers at once, through four kills. Every panel's
  figures, and the four numbers in each report and in the list, matched a model of my own.
- A series' routes as a stranger, another artist, an editor, its own app and another's. Also a
  removed editor, a revoked key, repeated idempotency keys and another series' cursor.
- Odd titles, edition names and reader ids, in paging and in the picture. Also malformed events.
- The limits on series, keys, editions, panels and events, and racing to register one edition.
- 20,000 readers from the version before lingering, with a kill and posts during the recount.
- 100,000 current readers of one edition, who then all finished. A page of 200 editions took 2 to
  4 ms throughout. The report took 0.3 s while they were reading, and under 1 ms afterward.
- Data files cut in half, and a second server on the same folder. Each time it either refused to
  start, or gave the same list as before.

I didn't fill the disk, reach 10 million readers, or look at the picture in a browser.

### For the owner to decide
None of these breaks a written rule, but each could mislead or annoy an artist. Unless stated, panels
touch and are 800 by 1,000, as screens are.

1. **Should a member be able to leave as an editor?** You've decided not, but this is what it allows.
   In about 30 seconds, from one address, I made 550 accounts with 100 series each, and named Ann as
   the editor of them all. Her `GET /series` has no pages, and became 47 MB of a stranger's titles.
   She can't remove any of them.
2. **Should rounding be carried from one view to the next?** Each share is within a millisecond, as
   proved, but the error always favors the lower panel, so it adds up. A reader scrolls steadily down
   five panels at 250 pixels a second. At 120 events a second, the first and last panels get 1,768
   and 2,232 ms, where the exact shares are 2,006 and 1,994. At the advised ten a second, each is off
   by only 10 ms. The total is exact either way.
3. **Should closing the episode end a "visit"?** README.md says that a read takes 300 ms of one
   visit, and doesn't say what ends one. Someone sees the last panel for 150 ms and closes it, and
   does the same a day later. They've then read it and finished. And someone who opens panel 1 for
   five seconds on each of three days has no reread.
4. **Should a time that's plainly wrong be refused?** An app that sends seconds as `at_ms` gets 204.
   Its reader spent three seconds on each of three panels, and is reported as having left before
   reading, with 3 ms. Those events can never be deleted. Likewise, a reader whose clock is an hour
   slow has `left` while they're still reading.

You've already accepted these limits, and each did just what README.md or NOTES.md says:
- Two idle devices that report in turn for an hour got the whole hour, and 179 rereads of each panel.
  Closing one device lost a finish on the other.
- A page 20 panels down, whose width went between 800 and 785 for an hour, got the whole hour.
- An app that was killed in mid-flick on the last panel, and reopened ten minutes later, got a finish
  and 30 seconds there. One that was killed while its reader rested there got no finish.
- A late event took back a finish, and so a finisher came to have left.
- A reader who reached the last panel after their 100,000th event got 409, and counts as having left.
- A phone that was put down made a lingerer, and so did a usual pace of zero.

### What's called proved
I planted these five slips in a scratch copy, and all 135 claims were still proved. I didn't run the
tests on it. The committed code has none of them, but README.md's words covered them, so I've
corrected it.
- The list swaps `still_reading` and `left`.
- The picture is drawn for any member, as if the artist had asked.
- An editor may make an app's key.
- A recount that was done under other rules is taken as done.
- A view's time is split evenly among the panels on screen, whatever their visible heights.
