# Reviews

## 2027-01-08, of 89dfa11

**No bug found.**

### What I tried
All of it was on the built server, over HTTP.
- 3,399 random readers of 40 editions, at the edge of each threshold and on changing screens. Their
  events came shuffled and repeated from 32 callers at once, through four kills. Every panel's
  figures, and the four numbers in each report and in the list, matched a model of my own.
- A series' routes as a stranger, another artist, an editor, its own app and another's. Also a
  removed editor, a revoked key, repeated idempotency keys and another series' cursor.
- Odd titles, edition names and reader ids, in paging and in the picture. Also malformed events.
- The limits on series, keys, editions, panels and events, and racing to register one edition.
- 20,000 readers from the version before lingering, with a kill and posts during the recount.
- 100,000 current readers of one edition, who then all finished. A page of 200 editions took 2 to
  4 ms throughout. The report took 0.3 s while they were reading, and under 1 ms afterward.
- Data files cut in half, and a second server on the same folder. Each time it either refused to
  start, or gave the same list as before.

I didn't fill the disk, reach 10 million readers, or look at the picture in a browser.

### For the owner to decide
None of these breaks a written rule, but each could mislead or annoy an artist. Unless stated, panels
touch and are 800 by 1,000, as screens are.

1. **Should a member be able to leave as an editor?** You've decided not, but this is what it allows.
   In about 30 seconds, from one address, I made 550 accounts with 100 series each, and named Ann as
   the editor of them all. Her `GET /series` has no pages, and became 47 MB of a stranger's titles.
   She can't remove any of them.
2. **Should rounding be carried from one view to the next?** Each share is within a millisecond, as
   proved, but the error always favors the lower panel, so it adds up. A reader scrolls steadily down
   five panels at 250 pixels a second. At 120 events a second, the first and last panels get 1,768
   and 2,232 ms, where the exact shares are 2,006 and 1,994. At the advised ten a second, each is off
   by only 10 ms. The total is exact either way.
3. **Should closing the episode end a "visit"?** README.md says that a read takes 300 ms of one
   visit, and doesn't say what ends one. Someone sees the last panel for 150 ms and closes it, and
   does the same a day later. They've then read it and finished. And someone who opens panel 1 for
   five seconds on each of three days has no reread.
4. **Should a time that's plainly wrong be refused?** An app that sends seconds as `at_ms` gets 204.
   Its reader spent three seconds on each of three panels, and is reported as having left before
   reading, with 3 ms. Those events can never be deleted. Likewise, a reader whose clock is an hour
   slow has `left` while they're still reading.

You've already accepted these limits, and each did just what README.md or NOTES.md says:
- Two idle devices that report in turn for an hour got the whole hour, and 179 rereads of each panel.
  Closing one device lost a finish on the other.
- A page 20 panels down, whose width went between 800 and 785 for an hour, got the whole hour.
- An app that was killed in mid-flick on the last panel, and reopened ten minutes later, got a finish
  and 30 seconds there. One that was killed while its reader rested there got no finish.
- A late event took back a finish, and so a finisher came to have left.
- A reader who reached the last panel after their 100,000th event got 409, and counts as having left.
- A phone that was put down made a lingerer, and so did a usual pace of zero.

### What's called proved
I planted these five slips in a scratch copy, and all 135 claims were still proved. I didn't run the
tests on it. The committed code has none of them, but README.md's words covered them, so I've
corrected it.
- The list swaps `still_reading` and `left`.
- The picture is drawn for any member, as if the artist had asked.
- An editor may make an app's key.
- A recount that was done under other rules is taken as done.
- A view's time is split evenly among the panels on screen, whatever their visible heights.

## 2027-01-08, of b4f940b

**One bug found.** I looked where the review above didn't.

### Bug: a member who joined under an email address can't be made an editor
- **Input.** Ann has a series. Bora sends `POST /join` with
  `{"name": "bora@example.com", "password": "a long password"}`, gets 200, and can log in. Ann then
  sends `POST /series/:series/editors` with `{"name": "bora@example.com"}`.
- **Right answer.** 200, and Bora can register editions. NOTES.md says that an artist may make any
  member an editor, and nothing that the owner has written rules out such a name.
- **What it did.** 404 `not_found`, just as for a name that nobody has, and the same after a restart.
  Bora's `PUT` of an edition gets 404. Yet her name is taken, and such a member can be an artist. No
  route confirms or changes a name, so her only way in is a second account. `bora@studio` and
  `보라@달빛.kr` fail too, while `bora.kim` and `@bora` work.

### What I tried
All of it was on the built server, over HTTP. Apart from what's listed here, nothing went wrong.
- Members' names in other cases, widths and Unicode forms, logging out, and wrong passwords and keys.
- 16 callers posting while the disk's calls were made to fail as full, to fail to sync, or to stall
  for 35 seconds. It recovered by itself, kept every acknowledged post, and counted retries once.
- The data folder reached through a link, copied under load, and replaced while in use. Once it was
  replaced, posts got 503.
- 1,000 readers who each posted five minutes of scrolling in 60 batches. Also 32 of the longest
  readings at once, while another artist's posts took at most 0.16 s.
- A million current readers of one edition, 1.2 million posts with idempotency keys, and the largest
  bodies with indented JSON.
- Odd ways of scrolling, resuming and closing, and the preflight that a browser would send.

I didn't reach 10 million readers. The picture still hasn't been seen in a browser, since I had none.

### For the owner to decide
Unless stated, panels touch and are 800 by 1,000, as screens are.

1. **Should a web page be able to post events?** README.md's sample key is for a "web reader". But a
   preflight from another origin gets 405 with no CORS headers, so a browser would never send the
   post. Such a page needs a proxy, which README.md doesn't say.
2. **Should posts that have an `idempotency-key` be limited?** After 100,000 of them, an app's key
   gets 429 for each new one, and is told to wait for about a day. A restart doesn't help. At a post
   every five seconds, that's under 1,700 five-minute readings. It's the server library's limit, and
   posts without the header still work, but README.md gives neither the limit nor a retry for 429.
3. **Should a new height interrupt a flick?** A reader flicks past five panels of 2,000 at four
   screens a second, with a new position every 250 ms. If each position is repeated 200 ms later,
   they read nothing. If the repeat's screen is one pixel taller, they read all five and finish. That
   fits README.md's words for a flick, but not the intent of rule 4. It takes a height that keeps
   changing between reports of the position.
4. **Should resuming count as looking back?** A reader stops at panel 5. The next day their app opens
   at the top, and takes a second to restore their place. Panels 1 and 5 each get a reread.
5. **Should finishing go by the last panel alone?** Someone reads the whole story, and flicks past a
   last panel of 200 pixels, such as a logo, into the comments. They've left, and the story's end is
   the top drop-off. Someone who sees only the first 500 pixels of a last panel of 10,000, for
   400 ms, has finished.
6. **Should a hidden event need a screen's size?** If an app's closed view reports 0 by 0, the whole
   post gets 400, and the reading that came with it isn't saved. README.md doesn't rule out zero.
7. **May a report be slow while very many are reading?** With 500 panels, it took 1 s for 50,000
   current readers, and 12 s for a million. Of eight such reports at once, four got 500, 503 or 504.
   The list still took 1 ms, and another artist's posts weren't held up.

One rule in NOTES.md can lose a finish, too. An app that's hidden and back within one millisecond
stays hidden until its next event. Its reader got nothing for their next six seconds on the last
panel, and counted as having left.
