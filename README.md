# Comic Scroll Depth Map

A vertical comic is read as one long strip, so page views tell its artist very little. This HTTP
service shows them, panel by panel, where readers linger, skip, look back or leave. The artist or an
editor registers the panels of each edition of an episode, and reader apps post timed scroll
positions. The artist then gets a report, as figures or as a picture.

Artists need [the report](#what-the-report-means), and an app's programmer needs [the
events](#what-a-reader-app-sends). After those come [the routes](#routes), [the limits](#limits),
[upgrading](#upgrading), [what's proved](#whats-proved-and-whats-only-tested) and [the
code](#the-code).

## Try it

Build the server and start it:

    stet build
    tmp/main

It listens on `HOST` (127.0.0.1) and `PORT` (8080), and keeps its data in the folder `DATA` (data).

Then run this in another shell, with curl and Python 3. Ann joins and registers an edition of three
panels. One reader jumps from the first panel to the last, and another stops at the second.

```sh
field() { python3 -c "import json, sys; print(json.load(sys.stdin)['$1'])"; }
api() { key=$1 route=$2; shift 2; curl -s -H "Authorization: Bearer $key" "127.0.0.1:8080$route" "$@"; }

ann=$(curl -s 127.0.0.1:8080/join --json '{"name": "ann", "password": "a long password"}' | field token)
series=/series/$(api $ann /series --json '{"title": "달의 탑"}' | field id)
app=$(api $ann $series/keys --json '{"label": "web reader"}' | field key)

edition=$series/episodes/1/editions/ko
api $ann $edition -X PUT -o /dev/null --json '{"width": 800, "panels": [
  {"top": 0, "bottom": 1200}, {"top": 1400, "bottom": 2600}, {"top": 2800, "bottom": 4000}]}'

api $app $edition/events --json '{"reader": "r-17", "events": [
  {"at_ms": 1767225600000, "scroll_y": 0, "screen_width": 400, "screen_height": 600},
  {"at_ms": 1767225603000, "scroll_y": 1400, "screen_width": 400, "screen_height": 600},
  {"at_ms": 1767225605000, "scroll_y": 1400, "screen_width": 400, "screen_height": 600, "hidden": true}]}'

api $app $edition/events --json '{"reader": "r-18", "events": [
  {"at_ms": 1767225600000, "scroll_y": 0, "screen_width": 400, "screen_height": 600},
  {"at_ms": 1767225602000, "scroll_y": 700, "screen_width": 400, "screen_height": 600},
  {"at_ms": 1767225606000, "scroll_y": 700, "screen_width": 400, "screen_height": 600, "hidden": true}]}'

api $ann $edition/map > map.svg
api $ann $edition/report
```

That saves the picture as map.svg, and prints this report on one line:

```json
{"readers": 2, "finished": 1, "still_reading": 0, "left": 1, "left_before_reading": 0,
 "active_ms": 11000,
 "drop_offs": [{"panel": 2, "reach": 1, "left_after": 1}],
 "slumps": [{"from": 2, "to": 2, "left": 1}],
 "lingered_on": [],
 "panels": [
  {"panel": 1, "top": 0, "bottom": 1200, "reach": 2, "skipped": 0, "view_ms": 5000,
   "lingerers": 0, "rereaders": 0, "rereads": 0, "left_after": 0},
  {"panel": 2, "top": 1400, "bottom": 2600, "reach": 1, "skipped": 1, "view_ms": 4000,
   "lingerers": 0, "rereaders": 0, "rereads": 0, "left_after": 1},
  {"panel": 3, "top": 2800, "bottom": 4000, "reach": 1, "skipped": 0, "view_ms": 2000,
   "lingerers": 0, "rereaders": 0, "rereads": 0, "left_after": 0}]}
```

Both readers read panel 1. One skipped panel 2 and finished, and the other left after it.

## What the report means

Someone has **read** a panel once half of it has shown, or it has filled half of the screen, for 300
ms of one visit. A visit lasts until they look at a screen without that panel. Nothing that they do
later takes back a read or a finish.

- Of the **`readers`**, those who read the last panel have **`finished`**, even after a jump. The
  others are **`still_reading`** until 30 minutes after their last event, and have then **`left`**.
  They count in the **`left_after`** of the furthest panel that they read, or in
  **`left_before_reading`**.
- **`reach`** counts those who read a panel. **`skipped`** counts those who haven't, but have read a
  later one, even if they're still reading.
- **`active_ms`** is the time in which some panel was on screen, apart from flicks, idle screens and
  hidden apps. It's shared out as each panel's **`view_ms`**, by visible height.
- **`rereads`** counts the times that someone read a panel again on a later visit, and
  **`rereaders`** counts those people.
- **`lingerers`** counts those who read a panel, and whose pace there is at least twice their usual
  one. Nobody lingers until they've read five panels, or on the last panel.
  - A reader's pace on a panel is their own time there, over all sittings, divided by its length.
    That's its height plus half of each gutter between it and a neighbor. Each half is rounded down,
    and is at most the strip's width.
  - Their usual pace is the median over the panels that they read, or the larger of the middle two.
    Reading on changes it, and so can take their lingering back.
- **`lingered_on`** lists each whole run of panels that stand out, with both ends included. A panel
  stands out if it has at least two lingerers, who are at least a third of its reach.
- **`drop_offs`** lists up to three panels after which the most readers left, worst first.
- **`slumps`** lists up to three runs of one to five panels, worst first. The first is the run whose
  `left_after` adds up to most. A tie goes to the shorter run, and then to the earlier. Each of the
  others is the worst that shares no panel with those before it, if it lost anyone.

### The picture

The picture has a row for each panel, with bars and numbers for reach, skipped, lingerers, rereaders
and left after. Its labels are repeated every 25 rows. Rows that were lingered on or are in a slump
are marked, and the top names the slumps and the first ten runs that were lingered on. A long title
or name is shortened. The file has no script and loads nothing, so it uses the viewer's own fonts.

### Comparing episodes

The artist's list of editions has the first four figures of each report. To go on from the example:

```sh
api $ann "$series/editions?limit=200"
```

```json
{"editions": [{"episode": 1, "edition": "ko", "panel_count": 3,
               "readers": 2, "finished": 1, "still_reading": 0, "left": 1}], "next": null}
```

To see how well an edition held its readers, divide `finished` by `finished` plus `left`. That
leaves out those who are still reading, who would make a new episode look worse. Each edition counts
its own readers, and readings aren't joined across editions, so there's no total for the series.

## What a reader app sends

An app posts `{reader, events}` with its key, as in the example. A post is saved whole or not at
all.

- `reader` is a pseudonym that stays the same between sittings, which is how they're joined.
- Send an event when the episode opens or comes back into view, at least four times a second while
  it scrolls, and when it stops. Ten a second are plenty.
- Repeat the position once, a second after the screen stops. Then an app that's killed keeps its
  last read.
- Send an event with `"hidden": true` when the episode is closed or covered, since nothing counts
  after a reader's last event.
- `scroll_y` is how far the screen's top is below the strip's top, and `screen_width` is the width
  at which the strip is drawn. They and `screen_height` are whole numbers of the device's pixels.
- A hidden event may have a width or height of zero. It then takes its position and size from the
  event before it in time, whenever that arrives. Zero on any other event gets 400, as does a
  negative size.
- `at_ms` is milliseconds since 1970. A post gets 400 `future_event` if one is over five minutes
  ahead of the server's clock, and 400 `ancient_event` if one is under 1,000,000,000,000, as a
  negative time or a time in seconds is.
- Events may be late, out of order or repeated, so send a post again if it gets 503 or no answer.
  This route ignores the `idempotency-key` header.

### Which time counts

- A **position** is one `scroll_y` and `screen_width`, through any changes of height. Each height's
  view of it gets its own time and reads. One that's still on screen counts only once it has lasted
  a second.
- A **flick** gets no time. It's a position that's held for under a second in all, and left at over
  two screens a second, measured by its first height.
- Only the 30 seconds after the last **move** count, and then the screen is idle. A move takes the
  screen's top a tenth of a screen or more from where the last move left it. That's measured on the
  artwork, with the screen's height at that last move. Opening the episode is a move too, as is
  coming back from hidden or from a silence of 30 minutes. A change of height alone isn't.
- A **hidden** app gets no time. Nor does a silence of 30 minutes or more, unless it ends with a
  hidden event that's less than that tenth from the last move.

## Routes

`EDITION` stands for `/series/:series/episodes/:episode/editions/:edition`, in which the episode is
a number and the edition is a name of your choosing. Someone else's series gets 404.

| Route | Who | What it does |
|-|-|-|
| `POST /join`, `POST /login` | anyone | `{name, password}` gives a bearer `token`, and the member's `id`. |
| `POST /logout` | a member | It ends that session. |
| `POST`, `GET /series` | a member | `{title}` starts a series. The list includes those that you edit. |
| `POST`, `GET /series/:series/editors`, `DELETE …/:id` | the artist | `{name}` or `{id}`, and not both, makes a member an editor. |
| `POST`, `GET /series/:series/keys`, `DELETE …/:id` | the artist | `{label}` makes an app's `key`. Ten minutes after logging in, add `password`. |
| `PUT`, `GET EDITION` | the artist, editors | `{width, panels}` registers panels, in the artwork's pixels, from top to bottom without overlaps. They can't be changed, so register a recut as another edition. |
| `GET /series/:series/editions` | the artist, editors | It lists 50 editions, or 1 to 200 with `?limit=`. If `next` isn't null, pass it as `?from=` for more. An editor's list leaves out the four figures. |
| `POST EDITION/events` | an app's key | `{reader, events}` adds to a reader's events. |
| `GET EDITION/report`, `GET EDITION/map` | the artist | They give the report as JSON, and its picture as SVG. |
| `GET /healthz` | anyone | It says whether the server is ready. |

An editor whose name has an @ after its first character has to be added by the `id` that joining or
logging in gives them, and naming them gets 404. Nobody checks who owns an email address, so a
stranger could have joined under your editor's.

## Limits

### For artists and editors

- An artist may have 100 series. A series may have 100 editors, 100 keys and 10,000 editions, and an
  edition may have 500 panels and 10 million readers.
- **Finishing goes by the last panel alone.** Leave a closing logo unregistered, and split a very
  tall last panel.
- **Closing the episode doesn't end a visit.** So short glimpses add up to a read, and reopening in
  place is no reread.
- **A phone that's put down still gets its 30 seconds,** which can make its reader a lingerer there.
- **Panels a few pixels tall can give a usual pace of zero,** if over half of those that someone
  read got under a millisecond. Once they've read five, they linger on each that they read but the
  last.
- **Whoever holds an app's key can make up readers** for that series. They can't read its figures.
  But by posting until they're refused, they could count a reader's events or an edition's readers,
  and a repeated event is answered sooner than a new one.

### For an app's programmer

- A post has 1 to 1,000 events, and a `reader` of 1 to 128 bytes.
- **A reader may have 100,000 events in an edition.** That's over two hours of scrolling at ten a
  second, and under 14 minutes at 120. Further events get 409, so a reader who hasn't finished by
  then counts as having left.
- **Rounding adds up at high rates.** Each view's time is shared in whole milliseconds, and the
  error favors the lower panel. At 120 events a second, a steady reader's first and last panels were
  each off by about 12%. At ten a second they were off by 10 ms. The total is exact either way.
- **Restore the reader's place before you report,** or you'll make rereads.
- **Events don't name their device,** so a reader's devices make one timeline, and no moment counts
  twice. Two that report at once look like one reader going back and forth. If they're a tenth of a
  screen apart, two idle devices pass for attention. Closing one ends the view on the other, which
  can lose a finish.
- **A new width with the same `scroll_y` can be a move,** since it shifts the top on the artwork. So
  a page whose width keeps changing can pass for attention, unless you keep the reader's place.
- **An app that's killed in mid-flick leaves a view that nobody looked at.** If it's reopened within
  30 minutes, that view can get up to 30 seconds, a read and a finish.
- **A return in the same millisecond as a hidden event is lost.** The app counts as hidden until its
  next event.
- **A slow clock makes its reader leave early,** since their 30 minutes run from their last `at_ms`.
- **A web page on another origin has to post through its own server.**

### For whoever runs the server

- **A report slows with those who are still reading.** It takes about a second for 50,000 of them,
  on 500 panels.
- **A hostile member can fill the disk,** and then everyone's writes fail. Anyone may join, no
  account, series, edition or event is ever deleted, and the quotas are too generous to stop that.
  They can draw out a recount, and name any member as their editor. They can also slow everyone's
  writes and logins, since each post saves all of its reader's events again, which is over 2 MB at
  the limit. They can't see another artist's figures, or add to them.

## Upgrading

Stop the server and copy its data folder, since an earlier version may refuse what a later one
saves. Then start the new version on the same folder. There's no migration to run.

If the rules for the figures have changed, the server works out each reader's figures again from
their saved events. This *recount* runs in the background, and posts and reports work meanwhile. A
report mixes old figures with new until the log says `recount: every reading follows today's rules`.
After a crash it goes on from near where it was, and once it's done, later starts skip it. On a fast
disk, 43,000 short readings that all changed took about 11 seconds.

## What's proved, and what's only tested

`stet prove --thorough` checks the proofs, and `stet test --thorough --scripts` runs the tests. The
rules' numbers are those in NOTES.md. The proofs trust the store and sign-in to work as documented,
and cover readers who were saved under earlier rules once the recount has reached them.

### Proved

- A panel that was never on a reader's screen gets no time from them. No panel is read unless half
  of it showed, or it filled half of the screen (rule 1).
- The panels' times add up exactly to the active time, for each reader and in the report (rule 2).
- A reader who resumes is still one reader, and once they finish, they no longer count where they
  had stopped. Finished, still reading and left add up to the readers (rule 3).
- A reader gets at most the 30 seconds after each move, though a new width or a second device can
  make a move. A panel that only showed in flicks gets nothing (rule 4).
- A panel that shows in full is read if the screen rests there, between two events, for a second of
  the time that counts.
- A post only gets 204 once its events are saved, and no saved event is ever lost. Order, batches
  and repeats make no difference to a reader's saved events, and whenever their reading is saved,
  it's the one that all of those give (rule 5). No ancient event is added.
- A report, and the figures in the list, are only made for the series' artist. Only the artist
  changes a series' editors, and only they and those editors register its editions (rule 6).
  Registered panels never move.
- A reader counts at most once among a panel's lingerers, and only if they read it, so nobody makes
  a panel stand out alone (rule 7).
- Each reader has read a panel, skipped it or not got that far, and just one of those (rule 8).
- An edition's totals move just as its readings do. Its `readers` and `finished`, and each panel's
  reach, skipped, time, lingerers and rereads, come from those totals.
- `lingered_on` and the slumps are chosen as described above, and the drop-offs are the three worst,
  in order.

### Checked on every call

The server checks that only a series' own apps add to its events (rule 6), that the quotas hold, and
that no report or list has more readers still reading than haven't finished.

### Only tested

- Each panel's exact time, reads, rereads and lingerers are right, as is who's still reading and who
  has left. Tests compare the whole report with a plain model, in src/model.tests.
- Valid requests are accepted. Each route reads its request, passes on who asked and for which
  edition, and puts the right figures in its reply.
- Acknowledged events survive races, crashes and disk faults, and a post's `idempotency-key` makes
  no difference (rule 5).
- No other route gives figures away, only the artist makes or revokes keys, and a key is matched to
  its own series (rule 6).
- The picture's figures, and `still_reading` and `left` in the list, are the report's (rule 9). The
  picture's words are checked for overlaps with estimated widths, and not with a real font.
- Any other member can be made an editor by id (rule 11).
- Nothing that a reader does later takes back a read or a finish. That's tried on 13,824 short
  readings, and on generated ones.
- A recount starts when the rules change, and reaches everyone despite posts and crashes. One test
  starts on data that four earlier versions really wrote.
- One artist's posts don't hold up another's for long.
- An edition refuses readers past its limit, which is tested at 2 and not at 10 million.

Rule 10 was only measured by hand, on editions of 500 panels. The report and the picture each took
under 3 ms, with no past readers and with 40,000. A page of 200 editions took about 6 ms with no
readers, 10 ms with 40,000 in one edition, and 13 ms with 160,000 among them all.

## The code

| Files in src/ | What they do |
|-|-|
| strip.stet, scrolling.stet | They hold the geometry, and put a reader's events in order. |
| attention.stet, attention_rules.stet | The first turns events into looks, and the second has the terms for its claims. |
| reading.stet, lingering.stet, totals.stet | They work out one reader's figures, and add up all readers'. |
| report.stet, standing_out.stet, slumps.stet | They make the report, which picture.stet and svg.stet draw. |
| state.stet, access.stet | They define the stored data and its rules, and say who may do what. |
| draft.stet, recount.stet | They save a reading, and bring old ones up to date. |
| main.stet and the rest | They start the server, and answer its routes. |

A module's tests are beside it. src/scenes/ tests the whole server in a simulation, with a file for
each subject, and the scripts in test/ run the built program.

### Changing the rules

1. To change a threshold, edit its constant at the top of src/attention.stet, src/reading.stet or
   src/lingering.stet. Those are part of the `rulebook` that's saved with the data, so that's enough
   to start a recount, and so is changing it back.
2. For any other change to how events become figures, add 1 to `revision` in src/reading.stet. A
   test of 2,500 fixed readers fails if their readings change, as a reminder.
3. Change the number in the checks, which spell it out so that one slip can't change both. They are
   the claims in those three files, src/attention_rules.stet, src/model.tests and the tests'
   expected figures. Their 29,000 is the 30 seconds less one second. Change it here and in NOTES.md
   too.

The numbers in src/standing_out.stet and src/slumps.stet are applied as each report is made, so they
need no recount. Their claims repeat them, and the words in src/picture.stet give some numbers too.
