# Comic Scroll Depth Map

An HTTP service that turns scrolling events into panel-by-panel attention for vertical comics.
Editors register an edition's panel boundaries, reader apps post timed scroll positions, and the
artist sees where readers linger, skip, look back or leave, as figures or as a picture.

## Run it

    stet build
    tmp/main

It listens on `HOST` (127.0.0.1) and `PORT` (8080), and keeps its data in the folder `DATA` (data).
In another shell:

```sh
field() { python3 -c "import json, sys; print(json.load(sys.stdin)['$1'])"; }
api() { key=$1 route=$2; shift 2; curl -s -H "Authorization: Bearer $key" "127.0.0.1:8080$route" "$@"; }

ann=$(curl -s 127.0.0.1:8080/join --json '{"name": "ann", "password": "a long password"}' | field token)
series=/series/$(api $ann /series --json '{"title": "달의 탑"}' | field id)
app=$(api $ann $series/keys --json '{"label": "web reader"}' | field key)

edition=$series/episodes/1/editions/ko
api $ann $edition -X PUT --json '{"width": 800, "panels": [
  {"top": 0, "bottom": 1200}, {"top": 1400, "bottom": 2600}, {"top": 2800, "bottom": 4000}]}'

api $app $edition/events --json '{"reader": "r-17", "events": [
  {"at_ms": 1767225600000, "scroll_y": 0, "screen_width": 400, "screen_height": 600},
  {"at_ms": 1767225603000, "scroll_y": 1400, "screen_width": 400, "screen_height": 600},
  {"at_ms": 1767225605000, "scroll_y": 1400, "screen_width": 400, "screen_height": 600, "hidden": true}]}'

api $ann $edition/report
api $ann $edition/map > map.svg
```

That reader jumped to the end, so the three panels have a `reach` of 1, 0 and 1, and a `view_ms` of
3000, 0 and 2000.

## Compare episodes

In the artist's list of editions, each entry has the `readers`, `finished`, `still_reading` and
`left` that its report would give at that moment. Going on from above:

```sh
api $ann "$series/editions?limit=200"
```

```json
{"editions": [{"episode": 1, "edition": "ko", "panel_count": 3,
               "readers": 1, "finished": 1, "still_reading": 0, "left": 0}], "next": null}
```

A page has 50 editions, or up to 200 with `limit`. If `next` isn't null, pass it as `from` for more.
This prints how well each edition held its readers. It leaves out those who are still reading, who
would make a new episode look worse:

```sh
api $ann "$series/editions?limit=200" | python3 -c '
import json, sys
for e in json.load(sys.stdin)["editions"]:
    done = e["finished"] + e["left"]
    if done: print(e["episode"], e["edition"], format(e["finished"] / done, ".0%"), "of", done, "finished")'
```

An edition that nobody has opened has four zeros. Someone who opened two editions counts in each, so
there's no total for the series. Editors see no figures, so their list leaves out those four fields.

## Routes

`EDITION` stands for `/series/:series/episodes/:episode/editions/:edition`, in which the episode is
a number and the edition is a name of your choosing. Someone else's series gets 404.

| Route | Who | What for |
|-|-|-|
| `POST /join`, `POST /login` | anyone | `{name, password}` gives a bearer `token`, and the member's `id` |
| `POST /logout` | a member | Ends that session |
| `POST`, `GET /series` | a member | `{title}` starts a series. The list includes those that you edit |
| `POST`, `GET /series/:series/editors`, `DELETE …/:id` | the artist | `{name}` or `{id}`, and not both, makes a member an editor |
| `POST`, `GET /series/:series/keys`, `DELETE …/:id` | the artist | `{label}` makes an app's `key`. Ten minutes after logging in, add `password` |
| `PUT`, `GET EDITION` | the artist, editors | `{width, panels}`, in the artwork's pixels, from top to bottom without overlaps. They can't be changed, so register a recut as another edition |
| `GET /series/:series/editions?from=&limit=` | the artist, editors | A page of editions, with four of each report's figures for the artist alone. Pass its `next` as `from` |
| `POST EDITION/events` | an app's key | `{reader, events}` is saved whole or not at all |
| `GET EDITION/report` | the artist | The depth map's figures |
| `GET EDITION/map` | the artist | A picture of them, as an SVG file that explains itself |

An editor whose name looks like an email address has to be added by `id`. That's any name with an @
after its first character. Nobody checks who owns an address, so a stranger could have joined under
your editor's, and naming one gets 404. Ask your editor for the `id` that joining or logging in gives
them. An id works for any member.

## What a reader app sends

- `reader` is a pseudonym that stays the same between sittings, which is how they're joined.
- Send an event when the episode opens or comes back into view, at least four times a second while
  it scrolls, and when it stops. Send one with `"hidden": true` when it's closed or covered, or the
  last view gets no time.
- Repeat the position once, a second after the screen stops. Then an app that's killed keeps its
  last read.
- Ten events a second are plenty. At that rate a reader's limit (below) lasts for over two hours of
  scrolling, and at 120 a second for under 14 minutes. Past it, their reading goes no further.
- `scroll_y` is how far the screen's top is below the strip's top, and `screen_width` is the width
  at which the strip is drawn. They and `screen_height` are whole numbers of the device's pixels.
- A hidden event may have a width or height of zero. Its position and size are then ignored, and it
  takes those of the event that holds before it in time, whenever that arrives. Zero on any other
  event gets 400, as does a negative size.
- `at_ms` is milliseconds since 1970, at most five minutes ahead of the server's clock. A post with
  one under 1,000,000,000,000, such as a time in seconds, gets 400 `ancient_event` and saves nothing.
  Events may be late, out of order or repeated.
- A post that gets 503, or no answer, should be sent again. Repeated events count once, so this
  route ignores the `idempotency-key` header.

## What the report means

- **A position** is one `scroll_y` and `screen_width`, through any changes of height. One that's
  still on screen counts only once it has lasted a second.
- **A flick** gets no time. It's a position that's held for under a second in all, and left at over
  two screens a second, measured by its first height.
- **A move** is an event whose screen's top is a tenth of a screen or more, up or down, from the top
  at the last move. Both are measured on the artwork, with the screen's height at that last move.
  Opening the episode is a move too, as is coming back from hidden, or from a silence of 30 minutes.
  A change of height alone isn't.
- **An idle screen** gets nothing: only the 30 seconds after the last move count. Within them, each
  height's view of a position that's no flick gets its own time and reads.
- **A hidden app** gets no time, and nor does a silence of 30 minutes or more, unless it ends with
  a hidden event that's less than that tenth from the last move.
- **`active_ms`** is the rest of the time in which some panel was on screen. It's shared out as each
  panel's **`view_ms`**, by visible height.
- **`reach`** counts those who read a panel: half of it showed, or it filled half of the screen, for
  300 ms of one visit.
- **`skipped`** counts those who haven't read it, but have read a later one, even if they're still
  reading.
- A panel's **length** is its height, plus half of each gutter between it and a neighbor. Each half
  is rounded down, and is at most the strip's width. A reader's **pace** on it is their own `view_ms`
  over all sittings, divided by that length. Their **usual pace** is the median over the panels that
  they read, or the larger of the middle two.
- **`lingerers`** counts those who read it, and whose pace there is at least twice their usual one.
  Nobody lingers until they've read five panels, or on the last panel. Reading on changes someone's
  usual pace, so it can take their lingering back.
- A panel **stands out** if it has at least two lingerers, who are at least a third of its reach.
  **`lingered_on`** lists each whole run of such panels as `{from, to}`, from top to bottom. Both
  ends are included.
- **`rereads`** counts the times that someone read it again after looking at a screen without it,
  and **`rereaders`** counts those people.
- Of the **`readers`**, those who read the last panel have **`finished`**. The others are
  **`still_reading`** until 30 minutes after their last event, and have then **`left`**. They count
  in the **`left_after`** of the furthest panel that they read, or in **`left_before_reading`**.
- **`drop_offs`** lists up to three panels after which the most readers left, worst first.
- **`slumps`** lists up to three of `{from, to, left}`, worst first. The first is the run of one to
  five panels whose `left_after` adds up to most. A tie goes to the shorter run, and then to the
  earlier. Each of the others is the worst that shares no panel with those before it, if it lost
  anyone.

## The picture

It has a row for each panel, with bars and numbers for reach, skipped, lingerers, rereaders and left
after. The labels are repeated every 25 rows. Each row in `lingered_on` or a slump is marked in words
and color, and the top names the slumps and the first ten runs that were lingered on. A long title
or name is shortened. It has no script and loads nothing, so it uses the viewer's own fonts.

## Limits

The limits are 100 series for an artist; 100 editors, 100 keys and 10,000 editions for a series; 500
panels and 10 million readers for an edition; 1,000 events in a post; and 100,000 for one reader of
one edition. A reader who hasn't finished by then counts as having left.

- **Two devices that report at once** look like one reader going back and forth, since events don't
  name their device. If they're a tenth of a screen apart and both keep reporting, each event is a
  move, so two idle devices pass for attention. Closing one ends the view on the other, which can
  lose a finish.
- **A new width with the same `scroll_y`** is measured on the artwork, which is then drawn at another
  scale. Far enough down the strip, that shifts the top by a tenth of a screen, and is a move. So a
  page whose width keeps changing can pass for attention, unless its app keeps the reader's place.
- **A phone that's put down** still gets its 30 seconds, which can make its reader a lingerer there.
- **A comic that's mostly panels a few pixels tall** can give a reader a usual pace of zero, if over
  half of the panels that they read got under a millisecond. Any pace is at least twice that, so once
  they've read five, they linger on each panel that they read but the last.
- **An app that's killed in mid-flick** leaves a view that nobody looked at. If it's reopened within
  30 minutes, that view can get up to 30 seconds and a read, and if it shows the last panel, a
  finish. Otherwise it gets nothing.
- **Closing the episode doesn't end a visit.** So short glimpses add up to a read, and reopening in
  place is no reread.
- **Finishing goes by the last panel alone.** Editors should leave closing logos unregistered, and
  split a very tall last panel.
- **An app should restore its reader's place before it reports,** or it makes rereads.
- **A return in the same millisecond as a hidden event is lost.** The app counts as hidden until its
  next event.
- **A slow clock** makes its reader leave early, since their 30 minutes run from their last `at_ms`.
- **A web page on another origin** has to post through its own server.
- **A report slows with current readers.** It takes about a second for 50,000, on 500 panels.
- **A hostile member** of a server that's open to the public can fill its disk, and then everyone's
  writes fail. Anyone may join, nothing is deleted, and the quotas are too generous to stop that.
  They can also slow everyone's writes and logins, since each post saves all of its reader's events
  again, which is over 2 MB at the limit, and they can draw out a recount. They can name any member
  as their editor. They can't see another artist's figures, or add to them.
- **Whoever holds an app's key** can make up readers for that series. They can't read its figures.
  But by posting until they're refused, they could count a reader's events or an edition's readers,
  and a repeated event is answered sooner than a new one.

## Upgrading

When the server starts on data that was saved under other rules, it works out each reader's figures
again from their saved events. This *recount* runs in the background. Posts and reports work
meanwhile, and a report mixes old figures with new until the log says `recount: every reading
follows today's rules`. After a crash it goes on from near where it was, and once it's done, later
starts skip it. On a fast disk, 43,000 readings that nearly all changed took about 23 seconds, and
one at the limits takes about half a second.

On data from the last version without lingering, `lingerers` may be too low until the recount ends,
so `lingered_on` may lack panels. And a saved flick whose screen changed height may keep its time,
reads and finish until the recount reaches its reader.

Take a backup first, since earlier versions may refuse the data that this one saves.

The list's four numbers come from what was already saved, so they need no post or recount.

### Changing the numbers

1. Change the constant. `read_after_ms` is in src/reading.stet, lingering's two and five are in
   src/lingering.stet, and the rest are at the top of src/attention.stet: the 30 seconds, the tenth,
   the 30 minutes and a flick's two. They're all part of the `rulebook` that's saved with the data,
   so that's enough to start a recount.
2. For any other change to how events become figures, including a new constant, add 1 to `revision`
   in src/reading.stet. A test of 2,500 fixed readers fails if their readings change, as a reminder.
3. Change the number in the checks, which spell it out so that one slip can't change both. Those are
   src/attention_rules.stet, the claims and invariants in src/attention.stet and src/reading.stet,
   src/model.tests and the tests' expected figures. Their 29,000 is the 30 seconds less one. Change
   it here and in NOTES.md too.
4. Run `stet prove --thorough` and `stet test --thorough --scripts`, and deploy. There's no
   migration to write. Going back to the earlier numbers starts a recount too.

The numbers in src/standing_out.stet and src/slumps.stet are applied as each report is made, so they
need no recount. Those files and src/lingering.stet repeat their numbers in their claims, and the
words in src/picture.stet give some of them too.

## What's proved, and what's tested

The numbers are those of the rules in NOTES.md. All of the proofs share these gaps:

- They trust the store to work as documented, and sign-in to say who's asking.
- They don't say that a valid request is accepted. That's only tested.
- So is the work at each end of a route: reading the request, passing on who asked and for which
  edition, and putting the figures in the reply or the picture.
- Readers who were saved under earlier rules are covered once the recount has reached them. That it
  starts when the rules change, and reaches everyone, is only tested.

### Proved of the figures

1. **Skipped panels stay unread.** A panel that was never on a reader's screen gets no time from them
   and isn't read, at any screen size. Nor is it read if it never showed half of itself or filled
   half of the screen. A reader counts once in the reach of each panel that they read, and in no
   other.
2. **The panels' times add up exactly to the active time,** for each reader and in the report. That
   each panel gets its share by visible height is only tested. The rounding of a share is proved to
   be under a millisecond for each view, but it can add up over many views.
3. **A reader who resumes is still one reader.** They count only at their furthest panel, so once
   they finish, they no longer count where they had stopped. Finished, still reading and left add up
   to the readers. `left_before_reading` and the panels' `left_after` add up to `left`. Telling who's
   still reading from who has left is only tested.
4. **Flicks and idle screens don't pass for attention,** within these bounds. Each panel's exact
   time and reads are only tested, as are rereads.
   - A reader gets at most the 30 seconds after each move, less hidden time and the silences that get
     none. So a screen that's opened and makes no other move gets 30 seconds at most. A new width can
     be a move, and so can a second device (see Limits).
   - A panel gets nothing if it only showed in flicks, or at a position that's still on screen and
     hasn't lasted a second. That's however often each was reported, and at whatever heights.
   - In all, a reader's other positions get exactly the time that they showed before the screen was
     idle. That the active time is the part of that with a panel on screen is only tested.
   - A panel that shows in full, or fills the screen, is read if the screen rests there for a second
     between two events. The view has to begin within 29 seconds of the last move. A silence of 30
     minutes only counts if it ends with a hidden event near that move.
5. **Order, batches and repeats make no difference** to the events that are saved for a reader. One
   event holds in each millisecond: a hidden one, then one with a size, then one that's furthest
   down. One with no size takes the screen of the one that holds before it. A post saves its events
   under its own reader and edition, and adds no others. It only gets 204 once the store has saved
   them all. That a reading depends only on those events is in the next section.
6. **A report is only made for the series' artist,** and so are the figures in an entry of the list.
   Anyone else's refusal of a report is the same whatever has been read. That no route gives the
   figures away by other means is only tested.
7. **Nobody makes a panel stand out alone.** A reader counts at most once among its lingerers, and
   only if they read it. Nobody lingers on the last panel, or until they've read five. `lingered_on`
   has just the panels that stand out, in whole runs and in order. Who lingers is otherwise only
   tested, apart from taking the median of their paces.
8. **Each reader has read a panel, skipped it or not got that far,** and just one of those. `skipped`
   is the number who haven't read it and have read a later one.

A report's readers, finished, reach, skipped, viewing time, lingerers and rereads come from its own
edition's totals. Its drop-offs are the three worst, in order. Its slumps are chosen just as
described above, ties included, and no two share a panel.

In the artist's list, an edition's `readers` and `finished` are its report's, and finished, still
reading and left add up to its readers. That `still_reading` and `left` are the report's too
(rule 9) is only tested, as is paging.

### Proved of the saved data

These hold for the recount and for every route, including any that's added.

- No saved event is ever lost. Whenever a reading is saved, it's the one that all of its reader's
  events give, and the data is marked with today's `rulebook`.
- No event is added whose `at_ms` is under 1,000,000,000,000.
- An edition's totals start empty, and each figure in them moves just as its readings do.
- Only its artist changes a series' title or editors. Only its artist and editors register editions,
  and registered boundaries never move. That only its artist makes or revokes its keys is only
  tested.

It's also proved that no reading is worked out while other writers wait. They do wait while its
events are merged and saved.

### Checked as it runs

- Only a series' own apps add to its events, and its quotas hold.
- No report is sent that has more recent readers at a panel than the totals have there. Given that
  check, it's proved that `left`, `left_before_reading` and `left_after` are never negative.
- No list is sent in which an edition has more readers still reading than haven't finished.

### Only tested

- The whole report agrees with a plain model (src/model.tests), on five kinds of screen that change
  partway, and through the server with late events, waits and crashes.
- The list's numbers are the reports' (rule 9) after posts, waits, crashes and recounts, and a
  reader leaves in the same millisecond in both.
- The picture's numbers, bars and marks are the report's (rule 9). Tests read them back from the
  SVG, and check that any title or name gives a valid one. They check for overlaps with estimated
  widths, and not with a real font.
- Nothing that a reader does afterward takes back a read or a finish. That's tried on 4,096 short
  readings of the first and last panels, and on generated ones.
- An editor, an app and another artist are each sent the same by every route, whether or not a comic
  was read. That leaves out how long a reply takes, and the refusals at the limits (above).
- A post of events is taken alike with a new, a reused or a blank `idempotency-key`. 100,001 posts
  with keys of their own were tried by hand.
- Any member can be made an editor by id (rule 11). That's tried on generated names.
- Valid requests are accepted, sign-in works, and an app's key is matched to its series.
- After a recount, each report is the model's, whatever readings were saved before, and despite
  posts, crashes and disk faults. A later start doesn't do it over. One test starts on data that four
  earlier versions really wrote.
- Acknowledged events survive races, crashes and disk faults.
- A post that waits ten seconds for its turn gets 503, and counts once when it's sent again.
- An artist's posts get one share of the server, and the longest reading doesn't hold up another's.
- The limit on an edition's readers is tested at 2, and not at 10 million.

Rule 10 was only measured by hand. The report and the picture read just the totals and the last 30
minutes' unfinished readers. With 71 panels, each took under a millisecond, for no past readers and
for 40,000. With 500 panels, each took under 3 ms.

The list reads each edition's totals, and counts its recent readers without visiting them. A page of
200 editions of 71 panels took about 1 ms with no readers, and 2 to 3 ms with anything from 40,000
to 160,000 past readers, or with 40,000 current ones as well. With 500 panels, those took about 4 ms
and 8 to 11 ms.

## The code

In src/, the calculation runs from strip.stet (geometry) through scrolling.stet (events in order),
attention.stet (events to looks),
reading.stet and lingering.stet (one reader) and totals.stet (all readers) to report.stet, which gets
its runs from standing_out.stet and slumps.stet. picture.stet draws a report, with the shapes in
svg.stet. state.stet has the stored data, draft.stet holds a reading until it's saved, recount.stet
brings old readings up to date, access.stet says who may do what, and attention_rules.stet has the
terms for the claims about flicks, moves and idle time. The rest are routes.
