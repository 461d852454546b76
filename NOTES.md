# Notes

## Open questions
None.

## Rules that must always hold
1. Jumping to the end never marks the skipped panels as read.
2. The time shared among visible panels adds up exactly to the active reading time.
3. A reader who resumes and finishes is no longer counted as having left.
4. A fast flick, or a phone left on the table, doesn't pass for attention. However a screen twitches
   or resizes, it gets 30 seconds at most from one move to the next. A change of height alone never
   makes a flick pass for attention.
5. Events that arrive twice, late or out of order give the same figures, and none that was
   acknowledged is lost. A post that gets 204 has been saved.
6. Nobody else sees my series' figures, and only the editors and apps that I let in can add to it.
7. A reader's figures depend only on their accepted events, whatever the order, the repeats, the
   idempotency keys or the version that took them in.
8. A reader counts at most once among a panel's lingerers, and only if they read it, so nobody can
   make a panel stand out alone.
9. At every panel, each reader is exactly one of these: read it, skipped it, or hasn't got that far.
10. The picture's figures are the report's.
11. The report, the picture and the list of editions don't slow down as editions gather past readers.
12. The numbers that I see for an edition in the list are those that its report would give at that
    moment.
13. I can make any other member an editor, whatever their name.

## Other rules
The owner has decided these, and README.md gives the limits that follow from them:
- Reading the last panel is finishing, even after a jump. The skipped panels stay unread.
- An event that arrives late, dated no later than the reader's last, can take back a read or a
  finish, as when it shows that the view was part of a flick.
- The thresholds are those in README.md.
- Editors see no figures. An artist may make any member one, who can't decline or leave.
- Apps are trusted with their series' events.
- Anyone may join, and no account, series, edition or event is ever deleted.
- A view that's never closed gets no time after its last event.
- Events don't name their device, and a reader's limit is 100,000. The rest get 409.
- A new width is measured on the artwork like any other event, so it can be a move.
- Lingering goes by a reader's own usual pace, so reading on can take it back.
- A reader whose usual pace is zero lingers on each panel that they read but the last, once they've
  read five.
- Readers who were saved before there was lingering need no post. Until the recount ends,
  `lingerers` may be too low.
- Events that an earlier version saved with an ancient `at_ms` stay, and still count.

And these are the program's own:
- A reader's events from several devices make one timeline, so no moment is counted twice.
- Of a reader's events in the same millisecond, a hidden one holds, then one with a size, then the
  one furthest down the artwork, and then the one with the widest and tallest screen. The others
  change nothing, so a hidden one with no size takes its place from an earlier millisecond.
- Hidden events with no size in one millisecond are repeats of one event, whatever else they report.
  Their numbers still have to be within the usual bounds.
- A move's tenth of a screen is measured exactly, without rounding to the artwork's pixels.
- A position is judged a flick or not by all the time that it was held, even if the screen went idle.
- A reader who has finished stays finished, whatever they do afterward, even if they start again and
  stop partway. Nothing that they do afterward takes back a read.
- A recount takes back a read or a finish if today's rules don't give it.
- Readings aren't joined across editions, since their panels differ.
- Drop-offs go by the number of readers lost, and a tie goes to the earlier panel.
- The last panel counts toward a reader's five panels and their usual pace.
- Those who left before reading any panel are in no slump.
- In the picture, each column's bars have their own scale, and only a zero has no bar.
- In a title or a name there, a control character or a mark that turns the text's direction shows as
  a space.
- An editor's list of editions leaves out the four numbers, by rule 6. They aren't zeros or nulls.
- Registering the same boundaries again gets 200, and different ones get 409.
- An ancient event gets 400 even if it's already saved, and a negative `at_ms` is ancient too.
- A write that would pass a quota gets 409, and saves nothing.
- A reader's posts are saved one at a time, and an artist's eight at a time. One that waits ten
  seconds for either turn gets 503, and saves nothing.
- A new editor's `id` or `name` that's null gets 400, even beside the other.
- A removed editor's editions stay, and so do the events from a revoked key.
- Editions' names are compared byte for byte, so two that look alike may be different editions.
- The log has the ids of series, and of removed editors and keys, but no words that a caller chose.
