# Notes

## Open questions
None.

## Rules that must always hold
1. Jumping to the end never marks the skipped panels as read.
2. The time shared among visible panels adds up exactly to the active reading time.
3. A reader who resumes and finishes is no longer counted as having left.
4. A fast flick, or a phone left on the table, doesn't pass for attention. However a screen twitches
   or resizes, it gets 30 seconds at most from one move to the next. A change of height alone never
   makes a flick pass for attention.
5. A post that gets 204 has been saved, and none of its events is ever lost. A reader's figures
   depend only on their accepted events, however late those came, and whatever the order, the
   repeats, the idempotency keys or the version that took them in.
6. Only a series' artist sees its figures, and only the editors and apps that they let in can add to
   it.
7. A reader counts at most once among a panel's lingerers, and only if they read it, so nobody can
   make a panel stand out alone.
8. At every panel, each reader is exactly one of these: read it, skipped it, or hasn't got that far.
9. An edition's figures in the picture, and in the list of editions, are those that its report would
   give at that moment.
10. The report, the picture and the list of editions don't slow down as editions gather past readers.
11. An artist can make any other member an editor, whatever their name.

## Other rules
These are the ones that neither SPEC.md nor README.md gives.

### Events
- Of a reader's events in the same millisecond, a hidden one holds, then one with a size, then the
  one furthest down the artwork, and then the one with the widest and tallest screen. The others
  change nothing, so a hidden one with no size takes its place from an earlier millisecond.
- Hidden events with no size in one millisecond are repeats of one event, whatever else they report.
  Their numbers still have to be within the usual bounds.
- An ancient event that an earlier version saved stays and counts, but posting it again gets 400.

### Figures
- A move's tenth of a screen is measured exactly, without rounding to the artwork's pixels.
- A position is judged a flick or not by all the time that it was held, even if the screen went idle.
- Two things can take back a read or a finish. One is an event that arrives late, dated no later than
  the reader's last, as when it shows that the view was part of a flick. The other is a recount, if
  today's rules don't give it.
- Of two drop-offs that lost as many readers, the earlier panel comes first.
- The last panel counts toward a reader's five panels and their usual pace.

### The picture
- Each column's bars have their own scale, and only a zero has no bar.
- In a title or a name, a control character or a mark that turns the text's direction shows as a
  space.

### Requests
- A write that would pass a quota gets 409, and saves nothing.
- A reader's posts are saved one at a time, and an artist's eight at a time. One that waits ten
  seconds for either turn gets 503, and saves nothing.
- Registering the same boundaries again gets 200, and different ones get 409.
- Editions' names are compared byte for byte, so two that look alike may be different editions.
- A member can't decline to be an editor, or leave.
- A new editor's `id` or `name` that's null gets 400, even beside the other.
- A removed editor's editions stay, and so do the events from a revoked key.
- The log has the ids of series, and of removed editors and keys, but no words that a caller chose.
