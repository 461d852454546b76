# Notes

## Open questions
- **Has a reader who jumps to the end finished?** Here they have, if they stay long enough to read
  the last panel. The panels that they skipped stay unread.
- **Can a finish be taken back?** Not by anything that the reader does afterward. But an event that
  arrives late can show that they only flicked past the last panel. Keeping that finish would break
  rules 4 and 5, so here it goes.
- **What is a flick, an idle screen, a read panel, or a reader who has left?** SPEC.md gives no
  numbers. Those in README.md are guesses, and haven't been tried on real readers.
- **What does a last view get, if it's never closed?** Here nothing, and nor does one that the
  reader scrolls on from after 30 minutes of silence. So a finisher whose app is killed may count as
  having left. Yet an app that's killed in mid-flick, and reopened within 30 minutes, gives that
  view 30 seconds and a read. Having apps report a still screen every few seconds would settle both.
- **May editors see the figures?** SPEC.md gives them to artists, so here they may not.
- **Can reader apps be trusted?** An app's key lets it post for any reader of one series, so whoever
  holds it can make readers up. It can't read any figures. But by posting until it's refused, it
  could count a reader's events or an edition's readers, and a repeated event is answered sooner
  than a new one.
- **Should events say which device they're from?** They don't, so two devices that are both left
  open, and both keep reporting, look like one reader going back and forth. That passes for
  attention, despite rule 4. Apps that send only the events that README.md asks for don't cause
  that. But with any app, closing one device ends the view on the other, which can lose a finish.
- **What should happen past a reader's 100,000 events?** Here the rest get 409, so a reader who
  hasn't finished by then counts as having left, despite rule 3. Folding old events into the reading
  would lift the limit, and make posts cheaper, but late events could then no longer be placed.
- **Who may join, and how long is data kept?** Anyone who can reach the service may join, and no
  account, series, edition or event is ever deleted. The quotas are too generous to stop a hostile
  member from filling the disk, or from slowing other writers: each post saves all of its reader's
  events again, which is over 2 MB at the limit.
- **Should an editor have a say?** Here an artist may add any member, who can't decline or leave.

## Rules that must always hold
1. Jumping to the end never marks the skipped panels as read.
2. The time shared among visible panels adds up exactly to the active reading time.
3. A reader who resumes and finishes is no longer counted as having left.
4. A fast flick, or a phone left on the table, doesn't pass for attention. However a screen twitches
   or resizes, it gets 30 seconds at most from one move to the next.
5. Events that arrive twice, late or out of order give the same figures, and none that was
   acknowledged is lost. A post that gets 204 has been saved.
6. Nobody else sees my series' figures, and only the editors and apps that I let in can add to it.
7. A reader's figures depend on their events, and not on which version took them in.

## Other rules
- A reader's events from several devices make one timeline, so no moment is counted twice.
- Of a reader's events in the same millisecond, a hidden one holds, or else the one furthest down
  the artwork, and then the one with the widest and tallest screen. The others change nothing.
- A move's tenth of a screen is measured exactly, without rounding to the artwork's pixels.
- A view is judged a flick or not by all the time that it was held, even if the screen went idle.
- A reader who has finished stays finished, whatever they do afterward, even if they start again and
  stop partway. Nothing that they do afterward takes back a read.
- So a view that's still on screen counts only once it has lasted a second, and can't be a flick.
- An event that arrives late, dated no later than the reader's last, can take back a read or a
  finish, as when it shows that the view was part of a flick.
- So can a recount, if today's rules don't give it.
- Readings aren't joined across editions, since their panels differ.
- Drop-offs go by the number of readers lost, and a tie goes to the earlier panel.
- Registering the same boundaries again gets 200, and different ones get 409.
- A write that would pass a quota gets 409, and saves nothing.
- A reader's posts are saved one at a time, and an artist's eight at a time. One that waits ten
  seconds for either turn gets 503, and saves nothing.
- A removed editor's editions stay, and so do the events from a revoked key.
- Editions' names are compared byte for byte, so two that look alike may be different editions.
- The log has the ids of series, and of removed editors and keys, but no words that a caller chose.
