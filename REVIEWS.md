# Reviews

The owner has since settled every choice below. README.md and NOTES.md say what holds today.

## 2027-01-07, at f073aa1

**No bug found.** These were tried on the built server:
- 250 random games, with odd names, shared corners, ties and stalls that close at 24:00. Reports,
  scores, counts of passersby and debriefs agreed with an audit written apart from the program.
  Giving a replay the real plans as shuffled changes didn't alter its scores.
- About 45 odd account names through the class list, seating, leaving and a handover, and bad days,
  times, queries, cursors and bodies.
- 60 handovers, each racing another handover, a seating, the successor leaving, a new class list or
  the deletion of either account. Each ended as if one request had come first. Repeats with an
  `Idempotency-Key` did nothing again.
- One supervisor with 20 games of the largest size: about 250 MB of memory, a restart in 2 s, and all
  gone within a second of deleting the account. A kill while days were being played lost none.
- Twelve districts' nights falling during a 30-run replay, and a night after a restart and a
  handover. Each was played once, on time. (A scratch build saved those games with their nights 30 s
  away, and the committed build then ran them.)

### For the owner to decide
Each of these is as README.md or NOTES.md says, but could hurt someone.
1. **A handover goes by a name that nothing confirms, and can't be taken back.** With the class list
   `["kim"]`, Kim asked to join and then deleted her account. A stranger signed up as `KIM` and
   asked. Sue's handover to `kim` got 204, she got 404 from then on, and the stranger deleted the
   district. Signing up first with a listed name is another way in.
2. **Deleting an account deletes its running games, with no warning.** Sue's `DELETE /me` got 204 in
   the middle of a game, and her promoter then got 404. It could be refused until she has handed them
   over or deleted them.
3. **Handovers get around the limit on what one key holder sets up.** On a server with a
   `SUPERVISOR_KEY`, Sue set up 40 districts and handed them to two accounts without the key. Nothing
   stops her going on, and a game of the largest size takes about 10 MB.
4. **A promoter who has a team can't be the successor,** though the ticket allows anyone whom
   `GET …/promoters` lists. It gets 409 `successor_on_team`. This is the open question in NOTES.md.
5. **A former supervisor can be given a team in the same game,** knowing the town and the rivals'
   plans as they were. Nothing tells the new supervisor. She can't read them again.

## 2027-01-07, again, at c27dd26

**No bug found.** This looked where the review above didn't, on the built server:
- **Saved data.** A game saved by the build at 971c873 opened unchanged, played on to the same
  reports as under that build, and took a class list, a handover, a debrief and a replay. With one of
  its files cut short, altered, emptied or removed, in 156 ways, the server either had all the data
  or refused to start. A second server on the same folder wouldn't start, nor would the old build on
  newer data.
- **Nights that can't be saved.** Six large games' nights fell while the disk refused writes, and
  were each played once when it recovered. A copy that was killed 25 times as it started, with those
  nights overdue, got the same reports. (A scratch build saved the games with their nights 60 s away.)
- **Luck.** Stopping, signing up and staying matched README.md's odds in 200 games with no lines. With
  the same plans, 600 real games and 3,000 replay runs had the same mean and spread, and neighboring
  runs and `dice` were unrelated.
- **Towns.** Hostile bodies of up to 7 MB got 400 within 0.2 s. Control characters in names came back
  as sent. An upload that was cut short, or that ended after the game had started, changed nothing.
- **A whole class at once.** Of 205 who signed up and asked together, just 200 got in. They then all
  read debriefs of a game of the largest size, in under a second.
- Paging through 260 districts while some were deleted, 15 kills just after deleting an account, a
  stop during a replay, and README.md's examples as written.

### For the owner to decide
The five above are still open. These break no rule, but could hurt someone.
1. **Someone who can ask to join can fill the server's memory, even with `SUPERVISOR_KEY` set.** Each
   repeat of `POST …/promoters` with a new `Idempotency-Key` is kept for a day, and the server
   library's limit on those is for each account. With `STET_MEMORY=256M`, 66 accounts sent 770,000 in
   two minutes. A team's plan and the supervisor's next day then got 507, though both worked three
   minutes later. `POST /join` still got 503 after a class list had removed those accounts, and after
   a restart, until the server was given more memory. Nothing was lost. A class list that's set
   beforehand keeps strangers from doing this, but not those who are on it.
2. **A password can't be changed or reset.** No route does either, and logging out ends only the
   caller's own session. So a supervisor who forgets theirs can't hand their districts over once
   their session ends, and nobody else can. One whose password is known can't shut the other out.
3. **One supervisor can keep everyone else from replaying.** While Sue ran two of the largest replays
   back to back, all 39 of Tom's tries at a small one got 503 `busy`. There's no queue or quota.
4. **Teammates replace each other's plans without warning.** Ann saved a stall, Bob then saved an
   empty plan with a made-up `If-Match`, and both got 200. Nothing shows who changed it, or what it was.
