# Reviews

## 2027-01-07, at f073aa1

**No bug found.** These were tried on the built server:
- 250 random games, with odd names, shared corners, ties and stalls that close at 24:00. Reports,
  scores, counts of passersby and debriefs agreed with an audit written apart from the program.
  Giving a replay the real plans as shuffled changes didn't alter its scores.
- About 45 odd account names through the class list, seating, leaving and a handover, and bad days,
  times, queries, cursors and bodies.
- 60 handovers, each racing another handover, a seating, the successor leaving, a new class list or
  the deletion of either account. Each ended as if one request had come first. Repeats with an
  `Idempotency-Key` did nothing again.
- One supervisor with 20 games of the largest size: about 250 MB of memory, a restart in 2 s, and all
  gone within a second of deleting the account. A kill while days were being played lost none.
- Twelve districts' nights falling during a 30-run replay, and a night after a restart and a
  handover. Each was played once, on time. (A scratch build saved those games with their nights 30 s
  away, and the committed build then ran them.)

### For the owner to decide
Each of these is as README.md or NOTES.md says, but could hurt someone.
1. **A handover goes by a name that nothing confirms, and can't be taken back.** With the class list
   `["kim"]`, Kim asked to join and then deleted her account. A stranger signed up as `KIM` and
   asked. Sue's handover to `kim` got 204, she got 404 from then on, and the stranger deleted the
   district. Signing up first with a listed name is another way in.
2. **Deleting an account deletes its running games, with no warning.** Sue's `DELETE /me` got 204 in
   the middle of a game, and her promoter then got 404. It could be refused until she has handed them
   over or deleted them.
3. **Handovers get around the limit on what one key holder sets up.** On a server with a
   `SUPERVISOR_KEY`, Sue set up 40 districts and handed them to two accounts without the key. Nothing
   stops her going on, and a game of the largest size takes about 10 MB.
4. **A promoter who has a team can't be the successor,** though the ticket allows anyone whom
   `GET …/promoters` lists. It gets 409 `successor_on_team`. This is the open question in NOTES.md.
5. **A former supervisor can be given a team in the same game,** knowing the town and the rivals'
   plans as they were. Nothing tells the new supervisor. She can't read them again.
