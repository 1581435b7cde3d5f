# Notes

## What must always hold
1. A resident signs up only at a stall that they pass while it's open. A stall talks to one resident
   at a time, and signs up only those it has time to finish with before it closes.
2. Nobody belongs to two of a district's teams at once: no resident as a customer, and no promoter
   as a member.
3. A team is scored only on customers who have stayed with it, and one who leaves and rejoins never
   counts as two.
4. Each day is played once, in the district's own town, with just the stalls that its teams have
   planned. Its results never change, even if the server crashes.
5. No promoter can bring a night forward or put it off.
6. A team can't see or change a rival's plan or reports, or see the residents' routes and
   friendships. It may work out what README.md lists under "What a team can work out".
7. A save with `If-Match` never replaces a plan other than one that it names, even when two are sent
   at once.
8. Only a district's supervisor can see or change its class list. While it has one, everyone who is
   waiting in it is on the list, even if they asked just as it was set.
9. Asking again to join, while one has a place, adds nothing to what the server keeps.
10. On a server with a `SUPERVISOR_KEY`, nobody sets up a district without it, and the key is in no
    reply, log or saved data.
11. A district always has exactly one supervisor. Only they can hand it over, even when two handovers
    are sent at once, and that changes no result and moves no night.
12. Deleting an account never deletes a district, or leaves one without a supervisor, even if it's
    handed one or sets one up at that moment.
13. In a debrief, each sign-up has exactly one fate, in its own stall's row, and the rows' `stayed`
    add up to the team's score after that day.
14. A replay's days keep every rule of real ones, with exactly the real stalls except where a change
    replaces them. It changes nothing that's saved, and the same request always gets the same
    scores, which never depend on the real game's hidden dice.

## Other rules
These are the ones that SPEC.md and README.md don't give.

### Promoters and accounts
- A promoter may play in several districts, and may join, leave or be moved at any time. Customers,
  plans and reports stay with the team. Someone who has been removed may ask again.
- A class list can be set at any status, and goes with its district, which starts without one. Being
  listed gives nobody a place or a team, and a listed name needn't have an account.
- A member's first 100 places go with their account, and any others a moment later. An account that
  an earlier release deleted still takes its districts with it, if that release stopped before it
  got to them.

### The town and its days
- Friendship is mutual. Names of corners and residents have up to 60 bytes, and must match exactly.
- A stall is open from `opens` until just before `closes`, within one day. Stalls may share a corner.
  Chance decides which one a passerby sees first, and who is first of those in the same minute.
- A talk doesn't hold up a walk. Someone who is still at one stall is counted as passing the next at
  their usual time, though they can't stop there.
- In a town that was saved with a stop at 24:00, that stop is counted in hour 24, and no stall can
  meet it. Such a town can't be set again.
- The next night is the first `night_hour` that's at least an hour after the game started or a day
  was played. Nights that are missed while the server is down aren't made up: one day is played, and
  the game ends later.
- A customer who rejoins has to stay three more nights before they score again.
- A sign-up `was_recommended` if, by that morning, their opinion of the team was above 0. An opinion
  stays between -3 and 3, so three warnings undo any amount of praise.
- A replay stops if its caller hangs up, and the next may then start. One that has begun is still
  answered if its district is deleted or handed over meanwhile.

### Refusals and repeats
- Someone outside a district gets 404 for it. A promoter who tries what they may not gets 403.
- On a server with a key, a missing `Supervisor-Key` and a wrong one get the same 403
  `supervisor_key`, after any 401 or 400. Two such headers get 400.
- Someone who asks to join gets 409 if they're the supervisor, and 204 if they have a place already.
  Anyone else who is left off a class list gets 403 `not_listed`, even if the district is full.
- Listed names match as they do at login, and one that matches an earlier one gets 400.
- A plan's 412 `plan_changed` comes after every other refusal. An empty `If-Match` or a weak tag
  matches nothing, and other conditional headers are ignored.
- Someone who may not see a debrief gets 403 or 404, whatever their `through` and `by`. For anyone
  else a bad or empty one gets 400, with its name as the `field`.
- A replay is refused in this order: 400 for a malformed body, 404 or 403, 409 `not_finished`, 400
  for the first change that doesn't fit the game, and 503 `busy`. A change's `too_many_hours` has no
  `field`, since a plan's has none.
- A handover is refused in this order: 400 for a malformed body, 404 or 403 for the caller, one and
  the same 404 for any name that isn't among the promoters, 409 `successor_on_team`, and 409
  `successor_full`.
- `DELETE /me` asks for the password before it refuses a supervisor.
- Apart from asking to join and leaving, a write that's repeated with its `Idempotency-Key` gets its
  first reply even if its caller has since been removed, or has handed the district over. A plan
  gets its first `ETag`, whatever its `If-Match`. Nothing is done again.
