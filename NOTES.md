# Notes

## What must always hold
1. A resident signs up only at a stall that they pass while it's open.
2. A stall talks to one resident at a time, and signs up only those it has time to finish with
   before it closes.
3. Nobody belongs to two of a district's teams at once: no resident as a customer, and no promoter
   as a member.
4. A customer who leaves and rejoins never counts as two customers.
5. A team is scored only on customers who have stayed with it.
6. Each day is played once, and its results never change, even if the server crashes.
7. A team can't see or change a rival's plan or reports, or see the residents' routes and
   friendships. It may work out what README.md lists under "What a team can work out".
8. A day is played in the district's own town, with just the stalls that its teams have planned.
9. No promoter can bring a night forward or put it off.
10. While a district has a class list, everyone who is waiting in it is on the list, even if they
    asked just as it was set.
11. Only a district's supervisor can see or change its class list.
12. On a server with a `SUPERVISOR_KEY`, nobody sets up a district without it, and the key is in no
    reply, log or saved data.
13. In a debrief, each sign-up has exactly one fate, in its own stall's row, and the rows' `stayed`
    add up to the team's score after that day.
14. A replay changes nothing that's saved, and the same request always gets the same scores. They
    never depend on the real game's hidden dice.
15. A replay's days keep every rule of real ones, with exactly the real stalls except where a change
    replaces them.
16. A district always has exactly one supervisor, and only they can hand it over, even when two
    handovers are sent at once.
17. A handover changes no result, and moves no night.
18. Deleting an account never deletes a district, or leaves one without a supervisor, even if it's
    handed one or sets one up at that moment.
19. A save with `If-Match` never replaces a plan other than one that it names, even when two are sent
    at once.
20. Asking again to join, while one has a place, adds nothing to what the server keeps.

## Other rules
- A promoter joins by asking, and sees nothing of the district until the supervisor gives them a
  team. Someone who has been removed may ask again. A supervisor can't join their own district.
- While there's a class list, anyone who isn't on it and asks to join gets 403 `not_listed`, even if
  the district is full. Someone who has a place already still gets 204, and the supervisor 409.
- Setting a list removes everyone who is waiting and isn't on it. Promoters who have a team keep it.
  Being listed gives nobody a place or a team.
- Listed names match accounts as they do at login, and one that matches an earlier one gets 400. A
  name needn't have an account, and no reply about the list tells whether it has.
- A list can be set at any status, and goes with its district. A district starts without one.
- Only setting up a district needs the supervisor key, so changing it takes no district away, and
  someone without it can be handed one. A missing key and a wrong one get the same 403
  `supervisor_key`, after any 401 or 400.
- A request with two `Supervisor-Key` headers gets 400, if the server has a key.
- A promoter may play in several districts, since each is a game of its own.
- An account's name may be an email address. Nothing confirms it, or any other name, so a supervisor
  should ask a promoter what theirs is before giving it a team.
- Promoters may join, leave or be moved at any time. Customers, plans and reports stay with the team.
- Someone outside a district gets 404 for it. A promoter who tries what they may not gets 403.
- A district's setup can't be changed. Its town can be replaced until the game starts.
- A plan counts from the next day that's played, and can't be changed after the last selling day.
- A plan's 412 `plan_changed` comes after every other refusal. An empty `If-Match` or a weak tag
  matches nothing, and other conditional headers are ignored.
- A save that's repeated with its `Idempotency-Key` gets its first reply and `ETag`, whatever its
  `If-Match`, and saves nothing.
- A stall is open from `opens` until just before `closes`, within one day. Stalls may share a corner.
  Chance decides which one a passerby sees first, and who is first of those in the same minute.
- A town that was saved with a stop at 24:00 still plays, though it can't be set again. That stop is
  counted in hour 24, and no stall can meet it.
- A talk doesn't hold up a walk. Someone who is still at one stall is counted as passing the next at
  their usual time, though they can't stop there.
- Friendship is mutual. Names of corners and residents have up to 60 bytes, and must match exactly.
- The supervisor chooses the night's hour, in UTC, and can also play a day at once.
- The next night is the first `night_hour` that's at least an hour after the game started or a day
  was played. Nights that are missed while the server is down aren't made up: one day is played, and
  the game ends later.
- A customer has stayed after three nights with the team, and only for as long as they remain. One
  who rejoins has to stay three more nights before they score again.
- A cancellation's reason is `switched` if they signed with a rival, or else `wrong_offer` if it
  didn't suit them, `rushed` if the talk was under ten minutes, and otherwise `drifted_away`.
- A sign-up `was_recommended` if, by that morning, their opinion of the team was above 0. Each
  friend's remark moves it a step, between -3 and 3, so three warnings undo any amount of praise.
- Teams with the same score share a rank.
- Someone who may not see a debrief gets 403 or 404, whatever their `through` and `by`. For anyone
  else a bad or empty one gets 400, with its name as the `field`.
- A replay is refused in this order: 400 for a malformed body, 404 or 403, 409 `not_finished`, 400
  for the first change that doesn't fit the game, and 503 `busy`. A change's `too_many_hours` has no
  `field`, since a plan's has none.
- A replay stops if its caller hangs up, and the next may then start. One that has begun is still
  answered if its district is deleted meanwhile.
- A district can be handed over at any status, to someone who is waiting in it. They stop waiting,
  and the former supervisor is outside it, though a replay that they've begun is still answered.
- A handover is refused in this order: 400 for a malformed body, 404 or 403 for the caller, one and
  the same 404 for any name that isn't among the promoters, 409 `successor_on_team`, and 409
  `successor_full`.
- A former supervisor who repeats a write with its `Idempotency-Key` gets its first reply, as a
  removed promoter does. Nothing is done again, except for asking to join and leaving.
- A member supervises at most 20 districts, counting those that they were handed, and a district has
  at most 200 promoters, counting those who are waiting for a team.
- `DELETE /me` asks for the password before it refuses a supervisor. A member's first 100 places go
  with their account, and any others a moment later.
- An account that an earlier release deleted still takes its districts with it, if that release
  stopped before it got to them.
