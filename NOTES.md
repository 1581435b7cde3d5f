# Notes

## Open questions
- **Who is "nobody" in "Nobody belongs to two teams at once"?** It's taken to mean both residents
  and promoters, within one district. A promoter may play in several districts, since each is a
  game of its own.
- **When has a customer "stayed"?** Here, after three nights with the team, and only for as long as
  they remain. So that the last day's customers are tested too, a game ends with three days without
  stalls.
- **When is "overnight"?** Here, at an hour in UTC that the supervisor chooses. For a class that
  can't wait, the supervisor can also play a day at once.
- **Who may supervise?** Anyone with an account may set up a district, and supervises only that.
  Anyone may have an account, and one account's 20 largest games take about 220 MB of memory, so
  strangers could fill a public server. The alternative is to invite or approve supervisors.
- **Should a supervisor be able to close a district to newcomers?** Here they can't. Those who are
  waiting count toward its 200 promoters, so anyone who knows its id can fill it with new accounts,
  and ask again when they're removed.
- **Does a talk hold up the rest of a resident's walk?** Here it doesn't. Someone who is still at
  one stall is counted as passing the next at their usual time, though they can't stop there.

## What must always hold
1. A resident signs up only at a stall that they pass while it's open.
2. A stall talks to one resident at a time, and signs up only those it has time to finish with
   before it closes.
3. Nobody belongs to two teams at once: no resident as a customer, and no promoter as a member.
4. A customer who leaves and rejoins never counts as two customers.
5. A team is scored only on customers who have stayed with it.
6. Each day is played once, and its results never change, even if the server crashes.
7. A team can't see or change a rival's plan or reports, or see the residents' routes and
   friendships. It may work out what README.md lists under "What a team can work out".
8. A day is played in the district's own town, with just the stalls that its teams have planned.
9. No promoter can bring a night forward or put it off.

## Other rules
- A promoter joins by asking, and sees nothing of the district until the supervisor gives them a
  team. Someone who has been removed may ask again. A supervisor can't join their own district.
- An account's name may be an email address. Nothing confirms it, or any other name, so a supervisor
  should ask a promoter what theirs is before giving it a team.
- Promoters may join, leave or be moved at any time. Customers, plans and reports stay with the team.
- Someone outside a district gets 404 for it. A promoter who tries what they may not gets 403.
- A district's setup can't be changed. Its town can be replaced until the game starts.
- A plan counts from the next day that's played, and can't be changed after the last selling day.
- A stall is open from `opens` until just before `closes`, within one day. Stalls may share a corner.
  Chance decides which one a passerby sees first, and who is first of those in the same minute.
- A route may end at 24:00. That stop is counted in hour 24, and no stall can meet it.
- Friendship is mutual. Names of corners and residents have up to 60 bytes, and must match exactly.
- The next night is the first `night_hour` that's at least an hour after the game started or a day
  was played. Nights that are missed while the server is down aren't made up: one day is played, and
  the game ends later.
- A customer who rejoins has to stay three more nights before they score again.
- A cancellation's reason is `switched` if they signed with a rival, or else `wrong_offer` if it
  didn't suit them, `rushed` if the talk was under ten minutes, and otherwise `drifted_away`.
- A sign-up `was_recommended` if, by that morning, their opinion of the team was above 0. Each
  friend's remark moves it a step, between -3 and 3, so three warnings undo any amount of praise.
- Teams with the same score share a rank.
- A member supervises at most 20 districts, and a district has at most 200 promoters, counting those
  who are waiting for a team.
- Deleting an account deletes the districts that it supervises, even in the middle of a game.
