# Notes

## Open questions
- **Who is "nobody" in "Nobody belongs to two teams at once"?** It's taken to mean both residents
  and promoters, within one district. A promoter may play in several districts, since each is a
  game of its own.
- **When has a customer "stayed"?** Here, after three nights with the team, and only for as long as
  they remain. So that the last day's customers are tested too, a game ends with three days without
  stalls.
- **When is "overnight"?** Here, at an hour in UTC that the supervisor chooses. For a class that
  can't wait, the supervisor can also play a day at once.
- **Who may supervise?** Anyone with an account may set up a district, and supervises only that.

## What must always hold
1. A resident signs up only at a stall that they pass while it's open.
2. A stall talks to one resident at a time, and signs up only those it has time to finish with
   before it closes.
3. Nobody belongs to two teams at once: no resident as a customer, and no promoter as a member.
4. A customer who leaves and rejoins never counts as two customers.
5. A team is scored only on customers who have stayed with it.
6. Each day is played once, and its results never change, even if the server crashes.
7. A team can't see or change a rival's plan or reports, or see the residents' routes and
   friendships.
