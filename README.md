# Corners and Word of Mouth

A practice game for street promoters, as an HTTP service that stores its data. A supervisor lays out
an invented district. Teams choose corners, hours, offers and how long to talk. Each night the
service plays out the day, and teams are scored on the customers who stay.

## Running it

    stet build
    tmp/main

It listens on 127.0.0.1:8080, and keeps its data in data/. `HOST`, `PORT` and `DATA` change those,
and `HOSTS` lists the names that it's called by. Here is a whole game, with curl and Python:

```sh
call() { curl -s -X "$2" "127.0.0.1:8080$3" -H "Authorization: Bearer $1" ${4:+--json "$4"}; }
field() { python3 -c "import json, sys; print(json.load(sys.stdin)['$1'])"; }
join() { curl -s 127.0.0.1:8080/join -d "name=$1&password=a+long+password" | field token; }
sue=$(join sue); ann=$(join ann)

# Sue sets up a district, and tells Ann its id.
d=/districts/$(call $sue POST /districts '{"name":"Old Market","teams":["red","blue"]}' | field id)
call $sue PUT $d/town @sample/old-market.json
call $ann POST $d/promoters
call $sue PUT $d/promoters/ann '{"team":"red"}'
call $sue POST $d/start

# Ann counts the passersby, and places a stall.
call $ann GET $d/corners
call $ann PUT $d/teams/red/plan '{"stalls":[{"corner":"Campus Steps","opens":"09:00",
  "closes":"11:30","offer":"big_data","talk_minutes":10}]}'

# A day is played each night, but Sue doesn't wait.
for day in $(seq 13); do call $sue POST $d/days/$day > /dev/null; done
call $ann GET $d/teams/red/days/1
call $ann GET $d/scores
```

## Routes

`POST /join` and `POST /login` take a `name` and a `password`, and return the `token` that the others
need. There are also `POST /logout`, `DELETE /me` and `GET /healthz`. An error is
`{"error", "message"}`, with the `field` at fault if there is one. Below, `…` is `/districts/:id`.

| Route | Who | What |
|-|-|-|
| `POST /districts` | anyone | Sets up a district: `name`, `teams` (1 to 10), `selling_days` (1 to 60, default 10), `stall_hours` for each team each day (1 to 96, default 8) and `night_hour` in UTC (default 2) |
| `GET /districts`, `GET /teams` | anyone | The districts that you supervise, and those that you've joined. Pass the second's `next` as `?from=` for more |
| `GET …` | players | The setup, `status`, `days_played`, `last_day` and `next_night` |
| `DELETE …` | supervisor | Deletes the district and all its results |
| `PUT`, `GET …/town` | supervisor | `corners` (up to 100), `residents` (1,000) and `friendships` (5,000), as in sample/old-market.json |
| `POST …/promoters` | anyone | Asks to join |
| `GET …/promoters` | players | Who has asked, and their teams |
| `PUT …/promoters/:name` | supervisor | Puts them on one `team` |
| `DELETE …/promoters/:name` | supervisor, or that promoter | Takes them out of the district |
| `POST …/start` | supervisor | Fixes the town, and lets teams plan |
| `GET …/corners` | players | How many pass each corner in each hour |
| `PUT`, `GET …/teams/:team/plan` | that team, supervisor | Up to 4 `stalls`, each with a `corner`, `opens`, `closes`, `offer` and `talk_minutes` (1 to 60). It stands until it's changed |
| `POST …/days/:day` | supervisor | Plays the next day now |
| `GET …/teams/:team/days`, `…/days/:day` | that team, supervisor | Each day's totals, or one day's crowds, sign-ups, cancellations and word of mouth |
| `GET …/scores` | players | The teams in order |

## The game

A resident has a `route` of up to 12 stops and a `need`: `calls`, `data` or `family`. The offers
`cheap_calls`, `big_data` and `family_plan` each suit one need, and `free_gift` suits none.

- **Stopping.** A passerby stops with the chance of their `curiosity` (default 30%), and 20 points
  more for a gift. A team's own customers don't stop, and a rival's stop less the happier they are.
- **Lines.** They walk on if the wait is over their `patience` (default 5 minutes), or if the stall
  would close before they're done. Nobody hears more than one pitch a day.
- **Signing up.** The right offer sells 25% of the time, and 5 points more for each minute of talk up
  to 12. The wrong one sells 25% of the time, and a gift 70%. Signing ends any rival's contract.
- **Leaving.** Satisfaction is 20, plus 40 for the right offer, plus 2 for each minute up to 20. On
  each later night, a customer leaves with a chance from 1% at 100 to 31% at 22, or about half that
  if a friend is with the same team.
- **Word of mouth.** Customers whose satisfaction is over 50 may recommend their team to friends, and
  those who leave the wrong offer may warn them. Each remark, up to three either way, moves the
  friend's chance of stopping by 15 points, and of signing up by 10.
- **Score.** A customer counts from three days after they signed, for as long as they remain. The
  game ends with three days without stalls, so every customer has had time to stay or go.

## What's proved and what's tested

Proved, for every town, set of stalls and roll of the dice:
- A resident gets a contract only with a team whose stall they passed that day while it was open,
  after a talk that fit their patience and ended by closing time. No stall's talks overlap.
- No resident is the customer of two teams.
- A team's score is the number of residents who are with it now and signed at least three days ago,
  and each score on the scoreboard is that number. Each of its counts has a resident at most once, so
  rejoining never adds a second customer.
- A plan passes its check just when its corners exist and it fits the team's hours.
- Permission to see or change a team's affairs is given only to a promoter on that team or to the
  supervisor, and permission to run a district only to its supervisor. Looking up who those are, and
  that each route asks on behalf of its real caller, are only tested.

Checked on every change to the data: a game moves on one day at a time, a saved report never changes,
only the supervisor plays a day early or gives someone a team, and only a team or the supervisor
changes its plan. A promoter's seat is stored by district and member, so they can't have two.

Only tested: that the stalls which are played are the ones in the teams' plans; that people do stop
and sign up, at the odds above; that reports list the right sign-ups and cancellations, by an audit
of random games; the order of the scoreboard; that no reply gives away a plan or the town; and that
each night comes once, through crashes, races and outages. The largest game is played on the built
server, where a day takes about 30 ms.
