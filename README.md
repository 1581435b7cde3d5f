# Corners and Word of Mouth

This is a practice game for street promoters who sign people up to a mobile network. A supervisor
lays out an invented market district, with residents who have daily walks and friends. Teams choose
where and when to put their stalls, what to offer and how long to talk. Each night the service plays
out the day, and teams are scored on the customers who stay.

It's an HTTP service that stores its data, and it has no pages of its own. Start with
[a first game](#a-first-game). Later parts cover [running it for others](#running-it-for-others),
[every route](#routes) and [what's proved and what's tested](#whats-proved-and-whats-tested).

## A first game

Build the server and start it. It listens on 127.0.0.1:8080, and keeps its data in data/.

    stet build
    tmp/main

Leave it running, and open a second shell in the project's folder. The examples on this page need
curl and Python, and each builds on those before it, so run them in order in that one shell.

### Setting up a district

Everyone needs an account. Here Sue will supervise, and Ann will be a promoter.

```sh
call() {
  curl -s -w '\n' -X "$2" "127.0.0.1:8080$3" -H "Authorization: Bearer $1" ${4:+--json} ${4:+"$4"}
}
field() { python3 -c "import json, sys; print(json.load(sys.stdin)['$1'])"; }
join() { curl -s 127.0.0.1:8080/join -d "name=$1&password=a+long+password" | field token; }
sue=$(join sue); ann=$(join ann)
```

A district is one game, and it needs a town. A town has corners, residents who pass them at the same
times each day, and friendships. This is a very small one:

```json
{"corners": ["Station", "Park"],
 "residents": [
   {"name": "Gus", "need": "data", "curiosity": 15, "patience": 2,
    "route": [{"corner": "Station", "at": "07:23"}, {"corner": "Park", "at": "17:39"}]},
   {"name": "Tess", "need": "calls", "route": [{"corner": "Station", "at": "08:18"}]}],
 "friendships": [["Gus", "Tess"]]}
```

Sue uses sample/old-market.json, which has 100 residents. She tells Ann the district's id, so that
Ann can ask to join. Ann sees nothing of the district until Sue gives her a team.

```sh
d=/districts/$(call $sue POST /districts '{"name":"Old Market","teams":["red","blue"]}' | field id)
call $sue PUT $d/town @sample/old-market.json
call $ann POST $d/promoters
call $sue PUT $d/promoters/ann '{"team":"red"}'
call $sue POST $d/start
```

A district's setup can't be changed, and nor can its town once the game has started.

### Making a plan

Only the supervisor sees the town. Ann counts the passersby at each corner, and places a stall.

```sh
call $ann GET $d/corners
call $ann PUT $d/teams/red/plan '{"stalls":[{"corner":"Campus Steps","opens":"09:00",
  "closes":"10:00","offer":"big_data","talk_minutes":10}]}'
```

A plan counts from the next day that's played, and stands until it's changed. It can't be changed
after the last selling day.

### Sharing a plan

Teammates share one plan, and a `PUT` replaces all of it. So that you don't wipe out someone's
change, send the `ETag` of the plan that you read as `If-Match`, with its quotes. Here Ann keeps the
stall open for longer.

```sh
plan=127.0.0.1:8080$d/teams/red/plan
etag=$(curl -s $plan -H "Authorization: Bearer $ann" -o /dev/null -w '%header{etag}')
curl -s -w '\n' -X PUT $plan -H "Authorization: Bearer $ann" -H "If-Match: $etag" \
  --json '{"stalls":[{"corner":"Campus Steps","opens":"09:00",
  "closes":"11:30","offer":"big_data","talk_minutes":10}]}'
```

If the plan is no longer that one, you get 412 `plan_changed` and nothing is saved. Read it again,
and make your change to that. A save that works sends the new `ETag`. One with `If-Match: *`, or
without the header, replaces whatever is there.

An `ETag` depends only on the stalls and their order, so it outlasts nights and restarts, and comes
back if the plan does. A team that hasn't planned has the empty plan's.

### Reading a day's report

The server plays a day each night, but Sue doesn't have to wait. She plays five at once.

```sh
for day in 1 2 3 4 5; do call $sue POST $d/days/$day > /dev/null; done
call $ann GET $d/teams/red/days/5
```

Each game has its own luck, so your numbers will differ from these.

```json
{"day":5,"tally":{"score":7,"customers":19,"ever_signed_up":21},
 "stalls":[{"stall":{"corner":"Campus Steps","opens":"09:00","closes":"11:30","offer":"big_data",
   "talk_minutes":10},"passed":24,"missed":0,"talks":2,"needs":{"calls":0,"data":2,"family":0}}],
 "sign_ups":[{"resident":"Sami Abara","stall":0,"arrived":"11:08","began":"11:08",
   "is_returning":false,"was_recommended":false}],
 "cancellations":[{"resident":"Quinn Abara","signed_up_on":4,"offer":"big_data",
   "reason":"drifted_away"}],
 "recommendations":10,"warnings":0}
```

Red has 19 customers, of whom 7 have stayed long enough to score. That day 24 people `passed` the
stall, and two had `talks`, which showed their `needs`. Someone who would have stopped is `missed`
if the stall had no time for them. `recommendations` and `warnings` count what friends said of the
team.

A cancellation's `reason` is `switched` if the customer signed with a rival. Otherwise it's
`wrong_offer` if the offer didn't suit them, `rushed` if the talk was under ten minutes, and
`drifted_away` if neither.

### Finishing the game

By default a game has ten selling days, and then three without stalls.

```sh
for day in $(seq 6 13); do call $sue POST $d/days/$day > /dev/null; done
call $ann GET $d/scores
```

```json
{"days_played":13,"is_final":true,
 "teams":[{"rank":1,"team":"red","score":22},{"rank":2,"team":"blue","score":0}]}
```

## How a day is played

A resident has a `route` of up to 12 stops, from 00:00 to 23:59, and a `need`: `calls`, `data` or
`family`. A stall may close as late as 24:00. The offers `cheap_calls`, `big_data` and `family_plan`
each suit one need, and `free_gift` suits none.

- **Stopping.** A passerby stops with the chance of their `curiosity` (default 30%), and 20 points
  more for a gift. A team's own customers don't stop, and a rival's stop less the happier they are.
- **Lines.** They walk on if the wait is over their `patience` (default 5 minutes), or if the stall
  would close before they're done. Nobody hears more than one pitch a day.
- **Signing up.** The right offer sells 25% of the time, and 5 points more for each minute of talk up
  to 12. The wrong one sells 25% of the time, and a gift 70%. Signing ends any rival's contract.
- **Leaving.** Satisfaction is 20, plus 40 for the right offer, plus 2 for each minute up to 20. On
  each later night, a customer leaves with a chance from 1% at 100 to 31% at 22, or about half that
  if a friend is with the same team.
- **Word of mouth.** Customers whose satisfaction is over 50 may recommend their team to friends, and
  those who leave the wrong offer may warn them. Each remark, up to three either way, moves the
  friend's chance of stopping by 15 points, and of signing up by 10.
- **Score.** A customer counts from three days after they signed, for as long as they remain. The
  game ends with three days without stalls, so every customer has had time to stay or go.

## Reading a debrief

A debrief shows a team which of its choices kept customers.

```sh
call $ann GET "$d/teams/red/debrief?by=offer"
```

```json
{"through":13,"rows":[{"offer":"big_data","minutes_open":1500,"passed":240,"missed":6,"talks":38,
  "sign_ups":28,"returning":4,"recommended":10,"stayed":22,"too_new":0,
  "left":{"switched":0,"wrong_offer":1,"rushed":0,"drifted_away":5}}]}
```

It adds up the team's reports from day 1 to `through`, as things stood after that day. By default
that's the last day played, and each different stall has a row. With another `by`, stalls that agree
in that one field share a row. The rows that kept most come first, and those that tie are in the
order that they were first put out.

Go by `stayed`, and not by `sign_ups`: the rows' `stayed` add up to the team's score. Every other
sign-up is `too_new` to count yet, or is under `left` with its reason. Many `wrong_offer` mean that
a stall sold people what they didn't need, and many `rushed` that its talks were too short. Compare
`minutes_open` too, since a stall that was out for longer had more chances.

A cancellation is in the row that made that sign-up, however the plan has changed since. Someone who
rejoins is a new sign-up, counted under `returning`, and their earlier one remains under `left`.

## Reading a replay

A supervisor can play a finished game again, to see how much of its result was luck.

```sh
call $sue POST $d/replays '{"runs":5}'
```

```json
{"teams":[{"team":"red","actual":22,"scores":[20,22,16,23,22],"median":22,"firsts":5},
  {"team":"blue","actual":0,"scores":[0,0,0,0,0],"median":0,"firsts":0}]}
```

Each run starts with no customers or opinions, and plays every day with the stalls that the teams
really had, but with other luck. `actual` is a team's real score, and `scores` are its final scores
run by run. `median` is the middle one, or the lower of two, and `firsts` counts the runs in which
nobody scored more, so a tie counts for both teams.

The spread of `scores` is what luck alone does. A team whose `actual` is well above its `median` was
lucky. One that's first in nearly every run had the better plan, and teams that share the firsts
were too close to call.

A change asks "what if". `{"team":"red","from_day":4,"stalls":[…]}` gives red those stalls on every
selling day from day 4 until its next change, and they're checked as a plan is. Compare its medians
with those of a replay without it, and not single runs, since other stalls also change the luck. The
other teams keep their real stalls, and don't react. If red had stopped after three days, its median
would have fallen from 22 to 8:

```sh
call $sue POST $d/replays '{"runs":5,"changes":[{"team":"red","from_day":4,"stalls":[]}]}'
```

A replay saves nothing. The same request always gets the same scores, so change `dice` for new ones.
The server works on one replay at a time, and answers another with 503 `busy`. There's no queue, so
someone who runs them back to back keeps others from theirs. The largest takes about a minute, so
let any proxy in front of the server wait that long. One is cut off after ten minutes.

## Handing a district over

Hand a district over before you go on leave. You can't delete your account while you supervise any,
even a finished one: `DELETE /me` gets 409 `still_supervising` until each is handed over or deleted.

Your successor asks to join, as anyone does, so put them on the class list if there is one. Don't
give them a team.

```sh
sam=$(join sam)
call $sam POST $d/promoters
call $sue PUT $d/supervisor '{"name":"sam"}'
```

That answers 204, at any status and without the supervisor key. Sam can now do all that Sue could,
and the district counts toward his 20. The game, the teams, the class list and the next night stay
as they were. Sue is outside it, though she may ask to join and be given a team.

A handover goes by name, and is final: Sue only gets the district back if she asks to join and Sam
hands it to her. So check with your successor what their account's name is.

| Refusal | Why |
|-|-|
| 404 | Nobody of that name has asked to join, whether or not it has an account |
| 409 `successor_on_team` | They have a team, and a supervisor sees its rivals' plans. They can leave, and ask again |
| 409 `successor_full` | They already supervise 20 districts |

## Running it for others

The variables `HOST`, `PORT` and `DATA` say where the server listens and keeps its data, and `HOSTS`
lists the names that it's called by.

**Set `SUPERVISOR_KEY` before others can reach the server.** Without it anyone may set up districts,
and a few accounts' games can fill its memory. Choose a random key of at least 16 bytes, as by
`openssl rand -hex 16`, and give it to your supervisors, who send it in a `Supervisor-Key` header to
set up a district. The server won't start with a shorter or an empty one, or with one that can't be
sent: a key that begins or ends with a space or a tab, or has a line break or any other ASCII
control character but a tab. No key is refused for being long, but one of over about 32 KB can't be
sent, since its request gets 431.

The key limits nothing else: anyone can still make an account or be handed a district, and those who
already have districts keep running them. Nor does it cap how many are set up. A member supervises
at most 20 at once, but by handing them over a key holder can set up any number in all.

Accounts, and the replies that are kept for [repeated writes](#routes), take memory too. So even
with a key, someone who makes many accounts, or a player who sends many writes with new idempotency
keys, can fill it.

Nothing confirms an account's name, even if it's an email address, so ask a promoter what theirs is
before you give them a team. A class list goes by names too, and whoever signs up first with a
listed name can ask to join.

A password can't be changed or reset. So a supervisor who forgets theirs can't hand their districts
over once their session ends, and nobody else can.

## Routes

`POST /join` and `POST /login` take a `name` and a `password`, and return the `token` that the
others need. `POST /logout` ends that one session. `DELETE /me` deletes your account, and needs your
`password` too if you logged in over ten minutes ago. `GET /healthz` says that the server is up.

Below, `…` is `/districts/:id`, and the players are the supervisor and the promoters who have a
team.

| Route | Who | What |
|-|-|-|
| `POST /districts` | anyone, with the key if there is one | Sets up a district: `name`, `teams` (1 to 10), `selling_days` (1 to 60, default 10), `stall_hours` for each team each day (1 to 96, default 8) and `night_hour` in UTC (default 2) |
| `GET /districts`, `GET /teams` | anyone | The districts that you supervise, and those that you've joined. Pass the second's `next` as `?from=` for more |
| `GET …` | players | The setup, `status`, `days_played`, `last_day` and `next_night` |
| `DELETE …` | supervisor | Deletes the district and all its results |
| `PUT`, `GET …/town` | supervisor | `corners` (up to 100), `residents` (1,000) and `friendships` (5,000), in up to 7 MB, as in sample/old-market.json |
| `PUT`, `GET`, `DELETE …/class-list` | supervisor | The `names` of those who may ask to join: up to 200, of 1 to 64 bytes. Setting it removes anyone else who is waiting for a team. An empty list closes the district, and deleting it lets anyone ask |
| `POST …/promoters` | anyone, or those on the class list | Asks to join. A district has up to 200 promoters, counting those who are waiting for a team |
| `GET …/promoters` | players | Who has asked, and their teams |
| `PUT …/promoters/:name` | supervisor | Puts them on one `team` |
| `DELETE …/promoters/:name` | supervisor, or that promoter | Takes them out of the district |
| `PUT …/supervisor` | supervisor | Hands the district over to the promoter with that `name`, who has to be waiting for a team |
| `POST …/start` | supervisor | Fixes the town, and lets teams plan |
| `GET …/corners` | players | How many pass each corner in each hour |
| `PUT`, `GET …/teams/:team/plan` | that team, supervisor | Up to 4 `stalls`, each with a `corner`, `opens`, `closes`, `offer` and `talk_minutes` (1 to 60). It stands until it's changed. Both send an `ETag`, and `PUT` takes `If-Match` |
| `POST …/days/:day` | supervisor | Plays the next day now |
| `GET …/teams/:team/days`, `…/days/:day` | that team, supervisor | Each day's totals, or one day's crowds, sign-ups, cancellations and word of mouth |
| `GET …/teams/:team/debrief` | that team, supervisor | What came of each stall's sign-ups, `?through=` a day and grouped `?by=` `stall`, `corner`, `offer` or `talk_minutes` |
| `GET …/scores` | players | The teams in order |
| `POST …/replays` | supervisor | Plays a finished game again: `runs` (1 to 30, default 20), `dice` (0 to 1,000,000, default 0) and up to 20 `changes` |

An error is `{"error", "message"}`, with the `field` at fault if there is one.

A write that's repeated within a day with the same `Idempotency-Key` header gets its first reply.
Asking to join and leaving a district yourself ignore that header: each is carried out afresh, and
nothing is kept for its key.

## What a team can work out

A team is never shown a rival's plan or reports, or the town. But it can rightly learn some things:

- **From the scores.** Everyone sees each team's score after each day, and who is on which team. A
  score that rises shows that its team sold three days earlier, and one that falls that it has lost
  customers.
- **From losing a customer.** `switched` says that this resident signed with a rival that day, so a
  rival had a stall somewhere on their route. It doesn't name the team, though with two teams, or
  from later scores, that may be plain.
- **From its own stalls.** Fewer stop where a rival shares the corner, has already talked to them
  that day or has made them customers. All teams also share one roll of the dice after another, so
  any rival's plan can change a team's luck.
- **About residents.** Every player sees how many pass each corner in each hour. A report counts who
  passed a stall and what those who talked needed, which in a narrow window can single someone out.
  A sign-up gives a name and one stop of their route, and a cancellation may say whether the offer
  suited them. `was_recommended` and the counts of remarks hint at who has friends among the team's
  customers.
- **From people.** A promoter who is moved to another team knows both plans, and the supervisor sees
  the town and every plan and report. A former supervisor who is given a team knows what they saw.
- **About the class list.** Someone who asks to join learns whether they're left off a list. Players
  see who is waiting, and so that those names are on any list that there is.

## What's proved and what's tested

Find a rule in the tables below. The middle column says how it's checked.

- **Proved** means that it holds for every input. The proofs are about calls that return, so they
  don't rule out a panic, and they trust the library that stores the rows and signs people in.
- **Guarded** means that the server checks it whenever anything is saved, and refuses a change that
  breaks it.
- **Tested** means that it has only been tried, on examples, random games or simulated crashes.

A rule about saved data is proved for every route and for the nightly job. That says nothing of data
that was saved before the rule was added, or of whether a route saves what it was sent. Where the
proof is of one step, it's only tested that each route hands that step the right plan, list or
account. It's also only tested that valid requests are accepted, and that each GET sends what's
saved.

`stet prove --thorough` and `stet test --thorough --scripts` run these checks. The second also plays
the largest game on the built server, where a day takes about 30 ms, and then debriefs it, replays
it with 10 runs and hands it over. slow/largest-replay.sh does the same with all 30.

### Customers and scores

The proofs about a day and its reports cover every town, set of stalls and roll of the dice. But
they would all hold of a day on which nobody stopped.

| Rule | Check | Limits |
|-|-|-|
| A resident gets a contract only with a team whose stall they passed that day while it was open, after a talk that fit their patience and ended by closing time. No stall's talks overlap. | Proved | |
| A contract has its stall's offer and length of talk, and suits the resident just when the offer is what they need. | Proved | |
| No resident is the customer of two teams, or signs again with the team that they're already with. | Proved | |
| A team's score is the number of residents who are with it now and signed at least three days ago. | Proved | |
| Someone who leaves and rejoins counts once in the score, in `customers` and in `ever_signed_up`. | Proved | |
| The scoreboard has each team once, with that score, from highest to lowest. A team's rank is one more than the number of teams that scored more. | Proved | |
| A resident starts with no opinion of any team. A remark moves their opinion of that team by one step, up to three either way, and moves no other. | Proved | That opinions follow from what friends said is only tested. |
| People do stop, sign up, leave and talk, at the odds that this page gives. | Tested | |
| The counts of passersby are right, and a stall can meet every stop in a new town. | Tested | |

### Reports and debriefs

The proofs about a debrief take the team's reports as true.

| Rule | Check | Limits |
|-|-|-|
| A report has just its team's stalls, and names just the residents who signed with the team that day. It says rightly who is returning, and who thought well of the team that morning. | Proved | Its crowds, needs and times, the stall that it credits, and that it lists nobody twice are only tested. |
| A report has one cancellation for each customer that the team lost that day, and no others. | Proved | The reason and the day of signing are only tested. |
| In a debrief, each stall that was out has exactly one row, which it shares with just those that agree in the field that was asked for. The rows go by most `stayed`. | Proved | The order of rows that tie, and that it covers the days that were asked for, are only tested. |
| A row counts just its own stalls' sign-ups, and each has exactly one fate. It's under `left` if the reports cancel it. Otherwise it has `stayed` if it's three days old, and is `too_new` if not. | Proved | This relies on the reports' stalls and days of signing, above. A row's other totals, and which reason a cancellation is under, are only tested. |
| The rows' `stayed` add up to the score in that day's report. | Checked on every call | |

### Days and nights

| Rule | Check | Limits |
|-|-|-|
| Each saved day follows from the day before, in the district's own town, with exactly the stalls in its teams' plans, or with none after the selling days. Every team's report is saved with it. So what's proved of a day holds of what's saved. | Proved | |
| A team signs up only residents who pass a stall in its saved plan. | Proved and guarded | |
| A game starts with no customers and moves on one day at a time. Its status follows its days. | Proved and guarded | |
| A district's setup and reports never change until it's deleted, and nor does its town once the game has started. | Proved and guarded | |
| The next night is set only as the game starts or a day is played, and is then 1 to 25 hours away. | Proved and guarded | That it's at `night_hour` is only tested. |
| Only the supervisor plays a day before its night. | Proved and guarded | The proof relies on the nightly job, which checks on every call that the night has come. |
| Each night comes once, through crashes, races and outages. | Tested | |
| A game that was saved with stops at 24:00 plays on as before. | Tested | |

### Plans

| Rule | Check | Limits |
|-|-|-|
| Only a team or the supervisor changes its plan. | Proved and guarded | |
| A plan is saved only for one of the district's teams, while there's a selling day left, and only if its corners exist and it fits the team's hours. | Proved and guarded | |
| A plan passes its check whenever its corners exist and it fits the team's hours. | Proved of one step | |
| A save with `If-Match` replaces only a plan that the header matches, and a refused one changes nothing. | Proved of one step | What a header matches, and that different plans have different `ETag`s, are only tested. |

### Districts and their people

| Rule | Check | Limits |
|-|-|-|
| A district has exactly one supervisor, and a promoter has at most one team in it. | True by how it's stored | |
| Only the supervisor deletes a district, sets its town, changes its class list, gives someone a team or removes someone else. | Proved and guarded | |
| Nobody sets up a district without the `SUPERVISOR_KEY`, if there is one. | Tested | Only the comparison is proved, to accept exactly the key's bytes. The compiler checks that adding a district takes the permission that `access.founder` gives. |
| The server won't start with a key that's short, or has a character that can't be sent. | Tested | |
| A member supervises at most 20 districts, and a district has at most 200 promoters. | Guarded | |
| While a district has a class list, everyone who is waiting in it is on the list. | Proved and guarded | That names match as they do at login, that those who are listed may ask, and that no name is listed twice are only tested. |
| Clearing out those who aren't on a new class list removes nobody who is listed, has a team or is in another district. | Proved of one step | |
| Asking again to join saves nothing, and someone who has only a district's id can save nothing there but their place. | Tested | |
| Only its supervisor hands a district over, and only to someone who is waiting in it. Nobody becomes both its supervisor and a promoter. | Proved and guarded | That the name is matched as at login, and never to a deleted account, is only tested. So is that just one of two handovers at once is made. |
| A handover changes only who supervises, and ends the successor's wait. All else in every district stays as it was, including the next night. | Proved | |
| A handover is made whenever the successor is waiting and supervises fewer than 20 districts. Otherwise it changes nothing. | Proved of one step | Which refusal it gives is only tested. |
| An account is deleted only if it supervises no district, and that changes nothing of any district but who has a place there. | Proved of one step | The compiler checks that only src/state.stet deletes accounts. That anyone who supervises nothing can delete theirs, and that the clean-up takes just their places, are only tested. |
| No district is left unsupervised if an account is deleted just as it sets one up or is handed one. | Tested | |

### Replays

| Rule | Check | Limits |
|-|-|-|
| A replay is given the finished game's own setup and town, and the stalls in each selling day's reports. It's never given the real game's hidden dice, or anything about its customers but the scores. | Proved | |
| A run plays every day once, in that town, by the function that plays real days. So it keeps the rules above on contracts and talks. | Proved | |
| On a selling day each team has exactly its real stalls, or those of its latest change that has begun. Nobody else has any, and after the selling days there are none. | Proved | That changes are checked as plans are is only tested. |
| No two runs have the same seed for their luck, unless they have the same number and `dice`. | Proved | That a run starts afresh from its own seed is only tested. |
| A replay saves nothing, and uses nothing but the game and the request, so the same request gets the same scores. | Checked by the compiler | |
| Its scores, medians and firsts are those of its runs, and `actual` is the real score. | Tested | |
| Only one runs at a time. Meanwhile other requests are answered, a supervisor can play a day, and a handover doesn't stop it. | Tested | No test has a night fall during one. |

### Who sees what

The proofs about GETs are in src/privacy.stet, the only module through which one can read a
district's data. They say nothing of timing, of the replies to writes, or of what a team's own
reports give away.

| Rule | Check | Limits |
|-|-|-|
| Only a team's promoters and the supervisor get permission to see or change its plan and reports, and only the supervisor gets permission to run a district. | Proved | That no route wrongly turns them away is only tested. |
| No reply to a promoter's GET, and no refusal of one, depends on a rival's plan or reports, on the class list or whether there is one, or on anything about the town but its counts of passersby. | Proved | The proof takes the counts to be whatever `Town.footfall` returns. |
| No GET shows anyone, even the supervisor, the hidden dice or the residents' contracts and opinions, beyond the scores and the reports that they may read. | Proved | |
| Outsiders can't see a district's setup, promoters, scores or counts of passersby. | Tested | |
| A team's own reports, and the replies to its writes, don't give away a rival's plan, the town or who else is on the class list. | Tested | A team can still [work some things out](#what-a-team-can-work-out). |
| Only signing up tells whether a name has an account. | Tested | |
| The supervisor key reaches no reply, log or file. | Tested | The compiler checks that only src/supervisor_key.stet can read the server's copy. |
