# Gear Train Checker

This is an HTTP service that checks the gear trains of a robotics club's robots. Students enter their shafts, wheels, links and motors. It reports the exact speed and direction of every shaft and wheel, and finds loops that jam and motors that fight. A student can also make a wish for a target speed. The service then suggests a gearbox of up to three stages from the club's cupboard, for a mentor to approve.

## A first run

The server keeps its data in Postgres 14 or later, and makes its own tables. To use a database of your own, export a `DATABASE_URL` that names an empty one, such as `postgres://gears:secret@127.0.0.1:5432/gears`. If that isn't set, `kit/bin/with-database` starts the installed Postgres for you, and keeps its database for the next run.

Paste these commands into bash, in this folder. The comments show the replies from an empty database. First build the server, start it, and wait until it answers:

    stet build
    export ADMIN_TOKEN=$(openssl rand -hex 16)
    kit/bin/with-database tmp/main > server.log 2>&1 &
    curl -s --retry 30 --retry-delay 1 --retry-connrefused 127.0.0.1:8080/healthz; echo
    # ok

`ADMIN_TOKEN` signs in the admin, who is account 1 and the first mentor. The admin adds a student called Ann, and stocks the cupboard:

    api() { token=$1 method=$2 route=$3; curl -sS -X $method 127.0.0.1:8080$route \
      -H "Authorization: Bearer $token" -H "Content-Type: application/json" -d "$4"; echo; }

    api $ADMIN_TOKEN POST /accounts '{"name": "ann", "role": "student"}'
    # {"id":2}
    ANN=$(api $ADMIN_TOKEN POST /accounts/2/token | cut -d'"' -f4)
    AS_OF=$(api $ADMIN_TOKEN GET /cupboard | grep -o '"as_of":"[^"]*"')
    api $ADMIN_TOKEN PUT /cupboard/12 '{"count": 4, "last_seen": 0, '"$AS_OF"'}'
    # {"teeth":12,"count":4}
    api $ADMIN_TOKEN PUT /cupboard/40 '{"count": 1, "last_seen": 0, '"$AS_OF"'}'
    # {"teeth":40,"count":1}

Ann enters a design. Its report shows that the elbow turns counterclockwise at 100/3 rpm, and that nothing turns the claw:

    api $ANN POST /designs '{
      "name": "arm",
      "shafts": ["input", "elbow", "claw"],
      "wheels": [{"name": "pinion", "shaft": "input", "teeth": 12},
                 {"name": "bull", "shaft": "elbow", "teeth": 36}],
      "links": [{"kind": "mesh", "a": "pinion", "b": "bull"}],
      "motors": [{"name": "lift", "shaft": "input", "rpm": 100, "direction": "clockwise"}]}'
    # {"id":1,"revision":1}
    api $ANN GET /designs/1/report
    # {"jammed":false,"jams":[],"shafts":[
    #   {"name":"input","state":"turning","speed":{"rpm":"100","about_rpm":100,"direction":"clockwise"}},
    #   {"name":"elbow","state":"turning","speed":{"rpm":"100/3",…,"direction":"counterclockwise"}},
    #   {"name":"claw","state":"idle"}],"wheels":[…]}

She wants the claw to turn at 10 rpm, and is offered 12 teeth driving 40. The admin's approval moves those gears from the cupboard into her design:

    api $ANN POST /designs/1/suggestions '{"from_shaft": "elbow", "to_shaft": "claw", "target_rpm": 10}'
    # {"id":1,"design_id":1,"status":"pending",…,"stages":[{"driver_teeth":12,"driven_teeth":40}],
    #   "speed":{"rpm":"10","about_rpm":10,"direction":"clockwise"},"exact":true}
    api $ADMIN_TOKEN POST /suggestions/1/approve
    # {"id":1,"design_id":1,"status":"approved",…}
    api $ANN GET /cupboard
    # {"gears":[{"teeth":12,"count":3}]}

Stop the server with `kill $!`. If it didn't start, server.log says why. To have it listen somewhere other than 127.0.0.1:8080, set `HOST` and `PORT`.

## The API

| Route | Who may call it | What it does |
|-|-|-|
| `GET /accounts`, `POST /accounts` | mentor | Lists accounts, or adds a `student` or a `mentor` |
| `POST /accounts/:id/token` | mentor | Issues a [token](#tokens), and ends the last one that was issued |
| `GET /cupboard` | anyone signed in | Lists the gears in stock. A mentor also gets `as_of`, a string that marks this look |
| `PUT /cupboard/:teeth` | mentor | Saves a [recount](#recounts) of one size |
| `POST /designs` | anyone signed in | Saves a [design](#designs-and-reports), even one that jams |
| `GET /designs`, `GET /designs/:id` | owner, mentor | Lists or shows designs |
| `PUT /designs/:id` | owner | Saves an [edit](#edits) |
| `DELETE /designs/:id` | owner | [Deletes a design](#deleting-a-design) and its suggestions, and puts its cupboard gears back |
| `GET /designs/:id/report` | owner, mentor | Gives `jammed`, `jams`, `shafts` and `wheels` |
| `POST /designs/:id/suggestions` | owner | Takes a [wish](#wishes), and suggests a gearbox that's in stock |
| `GET /suggestions`, `GET /suggestions/:id` | owner, mentor | Lists or shows suggestions. Filter by `?status=pending` or `?design_id=1` |
| `POST /suggestions/:id/approve`, `…/reject` | mentor | Decides on a suggestion |
| `GET /healthz` | anyone | Gives 200, or 503 while the database can't be reached |

A list has `items`, and a `next` to pass as `?after=` if there are more. A refusal has an `error`, and often a `code` and the `field` at fault. A write that's repeated with the same `Idempotency-Key` header gets its first reply, unless it issues a token. NOTES.md has the limits and the smaller rules.

### Designs and reports

A link joins two wheels, and its `kind` has to suit theirs:

| A link's `kind` | Joins wheels whose `kind` is | They turn |
|-|-|-|
| `mesh` | `gear`, which is the default | opposite ways |
| `mesh` | a `gear` inside a larger `ring_gear` | the same way |
| `chain` | `sprocket` | the same way |
| `belt` | `pulley` | the same way |
| `crossed_belt` | `pulley` | opposite ways |

Write an rpm as `100`, `12.5` or `"100/3"`. In a reply `rpm` is an exact fraction, and `about_rpm` is the nearest float, which is left out if the speed is too large for one. Each shaft and wheel is `turning`, `idle` or `jammed`. There are two kinds of jam:
- A `locked_loop` lists its `links`. Going round them, one turn of `shaft` comes back as `ratio` turns, and backward if `reverses` is true. Up to ten are listed for each separate part.
- A `motor_fight` lists the `demands` that two motors make of one `shaft`.

### Wishes

A wish asks for a gearbox from a turning shaft to an idle one. It has `from_shaft`, `to_shaft` and `target_rpm`, and may also have these fields:

| Field | Value | If it's left out |
|-|-|-|
| `max_stages` | 1, 2 or 3. Each stage is a pair of external gears, and so reverses the direction | 1 |
| `direction` | `clockwise` or `counterclockwise`, the way that `to_shaft` must turn | Either way will do |
| `tolerance_percent` | 0 to 100, written like an rpm. You get the fewest stages that come this near to the target | You get the nearest gearbox, however far off |

A suggestion lists its `stages` in order from `from_shaft`, and also has `pair` if there's just one. `speed` is that of `to_shaft`, `exact` says whether that's the target, and `asked` shows the wish. Approval takes the gears from the cupboard and adds them to the design, with a mesh for each stage and a new shaft between each two.

A wish that can't be met gets 409, with the first of these codes that applies:

| Code | Why |
|-|-|
| `too_many_suggestions` | The design already has 100 that are pending |
| `not_turning` | `from_shaft` isn't a shaft that's turning |
| `not_idle` | `to_shaft` isn't a shaft that's idle |
| `too_many_sizes` | `max_stages` is above 1, and over 60 sizes are in stock |
| `wrong_direction` | No allowed number of stages gives that direction |
| `design_full` | The design has no room for any number that does |
| `out_of_stock` | The cupboard has too few gears for any of those |
| `out_of_reach` | Nothing is within the tolerance. The `error` gives the nearest rpm |

With up to 60 sizes in stock, up to ten wishes at once are each answered within two seconds on four cores. Thirty at once may wait their turn, but each gets the answer that it would get alone. Nothing caps how many requests one account has open.

### Edits

An edit sends the whole new `design`, and the `revision` that it began from. It has to send `shafts`, `wheels`, `links` and `motors`, even if they're empty. Otherwise it gets 400 and changes nothing, and its `field` names the first that's missing, such as `design.shafts`. A new design may leave lists out.

A design's *cupboard gears* are the ones that an approval added to it. **A cupboard gear that the student has renamed is left for a mentor to recount.** So is one that they've removed from the design, or whose teeth or kind they've changed, since an edit changes no count.

**Tell a mentor of any gears in an edit's `left_for_recount`.** That list is in the reply to every accepted edit. It has the teeth, as approved, of each gear that this edit keeps from going back, smallest first.

### Deleting a design

Deleting a design puts back each of its cupboard gears. That size's count rises by one, and stops at 1,000,000. The student's own wheels stay out, whatever they're called.

### Recounts

To recount a size:
1. Look at `GET /cupboard` before you begin. Keep its `as_of`, and the count that it shows, which is 0 if the size isn't listed.
2. Count the gears, and send that `count`, with the one that was shown as `last_seen`, and the `as_of`.
3. If that size's count has changed since your look, even if it has changed back, nothing is saved, and you get 409 with the `code` `count_changed` and the present count. Then look and count again.

One look serves for every size, and outlasts a restart. A malformed `as_of` gets 400.

**Without `as_of`, a gear can be handed out twice.** Only the counts are then compared, so if a gear comes back, you count it, and it's approved for another design, your recount is saved and lists it again.

**Leave out any approved gears that are still lying on the shelf.** The service has already taken them off its count, and can't know that they're there. The same goes for the cupboard gears of a design that's been taken apart but not yet deleted.

### Tokens

Account 1 signs in by `ADMIN_TOKEN` alone, and nobody can issue a token for it. The admin can issue one for any other account. Any other mentor can issue one for a student or for their own account, so a new mentor's first token has to come from the admin. A request that breaks these rules gets 403, and ends no token.

**A mentor who issues a student's token can act as that student.** That's intended.

## Upgrading

**When you upgrade from a build that didn't put a deleted design's gears back, stop its copies first.** They wouldn't record which gears they hand out, and the oldest would take a gearbox for its first pair. Those builds won't start on the upgraded database.

Designs that were saved before that upgrade put their gears back too, and NOTES.md says how those are found.

## What is proved, and what is only tested

`stet prove --thorough` checks the proofs, and `stet test --thorough --scripts` runs the tests. A proof covers every input, and a test only those that it tries.

**The proofs have limits.** They begin with the records that are read from a request or the database, and end with those that are handed back, so JSON and what a SQL statement does are only tested. "No other route" means that no other calls the function which does that job, and doesn't rule out a route doing the same with SQL of its own. The proofs say nothing of a request that panics or runs out of time.

Where the database checks a rule, it does so by each commit, whichever route made the change.

### Speeds and jams

These are **proved** of the report on any design, by the names and kinds that the student entered:
- A design gets a report if, and only if, it makes sense. That means that its names are distinct and name something, its links could be built, and it's within the limits on its parts.
- Every shaft and wheel is listed, and a wheel does what its shaft does.
- The speeds that are shown meet the demand of every motor and link, exactly. Two meshing external gears are never shown turning the same way.
- Whatever isn't shown as jammed can turn, even if it's idle. So two paths that disagree always give a jam.
- A separate part that can turn is never shown as jammed, whatever the rest does. It's idle if it has no motor, and otherwise it turns.
- If any shaft is jammed, `jammed` is true and `jams` has something in it. Otherwise they're false and empty.
- An rpm that's accepted has exactly the value that was typed, and an rpm is printed exactly.

Whenever a fraction is reduced, its common factor is **checked at run time** to divide it.

These are **only tested:**
- Each jammed part has a jam that names one of its shafts, and a jam blames the right links and motors.
- A fraction is in its lowest terms, and `about_rpm` is the nearest float to it.
- The spellings of an rpm that are given above are accepted, and others are refused.
- A report is under 2 MB.

### Entering and editing a design

It's **proved** that entering or editing a design that makes no sense is refused. **The database checks** that a design keeps its owner, and that each edit raises its revision.

These are **only tested:**
- A design or an edit is saved as it was entered.
- An edit is refused whichever lists it leaves out, and no edit changes a count.

### Choosing a gearbox

These are **proved:**
- The gearbox that's chosen has at most `max_stages` stages, meets any direction and tolerance that were asked for, fits in the design, and uses no more gears of any size than are in stock.
- No other such gearbox suits the wish better, by the rules above and those for ties in NOTES.md.
- If there's such a gearbox, the search finds one, provided that `from_shaft` is turning, `to_shaft` is idle, and there aren't too many sizes. Otherwise the wish is refused.
- The gearbox gives the speed that's promised. It's called `exact` if, and only if, that speed is the target.
- A tolerance that's accepted has exactly the value that was typed, is at most 100, and is printed exactly.
- The gearbox is chosen for the wish that was sent and the design that was named. A search is asked for with all of the stock that was read, and its result is used only if the design is unchanged and its gears are still in stock.

**The compiler checks** that a search only runs through one function, which no transaction that writes can call. So a conflict between writes never repeats one. **The database checks** that a new suggestion is pending, and that all of its gears are in stock at once.

These are **only tested:**
- A search's result is handed back to the request that asked for it, and a suggestion is saved as it was proposed.
- A refused wish gets the right code, and `out_of_reach` gives the right rpm.
- A tolerance may be spelled as an rpm is.
- Ten wishes at once are answered within two seconds, and thirty all get their answers. This is tried with 60 sizes, in cupboards that are chosen to be hard. The slowest search that was found took under 0.1 s.

### Approving a gearbox

These are **proved:**
- Approving or rejecting decides only the suggestion that was named, and only if it was pending. A suggestion is shown with the status that it has.
- An approval that succeeds asks the cupboard for that suggestion's gearbox, once. No other route asks it for gears.
- An approval adds the gearbox to the suggestion's design, with each stage's gears meshing and a new shaft between each two stages, and changes nothing else in it. That design still makes sense, and every shaft that was turning turns as before.

The promised speed is **checked at run time.** Each approval analyzes the design with the gearbox in it, and is refused unless that gives the speed. **The database checks** that no count of gears is below zero, that a decision is final, and that what a suggestion asked for and promised never changes.

These are **only tested:**
- Asking the cupboard for a gearbox lowers its counts by just those gears, and a refused approval changes nothing. So "no gear is handed out twice" and "every gear or none" rest on tests for those two steps. They're tried with a gear missing and in races, and for single pairs also against a model and with crashes and retries.
- A suggestion can be approved if nothing has changed, and its gearbox jams no idle shaft.
- New shafts and gears get the names that NOTES.md gives.

### Putting gears back

These are **proved:**
- An approval asks for its gearbox's sizes to be recorded as that design's cupboard gears.
- Deleting a design puts back each recorded gear that it finds, once, and no other. No other route puts gears back.
- Putting a gear back raises its size's count by one, or leaves it at 1,000,000. It never lowers a count.

These are **only tested:**
- The record is kept and read correctly, so the right wheels count as cupboard gears after an approval, an edit or the upgrade. So it isn't proved that the gears which go back are the ones that were taken.
- Every approved gear either goes back or is listed in one edit's `left_for_recount`. This is tried on drawn runs of approvals and edits, in a race with the deletion, and with crashes and retries.
- A design goes together with its gears or not at all, and no other design changes. This is tried in races, against a model, and with crashes and retries.

### Saving a recount

It's **proved** that a recount saves the `count` that was sent if, and only if, the count that it reads for that size is `last_seen`, and any `as_of` has the same tally of that size's changes as it reads. No other route makes a recount.

These are **only tested:**
- The tally is kept and the mark is made from it correctly, so a recount with `as_of` is refused after any change to its size's count, and after no other. This is tried on drawn runs of approvals, deletions and recounts, in races, and across a restart and the upgrade.
- No approval, deletion or other recount comes between a recount's reading and its writing, and a repeat gets its first reply.

### Signing in, and keeping students apart

It's **proved** that no token is issued for account 1, that only the admin or that mentor can issue a mentor's token, and that only one route issues tokens. **The database checks** that account 1 has no stored token.

**The compiler checks** these:
- A statement can only reach the rows that `access` gives it. That module gives every student's designs and suggestions only to a mentor, and lets only a mentor change the cupboard, except to put back a deleted design's gears. The compiler holds other code to those choices, but the choices themselves are only tested.
- No route takes one of the library's signed-in callers. Those in `access` look the token up again, in the request's transaction.
- Apart from the server library, only the functions that `main` lists write to the database.

These are **only tested:**
- Signing in works out who is calling, and each route uses the real caller's rows. Every route is tried as another student, and in two worlds that differ only in one student's work. The other's replies are the same in both, except that a new id counts the club's earlier ones (NOTES.md). Timing isn't compared.
- Mentors can issue the tokens that they're allowed to, no route ends any other token, and an upgrade ends only account 1's.
- A replaced token is refused on every route, even if the request was already open.

### Limits and the health check

These are **only tested:**
- The limits on teeth, names, counts, designs, pending suggestions and idempotency keys are kept.
- `GET /healthz` follows the database, whether that's stopped, silent or dropping connections.

## The code

| In src/ | What it does |
|-|-|
| `ratio`, `gearing`, `train`, `analysis` | Work out the motion |
| `design`, `report` | Go from and to a student's names |
| `stock`, `gearbox`, `search`, `proposal` | Choose a gearbox |
| `fitting` | Puts a gearbox in a design |
| `accounts`, `cupboard`, `designs`, `suggestions` | Have the routes. Nothing in the rows above touches the database |
| `wish_route` | Runs a wish's search between its transactions |
| `cupboard_gears` | Records which wheels an approval added |
| `mark` | Is a look's `as_of` |
| `access` | Says who reaches which rows |
| `database` | Has the tables and their rules |
| `design_rules`, `proposal_rules`, `fitting_rules`, proofs/ | Define the terms of the claims, and prove the lemmas |

A module's tests are beside it, in a .tests file of the same name. Wishes, upgrades and a model of the whole cupboard have test files of their own, and club.tests and parts.tests have the shared helpers. test/built_server.py tries the built program with the largest inputs, bursts and races.
