# Gear Train Checker

An HTTP service for a robotics club, which keeps its data in Postgres. Students enter their shafts, wheels, links and motors. It reports the exact speed and direction of every shaft and wheel, and finds loops that jam and motors that fight. Given a target speed, it suggests a gearbox of up to three stages from the cupboard, for a mentor to approve.

## Running it

Set `DATABASE_URL` to an empty database on Postgres 14 or later. The server makes its own tables, and listens on `HOST` and `PORT`, or else on 127.0.0.1:8080.

    stet build
    export ADMIN_TOKEN=$(openssl rand -hex 16)
    tmp/main &

When you upgrade from a build that didn't put a deleted design's gears back, stop its copies first, since they wouldn't record which gears they hand out, and the oldest would take a gearbox for its first pair. Those builds won't start on the upgraded database.

`ADMIN_TOKEN` signs in the admin, who is account 1 and the first mentor. The admin adds a student and stocks the cupboard:

    api() { token=$1 method=$2 route=$3; curl -s -X $method 127.0.0.1:8080$route \
      -H "Authorization: Bearer $token" -H "Content-Type: application/json" -d "$4"; echo; }

    api $ADMIN_TOKEN POST /accounts '{"name": "ann", "role": "student"}'
    ANN=$(api $ADMIN_TOKEN POST /accounts/2/token | cut -d'"' -f4)
    AS_OF=$(api $ADMIN_TOKEN GET /cupboard | grep -o '"as_of":"[^"]*"')
    api $ADMIN_TOKEN PUT /cupboard/12 '{"count": 4, "last_seen": 0, '"$AS_OF"'}'
    api $ADMIN_TOKEN PUT /cupboard/40 '{"count": 1, "last_seen": 0, '"$AS_OF"'}'

Ann enters a design. Its report has the elbow turning counterclockwise at `"100/3"` rpm, and the claw idle:

    api $ANN POST /designs '{
      "name": "arm",
      "shafts": ["input", "elbow", "claw"],
      "wheels": [{"name": "pinion", "shaft": "input", "teeth": 12},
                 {"name": "bull", "shaft": "elbow", "teeth": 36}],
      "links": [{"kind": "mesh", "a": "pinion", "b": "bull"}],
      "motors": [{"name": "lift", "shaft": "input", "rpm": 100, "direction": "clockwise"}]}'
    api $ANN GET /designs/1/report

She wants the claw at 10 rpm, and is offered 12 teeth driving 40. Approval moves those gears from the cupboard into her design:

    api $ANN POST /designs/1/suggestions '{"from_shaft": "elbow", "to_shaft": "claw", "target_rpm": 10}'
    api $ADMIN_TOKEN POST /suggestions/1/approve

## The API

| Route | Who | What |
|-|-|-|
| `GET /accounts`, `POST /accounts` | mentor | Lists accounts, or adds a `student` or a `mentor` |
| `POST /accounts/:id/token` | mentor (see below) | Issues a token, and ends the last one that was issued |
| `GET /cupboard` | anyone signed in | Lists the gears in stock. A mentor also gets `as_of`, a string that marks this look |
| `PUT /cupboard/:teeth` | mentor | Sets the `count` of one size, if its present count is `last_seen` and hasn't changed since `as_of` (see below) |
| `POST /designs` | anyone signed in | Saves a design, even one that jams |
| `GET /designs`, `GET /designs/:id` | owner, mentor | Lists or shows designs |
| `PUT /designs/:id` | owner | Takes the whole new `design`, and the `revision` that the edit began from (see below) |
| `DELETE /designs/:id` | owner | Deletes a design and its suggestions, and puts its cupboard gears back (see below) |
| `GET /designs/:id/report` | owner, mentor | Gives `jammed`, `jams`, `shafts` and `wheels` |
| `POST /designs/:id/suggestions` | owner | Suggests a gearbox in stock, from a turning shaft to an idle one (see below) |
| `GET /suggestions`, `GET /suggestions/:id` | owner, mentor | Lists or shows suggestions. Filter by `?status=pending` or `?design_id=1` |
| `POST /suggestions/:id/approve`, `…/reject` | mentor | Decides on one |
| `GET /healthz` | anyone | Gives 200, or 503 while the database can't be reached |

A list has `items`, and a `next` to pass as `?after=` if there are more. A refusal has an `error`, and often a `code` and the `field` at fault. A write that's repeated with the same `Idempotency-Key` header gets its first reply, apart from issuing a token.

Account 1 signs in by `ADMIN_TOKEN` alone, and nobody can issue a token for it. The admin can issue one for any other account. Any other mentor can issue one for a student or for their own account, so a new mentor's first token has to come from the admin. A request that breaks these rules gets 403, and ends no token. **A mentor who issues a student's token can act as that student.** That's intended.

To recount a size:
1. Look at `GET /cupboard` before you begin. Keep its `as_of`, and the count that it shows, which is 0 if the size isn't listed.
2. Count the gears, and send that `count`, with the one that was shown as `last_seen`, and the `as_of`.
3. If that size's count has changed since your look, even if it has changed back, nothing is saved, and you get 409 with the `code` `count_changed` and the present count. Then look and count again.

One look serves for every size, and outlasts a restart. A malformed `as_of` gets 400. **Without `as_of`, a gear can be handed out twice.** Only the counts are then compared, so if a gear comes back, you count it, and it's approved for another design, your recount is saved and lists it again.

**Leave out any approved gears that are still lying on the shelf.** The service has already taken them off its count, and can't know that they're there. The same goes for the cupboard gears of a design that's been taken apart but not yet deleted.

An edit replaces the whole design, so it has to send `shafts`, `wheels`, `links` and `motors`, even if they're empty. Otherwise it gets 400 and changes nothing, and its `field` names the first that's missing, such as `design.shafts`. A new design may leave lists out.

Deleting a design puts back each of its cupboard gears, which are the ones that an approval added to it. That size's count rises by one, and stops at 1,000,000. The student's own wheels stay out, whatever they're called. **A cupboard gear that the student has renamed is left for a mentor to recount.** So is one that they've removed from the design, or whose teeth or kind they've changed, since an edit changes no count. **Tell a mentor of any gears in an edit's `left_for_recount`.** That list is in the reply to every accepted edit, and has the teeth, as approved, of each gear that this edit keeps from going back, smallest first. Designs that were saved before the upgrade put their gears back too, and NOTES.md says how those are found.

A wish has `from_shaft`, `to_shaft` and `target_rpm`, and may have these:

| Field | Value | If it's left out |
|-|-|-|
| `max_stages` | 1, 2 or 3. Each stage is a pair of external gears | 1 |
| `direction` | `clockwise` or `counterclockwise`, the way that `to_shaft` must turn | Either way will do |
| `tolerance_percent` | 0 to 100, written like an rpm. You get the fewest stages that come this near to the target | You get the nearest gearbox, however far off |

A suggestion lists its `stages` in order from `from_shaft`, and also has `pair` if there's just one. `speed` and `exact` describe `to_shaft`, and `asked` shows the wish. Approval adds the gears and their meshes to the design, with a new shaft between each two stages. If the two shafts will do but the wish can't be met, it gets 409 with the first of these codes that applies:
- `too_many_sizes`: `max_stages` is above 1, and over 60 sizes are in stock.
- `wrong_direction`: no allowed number of stages gives that direction.
- `design_full`: the design has no room for any number that does.
- `out_of_stock`: the cupboard has too few gears for any of those.
- `out_of_reach`: nothing is within the tolerance. The `error` gives the nearest rpm.

With up to 60 sizes in stock, up to ten wishes at once are each answered within two seconds on four cores. Thirty at once may wait their turn, but each gets the answer that it would get alone.

| A link's `kind` | Joins wheels whose `kind` is | They turn |
|-|-|-|
| `mesh` | `gear`, which is the default | opposite ways |
| `mesh` | a `gear` inside a larger `ring_gear` | the same way |
| `chain` | `sprocket` | the same way |
| `belt` | `pulley` | the same way |
| `crossed_belt` | `pulley` | opposite ways |

Write an rpm as `100`, `12.5` or `"100/3"`. In a reply `rpm` is an exact fraction, and `about_rpm` is the nearest float, which is left out if the speed is too large for one. Each shaft and wheel is `turning`, `idle` or `jammed`. There are two kinds of jam:
- A `locked_loop` lists its `links`. Going round them, one turn of `shaft` comes back as `ratio` turns, and backward if `reverses` is true. Up to ten are listed for each separate part.
- A `motor_fight` lists the `demands` that two motors make of one `shaft`.

NOTES.md has the limits and the smaller rules.

## What's checked

**Proved,** of the report on any design, by the names and kinds that the student entered:
- A design gets a report if, and only if, it makes sense: its names are distinct and name something, its links could be built, and it's within the limits on its parts. Entering or editing one that doesn't is refused.
- Every shaft and wheel is listed, and a wheel does what its shaft does.
- The speeds that are shown meet the demand of every motor and link, exactly. Two meshing external gears are never shown turning the same way.
- Whatever isn't shown as jammed can turn, even if it's idle. So two paths that disagree always give a jam.
- A separate part that can turn is never shown as jammed, whatever the rest does. It's idle if it has no motor, and otherwise it turns.
- If any shaft is jammed, `jammed` is true and `jams` has something in it. Otherwise they're false and empty.
- An rpm that's accepted has exactly the value that was typed, and an rpm is printed exactly.

**Proved,** of suggestions:
- The gearbox that's chosen has at most `max_stages` stages, meets any direction and tolerance that were asked for, fits in the design, and uses no more gears of any size than are in stock.
- No other such gearbox suits the wish better, by the rules in NOTES.md, including those for ties.
- If there's such a gearbox, the search finds one, provided that `from_shaft` is turning, `to_shaft` is idle, and there aren't too many sizes. Otherwise the wish is refused.
- The gearbox gives the speed that's promised. It's called `exact` if, and only if, that speed is the target.
- A tolerance that's accepted has exactly the value that was typed, is at most 100, and is printed exactly.
- The gearbox is chosen for the wish that was sent and the design that was named. A search is asked for with all of the stock that was read, and its result is used only if the design is unchanged and its gears are still in stock. Handing that result back to the same request is only tested.
- Approving or rejecting decides only the suggestion that was named, and only if it was pending. A suggestion is shown with the status that it has.
- An approval that succeeds asks the cupboard for that suggestion's gearbox, once. No other route asks it for gears.
- An approval adds the gearbox to the suggestion's design, with each stage's gears meshing and a new shaft between each two stages, and changes nothing else in it. That design still makes sense, and every shaft that was turning turns as before.

**Proved,** of putting gears back:
- An approval asks for its gearbox's sizes to be recorded as that design's cupboard gears.
- Deleting a design puts back each recorded gear that it finds, once, and no other. No other route puts gears back.
- Putting a gear back raises its size's count by one, or leaves it at 1,000,000. It never lowers a count.

Keeping that record and finding the gears in it are only tested. So it isn't proved that the gears which go back are the ones that were taken.

**Proved,** of recounts and tokens:
- A recount saves the `count` that was sent if, and only if, the count that it reads for that size is `last_seen`, and any `as_of` has the same tally of that size's changes as it reads. No other route makes a recount. Keeping that tally and making a mark from it are only tested.
- No token is issued for account 1. Only the admin or that mentor can issue a mentor's token, and only one route issues tokens. Working out who is calling is only tested.

**Where the proofs stop.** They begin with the records that are read from a request or the database, and end with those that are handed back, so JSON and what a SQL statement does are only tested. "No other route" means that no other calls the function which does that job, and doesn't rule out a route doing the same with SQL of its own. The proofs say nothing of a request that panics or runs out of time.

**Checked by the compiler:**
- A statement can only reach the rows that `access` gives it. That module gives every student's designs and suggestions only to a mentor, and lets only a mentor change the cupboard, except to put back a deleted design's gears. The compiler holds other code to those choices, but the choices themselves are only tested.
- No route takes one of the library's signed-in callers. Those in `access` look the token up again, in the request's transaction.
- A search only runs through one function, which no transaction that writes can call. So a conflict between writes never repeats one.
- Apart from the server library, only the functions that `main` lists write to the database.

**Checked at run time:**
- Each approval analyzes the design with the gearbox in it, and is refused unless that gives the promised speed.
- Each fraction's common factor is checked to divide it.
- At each commit, whichever route made the change, the database checks that:
  - no count of gears is below zero
  - account 1 has no stored token
  - a new suggestion is pending, and all of its gears are in stock at once
  - a decision is final, and what a suggestion asked for and promised never changes
  - a design keeps its owner, and each edit raises its revision

**Only tested:**
- That a design or an edit is saved as it was entered, and that an edit is refused whichever lists it leaves out.
- That each jammed part has a jam that names one of its shafts, and that a report is under 2 MB.
- Which links and motors a jam blames, `about_rpm`, lowest terms, and which spellings of an rpm or a tolerance are accepted.
- Which code a refused wish gets, and the rpm that `out_of_reach` gives.
- That ten wishes at once are answered within two seconds, and that thirty all get their answers. It's tried with 60 sizes, in cupboards that are chosen to be hard. The slowest search that was found took under 0.1 s.
- That a suggestion is saved as it was proposed, that it can be approved if nothing has changed, that its gearbox jams no idle shaft, and the names of new shafts and gears.
- That asking the cupboard for a gearbox lowers its counts by just those gears, and that a refused approval changes nothing. So "no gear is handed out twice" and "every gear or none" rest on tests for those two steps: with a gear missing, in races, and for single pairs also against a model and with crashes and retries.
- Which wheels count as cupboard gears after an approval, an edit or the upgrade, and that an edit changes no count.
- That every approved gear either goes back or is listed in one edit's `left_for_recount`. It's tried on drawn runs of approvals and edits, in a race with the deletion, and with crashes and retries.
- That a design goes together with its gears or not at all, and that no other design changes. It's tried in races, against a model, and with crashes and retries.
- That a recount with `as_of` is refused after any change to its size's count, and after no other. It's tried on drawn runs of approvals, deletions and recounts, in races, and across a restart and the upgrade.
- That no approval, deletion or other recount comes between a recount's reading and its writing, and that a repeat gets its first reply.
- That mentors can issue the tokens that they're allowed to, that no route ends any other token, and that an upgrade ends only account 1's.
- Signing in, and that each route uses the real caller's rows. Every route is tried as another student, and in two worlds that differ only in one student's work. The other's replies are the same in both, except that a new id counts the club's earlier ones (NOTES.md). Timing isn't compared.
- That a replaced token is refused, on every route, even if the request was already open.
- That `GET /healthz` follows the database, whether that's stopped, silent or dropping connections.
- The limits on teeth, names, counts, designs, pending suggestions and idempotency keys.

## The code

In src/, `ratio`, `gearing`, `train` and `analysis` work out the motion, `design` and `report` go from and to a student's names, and `stock`, `gearbox`, `search` and `proposal` choose a gearbox, which `fitting` puts in a design. None of those touches the database. `accounts`, `cupboard`, `designs` and `suggestions` have the routes, `wish_route` runs a wish's search between its transactions, `cupboard_gears` records which wheels an approval added, `mark` is a look's `as_of`, `access` says who reaches which rows, and `database` has the tables and their rules. For the claims, `design_rules` says what a design means and `proposal_rules` which gearbox suits a wish best, and src/proofs has the lemmas.
