# Gear Train Checker

An HTTP service for a robotics club, which keeps its data in Postgres. Students enter their shafts, wheels, links and motors. It reports the exact speed and direction of every shaft and wheel, and finds loops that jam and motors that fight. Given a target speed, it suggests a gear pair from the cupboard, for a mentor to approve.

## Running it

Set `DATABASE_URL` to an empty database on Postgres 14 or later. The server makes its own tables, and listens on `HOST` and `PORT`, or else on 127.0.0.1:8080.

    stet build
    export ADMIN_TOKEN=$(openssl rand -hex 16)
    tmp/main &

`ADMIN_TOKEN` signs in the first mentor, who adds a student and stocks the cupboard:

    api() { token=$1 method=$2 route=$3; curl -s -X $method 127.0.0.1:8080$route \
      -H "Authorization: Bearer $token" -H "Content-Type: application/json" -d "$4"; echo; }

    api $ADMIN_TOKEN POST /accounts '{"name": "ann", "role": "student"}'
    ANN=$(api $ADMIN_TOKEN POST /accounts/2/token | cut -d'"' -f4)
    api $ADMIN_TOKEN PUT /cupboard/12 '{"count": 4}'
    api $ADMIN_TOKEN PUT /cupboard/40 '{"count": 1}'

Ann enters a design. Its report has the elbow turning counterclockwise at `"100/3"` rpm, and the claw idle:

    api $ANN POST /designs '{
      "name": "arm",
      "shafts": ["input", "elbow", "claw"],
      "wheels": [{"name": "pinion", "shaft": "input", "teeth": 12},
                 {"name": "bull", "shaft": "elbow", "teeth": 36}],
      "links": [{"kind": "mesh", "a": "pinion", "b": "bull"}],
      "motors": [{"name": "lift", "shaft": "input", "rpm": 100, "direction": "clockwise"}]}'
    api $ANN GET /designs/1/report

She wants the claw at 10 rpm, and is offered 12 teeth driving 40. Approval moves those gears from the cupboard into her design:

    api $ANN POST /designs/1/suggestions '{"from_shaft": "elbow", "to_shaft": "claw", "target_rpm": 10}'
    api $ADMIN_TOKEN POST /suggestions/1/approve

## The API

| Route | Who | What |
|-|-|-|
| `GET /accounts`, `POST /accounts` | mentor | Lists accounts, or adds a `student` or a `mentor` |
| `POST /accounts/:id/token` | mentor | Issues a token, and ends the last one |
| `GET /cupboard` | anyone signed in | Lists the gears in stock |
| `PUT /cupboard/:teeth` | mentor | Sets the `count` of one size |
| `POST /designs` | anyone signed in | Saves a design, even one that jams |
| `GET /designs`, `GET /designs/:id` | owner, mentor | Lists or shows designs |
| `PUT /designs/:id` | owner | Takes the new `design`, and the `revision` that the edit began from |
| `DELETE /designs/:id` | owner | Deletes a design and its suggestions |
| `GET /designs/:id/report` | owner, mentor | Gives `jammed`, `jams`, `shafts` and `wheels` |
| `POST /designs/:id/suggestions` | owner | Suggests the nearest pair in stock, from a turning shaft to an idle one |
| `GET /suggestions`, `GET /suggestions/:id` | owner, mentor | Lists or shows suggestions. Filter by `?status=pending` or `?design_id=1` |
| `POST /suggestions/:id/approve`, `…/reject` | mentor | Decides on one |
| `GET /healthz` | anyone | Says that the server is up |

A list has `items`, and a `next` to pass as `?after=` if there are more. A refusal has an `error`, and often a `code` and the `field` at fault. A write that's repeated with the same `Idempotency-Key` header gets its first reply, apart from issuing a token.

| A link's `kind` | Joins wheels whose `kind` is | They turn |
|-|-|-|
| `mesh` | `gear`, which is the default | opposite ways |
| `mesh` | a `gear` inside a larger `ring_gear` | the same way |
| `chain` | `sprocket` | the same way |
| `belt` | `pulley` | the same way |
| `crossed_belt` | `pulley` | opposite ways |

Write an rpm as `100`, `12.5` or `"100/3"`. In a reply `rpm` is an exact fraction, and `about_rpm` is the nearest float. Each shaft and wheel is `turning`, `idle` or `jammed`. There are two kinds of jam:
- A `locked_loop` lists its `links`. Going round them, one turn of `shaft` comes back as `ratio` turns, and backward if `reverses` is true.
- A `motor_fight` lists the `demands` that two motors make of one `shaft`.

NOTES.md has the limits and the smaller rules.

## What's checked

**Proved,** for the analysis of any train and for any cupboard:
- A shaft that isn't marked as jammed meets the demand of every motor and link on it, exactly. So two paths that disagree always give a jam.
- Two meshing external gears are never said to turn the same way.
- If all of a train's shafts can turn, no jam is found.
- A suggested pair is in the stock that was read, with two gears there if both are one size. No pair in that stock is nearer to the wanted ratio, and one is found whenever there is one.

**Checked at run time:**
- Each approval analyzes the design with the pair in it, and is refused unless that gives the promised speed.
- The database refuses a count of gears below zero.

**Only tested:**
- Turning a design's names and kinds into the train that's analyzed, and the analysis into a report. Reading and printing fractions, and working out the wanted ratio from a target.
- Which links and motors a jam blames, that it stops only the shafts joined to it, and that shafts with no motor are idle.
- That no gear is handed out twice, even when approvals race, or the server crashes and they're retried.
- That only mentors approve and restock, and that students can't see or change each other's work.

## The code

In src/, `ratio`, `gearing`, `train` and `analysis` work out the motion, `design` and `report` go from and to a student's names, and `stock` and `proposal` choose a pair. None of those touches the database. `accounts`, `cupboard`, `designs` and `suggestions` have the routes, `access` says who reaches which rows, and `database` has the tables.
