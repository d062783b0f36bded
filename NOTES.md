# Notes

## Rules that must always hold
1. A speed is exactly what the tooth counts give. Nothing is rounded on the way, and two meshing external gears always turn opposite ways.
2. If two paths demand different speeds of one shaft, my design is reported as jammed. A design that can turn, or a separate part of one that can, never is.
3. I get the gearbox that I was promised, and no candidate suits my wish better. A candidate has at most `max_stages` stages, meets any direction and tolerance that I asked for, fits in my design, and has all of its gears in stock at once. An approval takes every gear or none, even in a race, so no gear is handed out twice. My shaft then turns exactly as promised, and every shaft that was turning turns as before.
4. Only a mentor approves a suggestion, and a decision is final.
5. My edit never empties a list that I didn't send.
6. My design is deleted and its cupboard gears go back together, or neither happens. That lowers no count, and changes no other design.
7. Below a count's limit, each gear approved for my design either goes back at its deletion or is listed in one edit's `left_for_recount`, and never both.
8. My recount is saved only if that size's count is still the one that I last saw, and, if I send `as_of`, nothing has changed it since my look. That holds even when other changes arrive at the same moment.
9. No other student sees or changes my designs.
10. Only `ADMIN_TOKEN` signs in as account 1. Only the admin, or that mentor, can replace any other mentor's token.
11. Once a token is replaced, no request with it begins its work, even one that was already open.

## Other rules

### Designs and reports
- Directions are as seen from one side of the robot, and a wheel is fixed to its shaft.
- Pitch and the distance between shafts aren't checked. Shafts are parallel and fixed to the frame, so there are no bevel, worm or orbiting planet gears.
- A link joins two wheels on different shafts. Enter a chain round three sprockets as two links.
- Names are compared exactly. No two shafts, wheels or motors of a design share one.
- A bad loop jams even if no motor reaches it, since it can't be turned by hand either.
- A jam stops every shaft that's joined to it, and those get no speed.
- One loop is reported for each link that disagrees with the paths already followed, and each motor is compared with the first one that's joined to it. So mending one jam can clear or show another.
- If an edit leaves out a list and also has a value that can't be read, its `field` names that value.

### Wishes and approvals
- With a tolerance, the nearest of the candidates that have the fewest stages is suggested. With or without one, ties go to fewer stages, then the slower, then fewer teeth in all, and then the smaller gear at the first difference, reading driver then driven, stage by stage.
- A wish is answered from the stock as it was when its search began. It's searched again if the design is edited meanwhile, or if a gear that it chose runs out, and that can take it past the two seconds.
- An optional field of a wish that's null counts as left out.
- A suggestion reserves nothing. Approval gets 409, and leaves it pending, if a gear has gone, the shaft is no longer idle, the design has no room for the whole gearbox, or that would now give another speed.
- A mentor may decide on a suggestion for their own design.
- Approved gears are named "cupboard gear 1" and so on, and new shafts "cupboard shaft 1". They take the lowest numbers that are free at approval, in order from `from_shaft`.
- Approval raises the design's revision once, so an edit that began before it gets 409.

### The cupboard
- Gears that a student enters aren't taken from the cupboard, and aren't cupboard gears even if they're copied from another design.
- A gear that an edit has left for a recount stays so, even if a later edit undoes the change. One that's only moved to another shaft is still a cupboard gear.
- A `left_for_recount` is only in its edit's reply, and in a repeat with the same `Idempotency-Key`. Gears that edits took out under earlier builds are never listed.
- Earlier builds didn't record which wheels an approval added. So at the upgrade, a design's gears that are named like "cupboard gear 1" become its cupboard gears, up to as many of each size as its approvals took. If there are more, the last ones listed count.
- A recount with a stale `last_seen` or `as_of` is refused even if its `count` is the present one.
- Saving the count that a size already has isn't a change to it, and nor is putting a gear back at 1,000,000.
- An `as_of` never expires, and any mentor may send it. A null one is malformed. It grows with the number of sizes that have ever been stocked, to several kilobytes for all 1,000.

### Limits
- A motor's rpm and a target are above zero, with at most 30 digits on each side of the fraction. Leave out a motor that's off.
- A wheel has 1 to 1,000 teeth, a design or a part has a name of up to 60 characters, and a recount gives up to 1,000,000 gears.
- A design has up to 200 shafts, 400 wheels, 400 links and 50 motors. An account has up to 100 designs.
- An account may send 2,000 writes with an `Idempotency-Key` in an hour, counting repeats and refusals, and then gets 429. Each copy of the server counts by itself, and forgets at a restart. A key lasts a day.
- Ids count up across the club, so a student's new id shows how many designs or suggestions came before it, but not whose or what they are. The shared cupboard also shows when gears have gone or come back.
- `GET /healthz` may repeat its answer for a quarter of a second. If the database goes silent, the 503 takes 5 to 10 seconds to come.
