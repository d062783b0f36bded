# Notes

## Open questions
None.

## Rules that must always hold
1. A speed is exactly what the tooth counts give. Nothing is rounded on the way.
2. Two meshing external gears always turn opposite ways.
3. If two paths demand different speeds of one shaft, my design is reported as jammed.
4. A design that can turn, or a separate part of one that can, is never reported as jammed.
5. A suggested gearbox uses no more gears of any size than are in stock, and meets the direction and tolerance that I asked for. No gear is handed out twice.
6. Only a mentor approves a suggestion, and an approved gearbox gives the speed that was promised. A decision is final.
7. No other student sees or changes my designs.
8. Once a token is replaced, no request with it begins its work, even one that was already open.
9. A recount changes the cupboard only if that size's count is still the one that the mentor last saw, even when approvals and other recounts arrive at the same moment.
10. Only `ADMIN_TOKEN` signs in as account 1.
11. Only the admin, or that mentor, can replace a mentor's token.
12. No candidate suits my wish better than the gearbox that's suggested. A candidate has at most `max_stages` stages, gives any direction that I asked for, fits in my design, and has all of its gears in stock at once.
13. An approval takes every gear of the gearbox or none, even when approvals race. My shaft then turns exactly as promised, and every shaft that was turning turns as before.
14. My design is deleted and its cupboard gears go back together, or neither happens.
15. Deleting a design lowers no count, and changes no other design.
16. My edit never empties a list that I didn't send.
17. A recount with `as_of` is saved only if nothing has changed that size's count since my look, even in a race.
18. Below a count's limit, each gear approved for my design either goes back at its deletion or is listed in one edit's `left_for_recount`, and never both.

## Other rules
- Directions are as seen from one side of the robot, and a wheel is fixed to its shaft.
- Pitch and the distance between shafts aren't checked. Shafts are parallel and fixed to the frame, so there are no bevel, worm or orbiting planet gears.
- A motor's rpm and a target are above zero, with at most 30 digits on each side of the fraction. Leave out a motor that's off.
- A link joins two wheels on different shafts. Enter a chain round three sprockets as two links.
- Names are compared exactly. No two shafts, wheels or motors of a design share one.
- A bad loop jams even if no motor reaches it, since it can't be turned by hand either.
- A jam stops every shaft that's joined to it, and those get no speed. The design's other shafts still do.
- One loop is reported for each link that disagrees with the paths already followed, up to ten for each separate part, and each motor is compared with the first one that's joined to it. So mending one jam can clear or show another.
- A suggested gearbox joins a shaft that turns to one that's idle, and is marked as not exact if it misses the target.
- The cupboard holds only external gears, so each stage reverses the direction.
- With no tolerance, the nearest candidate is suggested, however far off. With one, it's the nearest of those that have the fewest stages and are within it. Ties go to fewer stages, then the slower, then fewer teeth in all, and then the smaller gear at the first difference, reading driver then driven, stage by stage.
- A wish gets the first refusal that applies: `too_many_suggestions`, `not_turning`, `not_idle`, `too_many_sizes`, `wrong_direction`, `design_full`, `out_of_stock`, `out_of_reach`.
- A wish for more than one stage is refused while over 60 sizes are in stock.
- A wish is answered from the stock as it was when its search began. It's searched again if the design is edited meanwhile, or if a gear that it chose runs out, and that can take it past the two seconds.
- An optional field of a wish that's null counts as left out.
- Approval takes the gearbox's gears from the cupboard, and adds them to the design, with a mesh for each stage and a new shaft between each two.
- A suggestion reserves nothing. Approval gets 409, and leaves it pending, if a gear has gone, the shaft is no longer idle, the design has no room for the whole gearbox, or that would now give another speed.
- A mentor may decide on a suggestion for their own design.
- Approved gears are named "cupboard gear 1" and so on, and new shafts "cupboard shaft 1". They take the lowest numbers that are free at approval, in order from `from_shaft`. Approval raises the design's revision once, so an edit that began before it gets 409.
- Gears that a student enters aren't taken from the cupboard, and never go into it, even if they're named like cupboard gears or copied from another design.
- Deleting a design raises a size's count by one for each cupboard gear of that size in it, and stops at 1,000,000. A cupboard gear is one that an approval added to that design.
- If an edit leaves out a list and also has a value that can't be read, its `field` names that value.
- An edit changes no count. One that removes or renames a cupboard gear, or changes its teeth or kind, leaves it for a mentor to recount, even if a later edit undoes that. One that only moves it to another shaft keeps it a cupboard gear.
- A `left_for_recount` is only in its edit's reply, and in a repeat with the same `Idempotency-Key`. Gears that edits took out under earlier builds are never listed.
- Earlier builds didn't record which wheels an approval added. So at the upgrade, a design's gears that are named like "cupboard gear 1" become its cupboard gears, up to as many of each size as its approvals took. If there are more, the last ones listed count.
- A recount with a stale `last_seen` or `as_of` is refused even if its `count` is the present one.
- Saving the count that a size already has isn't a change to it, and nor is putting a gear back at 1,000,000.
- An `as_of` never expires, and any mentor may send it. A null one is malformed. It grows with the number of sizes that have ever been stocked, to several kilobytes for all 1,000.
- A wheel has 1 to 1,000 teeth, a design or a part has a name of up to 60 characters, and the cupboard has up to 1,000,000 gears of a size.
- A design has up to 200 shafts, 400 wheels, 400 links, 50 motors and 100 pending suggestions. An account has up to 100 designs.
- Ids count up across the club, so a student's new id shows how many designs or suggestions came before it, but not whose or what they are. The shared cupboard also shows when gears have gone or come back.
- An account's open requests aren't capped.
- An account may send 2,000 writes with an `Idempotency-Key` in an hour, counting repeats and refusals, and then gets 429. Each copy of the server counts by itself, and forgets at a restart. A key lasts a day.
- `GET /healthz` may repeat its answer for a quarter of a second. If the database goes silent, the 503 takes 5 to 10 seconds to come.
