# Notes

## Open questions
- **Does a bad loop count if no motor reaches it?** Taken as yes. It can't turn even by hand, so the design is reported as jammed.
- **Where does a suggested pair go?** The student names a shaft that turns and one that's idle, and the pair joins them.
- **What if no pair gives the target exactly?** The nearest is suggested, however far off, and is marked as not exact.
- **What does approval do?** It takes the two gears from the cupboard, and adds them to the design.
- **Do all gears mesh with each other?** The spec gives only tooth counts, so pitch and the distance between shafts aren't checked. Shafts are parallel and fixed to the frame, so there are no bevel, worm or orbiting planet gears.

## Rules that must always hold
1. A speed is exactly what the tooth counts give. Nothing is rounded on the way.
2. Two meshing external gears always turn opposite ways.
3. If two paths demand different speeds of one shaft, my design is reported as jammed.
4. A design that can turn is never reported as jammed.
5. A suggestion uses only gears that are in stock, and no gear is handed out twice.
6. Only a mentor approves a suggestion, and an approved pair gives the speed that was promised.
7. No other student sees or changes my designs.
