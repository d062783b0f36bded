// The `as_of` of a mentor's look at the cupboard. It says how often each size's count had changed,
// as in "look(12:3,60:1)". So it shows a change that has been undone, and nothing has to be saved
// for a look.
import ./gearing { Teeth }
import ./stock { Tally }

// It leaves out the sizes that had never changed.
pub type Mark { changes: Map<Teeth, Int> }
pub Mark is Equal

pub fn Mark.new(tallies: [Tally]) -> Mark {
  changed = tallies.filter(tally => tally.changes > 0)
  Mark { changes: Map.of(changed, tally => (tally.teeth, tally.changes)) }
}

pub fn Mark.changes_to(self, teeth: Teeth) -> Int { @changes.get(teeth) else 0 }

pub Mark is Shown {
  fn text(self) -> Text {
    "look(" + @changes.map((teeth, changes) => "{teeth}:{changes}").join(",") + ")"
  }
}

pub Mark is FromText {
  misfit = "must be the as_of that GET /cupboard gave"

  fn read(text: Str) -> Mark? {
    entries = try (try text.strip_prefix("look(")).strip_suffix(")")
    var mark = Mark { changes: Map() }
    if entries.is_empty() { return mark }

    for entry in entries.split(',') {
      (size, some(number)) = entry.cut(':') else return none
      (teeth, changes) = (try Teeth.of(try size.to_int()), try number.to_int())
      if changes < 1 or mark.changes.has(teeth) { return none }
      mark.changes[teeth] = changes
    }

    mark
  }
}
