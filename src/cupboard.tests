import keys
import server/scenarios
import ./club { join, with_server }

with scenarios
with Keys, keys.KeyChecks = club.secrets()

test "the cupboard starts empty" {
  with_server(() => { expect join("ann").get("/cupboard").json_at("gears") == "[]" })
}
