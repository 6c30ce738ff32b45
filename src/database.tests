// These go around the routes, to see that the database itself keeps the rules.
import keys
import sql
import server/scenarios
import server/test_db
import ./village { set_up, share, with_server }

with scenarios
with Keys, keys.KeyChecks = village.fake_keys()

fn expect_refusal(rule: Str, statement: Sql) {
  with db.Pool = db.new_pool(), db.Db = test_db.of_scene() {
    _ = db.execute(db.unchecked(statement)) catch e {
      expect e.operator_message().contains(rule)
      return
    }
  }

  panic("a write that breaks a rule was saved")
}

test "a report can't be changed or deleted" {
  with_server(() => {
    recorder = set_up()
    for told in [share(1, [(3, :tuna)]), share(2, [])] {
      _ = recorder.post("/reports", told.body())
    }

    expect_refusal("report_is_unchanged", "update report set scope = 'boat_total'")
    expect_refusal("report_is_kept", "delete from report where id = 2")
    expect_refusal("report_line_is_unchanged", "update report_line set fish_id = 1")
    expect_refusal("report_has_its_lines", "delete from report_line")
    expect_refusal("report_has_its_lines", "insert into report_line values (2, 0, 1, 5)")
    expect_refusal("fish_keeps_its_groups", "update fish set groups = array[1] where id = 3")
  })
}
