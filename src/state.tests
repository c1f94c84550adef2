// These tests break each rule in `State.rules` on purpose. The routes never do, so nothing else
// would notice if a rule were weakened or removed.

fn is_allowed(before: State, rank: Int, make_edit: fn(edit State)) -> Bool {
  var after = copy before, tx = saved_state.fake_tx("caller", Moment.epoch() + 1h, rank)
  make_edit(edit after)
  saved_state.run_rules(before, after, edit tx)
  tx.broken_rule is none
}

test "only an admin issues a key" {
  key = AccessKey { role: :staff, name: "eve", hash: "" }
  expect is_allowed(State {}, admin_rank, state => state.keys.put("1", key))
  expect not is_allowed(State {}, scheduler_rank, state => state.keys.put("1", key))
}

test "the frame rate is set once" {
  expect is_allowed(State {}, 0, state => { state.frame_rate = :fps_25 })
  expect not is_allowed(State { frame_rate: :fps_30 }, admin_rank, state => {
    state.frame_rate = :fps_25
  })
}
