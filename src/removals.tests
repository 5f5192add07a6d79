import server/saved_state
import ./state { Reaction }

test "a removed post's reactions are swept in batches, and no other post's are" {
  var state = State {}, tx = saved_state.fake_tx("", Moment.epoch())
  for i in 0..2_500 { state.reactions.insert((1, "member-{i}"), Reaction {}) }
  state.reactions.insert((2, "ada"), Reaction {})
  take_down(edit state, 1, tx.now)
  for left in [1_501, 501, 1] {
    before = copy state
    sweep(edit state, edit tx, 1)
    saved_state.run_rules(before, state, edit tx)
    expect tx.broken_rule is none and state.reactions.size() == left

    // A sweep that neither ends nor moves its time isn't saved.
    expect state.sweeps.get(1) != before.sweeps.get(1)
  }

  expect state.sweeps.size() == 0 and state.reactions.has((2, "ada"))
}
