import ./helpers { plan_from, plan_of }

test "the batch comes first, and both parts are in address order" {
  layout = Layout(plan_of([false, true, false, true, true]))
  expect layout.batch_size == 3
  expect layout.page_in == [1, 3, 4, 0, 2]
  expect layout.slot_of == [3, 0, 4, 1, 2]
}

test "the warm list comes between them, in its own order" {
  layout = Layout(plan_of([false, true, false, false, true, false], [5, 2]))
  expect layout.batch_size == 2 and layout.page_in == [1, 4, 5, 2, 0, 3]
}

test "every page has a slot that leads back to it" (in_batch: List<Bool>, picks: List<u8>) {
  plan = plan_from(in_batch, picks)
  layout = Layout(plan)
  expect layout.page_in[layout.batch_size..][..plan.warm.size] == plan.warm
  for page, is_chosen in in_batch {
    expect layout.page_in[layout.slot_of[page]] == page
    expect (layout.slot_of[page] < layout.batch_size) == is_chosen
  }
}

test "a run ends at a gap, at the limit or at the last slot" {
  layout = Layout(plan_of([false, false, true, true, true]))
  expect layout.run_length(0, 9) == 3
  expect layout.run_length(0, 2) == 2
  expect layout.run_length(3, 9) == 2
}
