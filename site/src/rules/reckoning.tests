import ./weight { lb }

const first = Screen { set_id: 1, stack: [lb(25)] }
const first_replanned = Screen { set_id: 1, stack: [lb(10), lb(15)] }
const second = Screen { set_id: 2, stack: [lb(25), lb(45)] }
const finish = Screen { set_id: none, stack: [] }

test "the bar starts empty, and then holds each stack that the lifters go on from" {
  var reckoning = Reckoning()
  expect reckoning.on_bar(first) == some([])
  reckoning.show(first)
  expect reckoning.on_bar(first) == some([])
  reckoning.go_on(first, second)
  reckoning.show(second)
  expect reckoning.on_bar(second) == first.stack
  reckoning.go_on(second, finish)
  expect reckoning.on_bar(finish) == second.stack
}

test "after a skip the bar is unknown for just that set" {
  var reckoning = Reckoning()
  reckoning.show(first)
  reckoning.show(second)
  expect reckoning.on_bar(second) is none
  reckoning.go_on(second, finish)
  expect reckoning.on_bar(finish) == second.stack
}

test "a second stack for a set leaves the bar unknown for the next too, even if it's taken back" {
  var reckoning = Reckoning()
  reckoning.show(first)
  reckoning.show(first_replanned)
  lifted = each(first_replanned, first)
  reckoning.show(lifted)
  expect reckoning.on_bar(lifted) is none
  reckoning.go_on(lifted, second)
  expect reckoning.on_bar(second) is none
  reckoning.go_on(second, finish)
  expect reckoning.on_bar(finish) == second.stack
}
