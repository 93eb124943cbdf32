test "a plan that's too dear loses from its largest lines" {
  plan = Plan { fences: 1500, fodder: 1000, presses: 4000, dividend: 5000, sharing: :by_need }
  expect plan.within(11_500) == plan
  expect plan.within(11_499) == Plan { ..plan, dividend: 4500 }
  expect plan.within(8500) == Plan { ..plan, presses: 3000, dividend: 3000 }
  expect plan.within(0) == Plan { sharing: :by_need }
}

test "setting a line changes that line alone" (line: Line) {
  var plan = Plan {}
  plan.set(line, 3000)
  expect plan.amount(line) == 3000 and plan.total() == 3000
}

test "a tie is cut from the earlier line, and a line below its step goes to nothing" {
  tied = Plan { fences: 3000, fodder: 3000, presses: 3000, dividend: 3000 }
  expect tied.within(11_999) == Plan { ..tied, fences: 1500 }
  expect tied.within(10_499) == Plan { ..tied, fences: 1500, fodder: 2500 }
  expect Plan { fences: 700, dividend: 300 }.within(999) == Plan { dividend: 300 }
}
