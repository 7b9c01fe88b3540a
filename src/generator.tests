import ./market { Market }
import ./plans

test "a number always gives the same auction, and the next number another" {
  expect offer(:auction, 3).auction == offer(:auction, 3).auction
  expect offer(:auction, 3).auction != offer(:auction, 4).auction
}

test "a number always gives the same banquet, and the next number another" {
  expect offer(:banquet, 2) == offer(:banquet, 2)
  expect offer(:banquet, 2).auction != offer(:banquet, 3).auction
}

test "an auction keeps its board if the rival who made no difference doesn't explain the win" {
  set_time_limit(120s)
  found = offer(:auction, 796)
  expect found.auction.rivals.map(rival => rival.name) == ["Nell", "Yuki", "Pavel"]

  start = Market(found.auction)
  expect found.overspends.map(moment => plans.depends_on_purse(start, found.solution, moment.seat))
    == [true, false]
}

test "the search gives up after its last attempt, and no sooner" {
  expect search(:auction, 9, attempts: 2) is none
  expect search(:auction, 9, attempts: 3) == offer(:auction, 9)
}

test "every level is found far within the limit on attempts" {
  set_time_limit(120s)
  expect search(:auction, each(1..=17), max_attempts / 50) is not none
}

test "a banquet takes few attempts, so that it's soon ready" {
  set_time_limit(120s)
  expect search(:banquet, each(2..=30), attempts: 400) is not none
}
