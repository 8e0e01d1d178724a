import ./helpers { plan_of }

type Few = Int where 1 <= it <= 7

expect parse("join@8s") == (8s, Action.join)
expect parse("crash:2@1.5s") == (1.5s, Action.crash(1))
expect parse("restart:c1@0s") == (0s, Action.restart(0))
expect parse("split:1,4@1m") == (1m, Action.split([0, 3]))
expect parse("replace:c2@8s") == (8s, Action.replace(1))
expect parse("heal@250ms") == (250ms, Action.heal)

test "text that isn't an incident is refused" {
  text = each(
    "",
    "join",
    "join@",
    "join@-1s",
    "join@-99999999999999999999h",
    "join@5",
    "join@99999999999999999999",
    "leave@25h",
    "join:1@1s",
    "crash@1s",
    "replace@1s",
    "replace:1,2@1s",
    "crash:0@1s",
    "split:@1s",
    "split:1,@1s",
    "crash:99999999999999999999@1s",
  )
  expect parse(text) is none
}

test "a time that's too large to hold is too late, and not unreadable" {
  text = each("join@99999999999h", "heal@99999999999999999999.5s", "crash:1@P99999999999D")
  expect parse(text) is some((length, _)) and length > 24h
}

expect plan_of(2, "crash:3@2s join@1s").incidents.map(incident => incident.time) == [1000, 2000]
expect plan_of(2, "crash:3@1s join@2s") fails Impossible { mistake: :no_such_crawler, .. }
expect plan_of(2, "split:1,3@1s") fails Impossible { mistake: :no_such_crawler, .. }
expect plan_of(2, "crash:1@1s crash:1@2s") fails Impossible { mistake: :already_down, .. }
expect plan_of(2, "restart:1@1s") fails Impossible { mistake: :not_down, .. }
expect plan_of(2, "split:1@1s heal@2s heal@3s") fails Impossible { mistake: :not_split, .. }
expect plan_of(2, "join@1s replace:1@1s replace:4@1s crash:5@1s").incidents.size == 4
expect plan_of(2, "replace:3@1s") fails Impossible { mistake: :no_such_crawler, .. }
expect plan_of(2, "join@1s replace:3@2s") fails Impossible { mistake: :not_keeper, .. }
expect plan_of(2, "replace:1@1s replace:1@9s") fails Impossible { mistake: :not_keeper, .. }

test "an invented plan is possible, and leaves most keepers up and in touch" (
  seed: u32,
  keeper_count: Few,
  count: u8,
) {
  var rng = random.new(seed)
  plan = Plan.invent(keeper_count, Int(count), edit rng)
  expect Plan.of(keeper_count, plan.incidents) == plan
  expect not plan.is_split and 2 * plan.is_up[..keeper_count].count(is_up => is_up) > keeper_count
}

test "invented plans have every kind of incident but replacements, and sometimes take most keepers down" {
  var rng = random.new(1)
  actions = Plan.invent(3, 100, edit rng).incidents.map(incident => incident.action)
  expect actions.count(action => action is :join) >= 5
  expect actions.count(action => action is :crash(_)) >= 10
  expect actions.count(action => action is :restart(_)) >= 10
  expect actions.count(action => action is :split(_)) >= 5
  expect actions.count(action => action is :heal) >= 5
  expect not actions.any(action => action is :replace(_))

  var replay = Plan.calm(3), fewest_up = 3
  for action in actions {
    replay.add(0, action)
    fewest_up = min(fewest_up, replay.is_up[..3].count(is_up => is_up))
  }

  expect fewest_up < 2
}
