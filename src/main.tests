import server/scenarios { CommandResult, run_command }

fn with_tool(scene: fn()) { scenarios.run(main, autostart: false, scene) }

fn refusal(message: Str) -> CommandResult {
  CommandResult { exit_code: 2, stderr: "crawl: {message}\n" }
}

test "the default run has a join and a crash, and the same seed repeats it" with scenarios {
  with_tool(() => {
    result = run_command("")
    expect result.exit_code == 0 and result.stdout.starts_with("Inventory: 72 pages\n")
    expect result.stdout.count("Timeline of ") == 6
    expect result.stdout.contains("c4 joins") and result.stdout.contains(" crashes")
    expect run_command("--seed 1") == result
    expect run_command("--seed 2").stdout != result.stdout
  })
}

test "a brief report has the given incidents, in order of time" with scenarios {
  with_tool(() => {
    result = run_command("--brief crash:4@9s join@4s")
    expect result.exit_code == 0
    expect result.stdout.starts_with("Incidents\n  4.000s  c4 joins\n  9.000s  c4 crashes\n\n")
  })
}

test "each option reaches the simulation, and by default there's some of every fault"
    with scenarios {
  given = Scenario {
    seed: 9,
    site_count: 2,
    page_count: 5,
    plan: Plan.calm(4),
    faults: Faults { loss: 10, repeats: 20, late: 30 },
    busy: 40,
  }

  var rng = random.new(1)
  usual = Scenario {
    seed: 1,
    site_count: 6,
    page_count: 12,
    plan: Plan.invent(3, 4, edit rng),
    faults: Faults { loss: 5, repeats: 5, late: 5 },
    busy: 5,
  }

  with_tool(() => {
    size = "--seed 9 --sites 2 --pages 5 --crawlers 4 --incidents 0"
    expect run_command("{size} --loss 10 --repeats 20 --late 30 --busy 40").stdout
      == report.write(simulation.run(given), false)
    expect run_command("").stdout == report.write(simulation.run(usual), false)
  })
}

test "a crawl that gets stuck exits with 1" with scenarios {
  with_tool(() => {
    result = run_command("crash:1@4s crash:2@4s")
    expect result.exit_code == 1
    expect result.stdout.contains("Not reached") and result.stdout.contains("got stuck")
  })
}

test "a stuck crawl lists the pages that were saved, though every keeper is down" with scenarios {
  with_tool(() => {
    result = run_command("--sites 2 --pages 5 crash:1@12s crash:2@12s crash:3@12s")
    expect result.exit_code == 1
    expect result.stdout.starts_with("Inventory: 8 pages\n")
  })
}

test "a breach exits with 3" {
  var run = simulation.run(Scenario { seed: 1, site_count: 1, page_count: 1, plan: Plan.calm(1) })
  expect exit_code(run) == 0
  run.audit.on_request(0, 0, run.timelines[0].requests[0].time)
  expect exit_code(run) == 3
}

test "a wrong command line exits with 2" with scenarios {
  with_tool(() => {
    expect run_command("leave")
      == refusal("leave isn't an incident, such as join@8s or crash:2@15s")
    expect run_command("crash:4@1s")
      == refusal("the incident at 1.000s names a crawler that hasn't joined")
    for arguments in [
      "--sites 0",
      "--pages 0",
      "--crawlers 0",
      "--loss 101",
      "--incidents -1",
      "--incidents 2 join@1s",
    ] {
      result = run_command(arguments)
      expect result.exit_code == 2 and result.stdout == ""
    }
  })
}
