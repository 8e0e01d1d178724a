// The command line, the exit codes and the lines of progress. See also src/limits.tests, and
// src/transcripts.tests for whole reports.
import clock { FakeClock }
import system { FakeEnv, FakeLog, FakeStdout }
import server/scenarios { CommandResult, run_command }
import ./reader { read_millis, read_timelines }

pub fn with_tool(scene: fn()) { scenarios.run(main, autostart: false, scene) }

pub fn refusal(message: Str) -> CommandResult {
  CommandResult { exit_code: 2, stderr: "crawl: {message}\n" }
}

// Whether the command would go on to simulate this.
pub fn is_accepted(arguments: Str) -> Bool {
  _ = choose_plan(cli.parse<Options>("crawl", arguments.words().list())) catch _ { return false }
  true
}

// Options and incidents

test "the default run has a join and a crash, and the same seed repeats it" with scenarios {
  with_tool(() => {
    result = run_command("")
    expect result.exit_code == 0 and result.stdout.starts_with("Inventory: 72 pages\n")
    expect result.stdout.count("Timeline of ") == 6
    expect result.stdout.contains("c4 joins") and result.stdout.contains(" crashes")
    expect run_command("--seed 1") == result
    expect run_command("--seed 2").stdout != result.stdout
  })
}

test "each option reaches the simulation, and by default there's some of every fault"
    with scenarios {
  given = Scenario {
    seed: 9,
    site_count: 2,
    page_count: 5,
    plan: Plan.calm(4),
    faults: Faults { loss: 10, repeats: 20, late: 30 },
    busy: 40,
  }

  var rng = random.new(1)
  usual = Scenario {
    seed: 1,
    site_count: 6,
    page_count: 12,
    plan: Plan.invent(3, 4, edit rng),
    faults: Faults { loss: 5, repeats: 5, late: 5 },
    busy: 5,
  }

  with_tool(() => {
    size = "--seed 9 --sites 2 --pages 5 --crawlers 4 --incidents 0"
    expect run_command("{size} --loss 10 --repeats 20 --late 30 --busy 40").stdout
      == report.write(simulation.run(given), false)
    expect run_command("").stdout == report.write(simulation.run(usual), false)
  })
}

test "a timeout is written like an incident's time, and is 500ms by default" with scenarios {
  with_tool(() => {
    slow = "--sites 2 --pages 40 --incidents 0 --loss 0 --late 80"
    usual = run_command(slow)
    for time in ["500ms", "0.5s", "499ms1us"] {
      expect run_command("{slow} --timeout {time}") == usual
    }

    expect run_command("{slow} --timeout 500ms1us") == run_command("{slow} --timeout 501ms")
    expect usual.stdout.contains("(answer lost)")
    expect not run_command("{slow} --timeout=1s").stdout.contains("(answer lost)")
  })
}

test "a brief report has the given incidents, in order of time" with scenarios {
  with_tool(() => {
    result = run_command("--brief crash:4@9s join@4s")
    expect result.exit_code == 0
    expect result.stdout.starts_with("Incidents\n  4.000s  c4 joins\n  9.000s  c4 crashes\n\n")
  })
}

test "a crawl goes on through replacements, which all get done" with scenarios {
  arguments = each(
    "crash:1@5s replace:1@8s crash:2@15s replace:2@18s crash:3@25s replace:3@28s",
    "replace:1@3s replace:2@3s replace:3@3s crash:1@20s crash:2@20s crash:3@20s join@22s",
    "--crawlers 1 replace:1@5s crash:1@15s",
    "split:1@4s replace:1@5s heal@15s crash:2@16s",
  )
  with_tool(() => {
    result = run_command(arguments)
    expect result.exit_code == 0 and result.stdout.starts_with("Inventory: 72 pages\n")
    expect result.stdout.count(": done at ") == arguments.count("replace:")
  })
}

// Exit codes and refusals

test "a crawl that gets stuck exits with 1" with scenarios {
  with_tool(() => {
    result = run_command("crash:1@4s crash:2@4s")
    expect result.exit_code == 1
    expect result.stdout.contains("Not reached") and result.stdout.contains("got stuck")
  })
}

test "a wrong command line exits with 2" with scenarios {
  with_tool(() => {
    expect run_command("leave")
      == refusal("leave isn't an incident, such as join@8s or crash:2@15s")
    expect run_command("crash:4@1s")
      == refusal("the incident at 1.000s names a crawler that hasn't joined")
    expect run_command("split:1@1s heal@2s heal@3s")
      == refusal("the incident at 3.000s heals a network that isn't split")
    for arguments in [
      "--sites 0",
      "--pages 0",
      "--crawlers 0",
      "--loss 101",
      "--incidents -1",
      "--incidents 2 join@1s",
    ] {
      result = run_command(arguments)
      expect result.exit_code == 2 and result.stdout == ""
    }
  })
}

test "only a keeper can be replaced, and only once" with scenarios {
  with_tool(() => {
    expect run_command("join@2s replace:4@5s")
      == refusal("the incident at 5.000s replaces a crawler that isn't a keeper")
    expect run_command("replace:1@9s replace:c1@5s")
      == refusal("the incident at 9.000s replaces a crawler that isn't a keeper")
    expect run_command("replace:4@5s")
      == refusal("the incident at 5.000s names a crawler that hasn't joined")
  })
}

test "a breach exits with 3" {
  var run = simulation.run(Scenario { seed: 1, site_count: 1, page_count: 1, plan: Plan.calm(1) })
  expect exit_code(run) == 0
  run.audit.on_request(0, 0, run.timelines[0].requests[0].time)
  expect exit_code(run) == 3
}

// The help

test "the help warns of slow runs" with scenarios {
  with_tool(() => {
    help = run_command("--help").stdout.words().list().join(" ")
    expect help.contains("An accepted run can take hours or days.")
    expect help.contains("Many crawlers, long outages and bad networks make it slow.")
  })
}

test "the help's example of replacements works" with scenarios {
  with_tool(() => {
    help = run_command("--help").stdout
    example = help.lines().first_where(line => line.contains("replace:1@")) else panic("it has one")
    result = run_command(example.trim().trim_prefix("crawl "))
    expect result.exit_code == 0 and result.stdout.count(": done at ") == 2
  })
}

// Lines of progress

data Observed { exit_code: u8, stdout: Text, stderr: List<Text>, took: Duration }

// Runs the command on a computer that's so slow that `step` passes between two looks at the clock.
fn run_slowly(arguments: Str, step: Duration) -> Observed {
  environment = FakeEnv {
    arguments: arguments.words().map(word => copy word),
    trusts_arguments: true,
  }

  with Env = take environment,
      Clock = FakeClock { ms: 0, step: step.ms() },
      Log = FakeLog.new(),
      Stdout, Console = FakeStdout.new() {
    exit_code = main()
    stdout = Stdout.out.utf8_lossy()
    Observed { exit_code, stdout, stderr: Log.lines, took: Duration.from_ms(Clock.ms) }
  }
}

// When each page was first requested with success, by a full report's timelines.
fn answer_times(stdout: Str) -> List<Int> {
  var times = Map<(Int, Text), Int>()
  for site, lines in read_timelines(stdout) {
    for line in lines {
      if line.deed is :request(request) and request.status == "200" and not request.is_lost() {
        _ = times.get_or_insert((site, request.path), line.time)
      }
    }
  }

  times.values()
}

test "any run says how far it is every ten seconds, and reports the same on any computer" {
  seed = each(0..12)
  var rng = random.new(seed)
  incidents: Text = match seed % 3 {
    0 => "--incidents {rng.below(20)}"
    1 => "crash:1@3s crash:2@3s restart:1@2m"
    else => "crash:1@5s crash:2@5s"
  }

  arguments = "--seed {seed} --sites 3 --pages 10 --loss {rng.below(40)} {incidents}"
  quick = run_slowly(arguments, 0s)
  step = each(1s, 2500ms)
  slow = run_slowly(arguments, step)
  expect quick.stderr == [] and (slow.exit_code, slow.stdout) == (quick.exit_code, quick.stdout)

  // The first look at the clock is the start.
  expect slow.took > 20s and slow.stderr.size == (slow.took - step).ms() / 10_000

  requested_at = answer_times(slow.stdout)
  var previous = 0
  for line in slow.stderr {
    words = line.words().list()
    (time, count) = (words[4].trim_suffix(","), words[6].to_int() else panic("it's a count"))
    expect line == "crawl: still running at {time}, with {count} of 30 pages answered"

    now = read_millis(time)
    expect report.seconds(now) == time and now >= replace(edit previous, now)

    // An answer that counts is back within the timeout.
    expect requested_at.count(at => at + 500 <= now) <= count <= requested_at.count(at => at < now)
  }
}
