import clock { FakeClock }
import system { FakeEnv, FakeLog, FakeStdout }
import server/scenarios { CommandResult, run_command }
import ./reader { read_millis, read_timelines }

fn with_tool(scene: fn()) { scenarios.run(main, autostart: false, scene) }

fn refusal(message: Str) -> CommandResult {
  CommandResult { exit_code: 2, stderr: "crawl: {message}\n" }
}

test "the default run has a join and a crash, and the same seed repeats it" with scenarios {
  with_tool(() => {
    result = run_command("")
    expect result.exit_code == 0 and result.stdout.starts_with("Inventory: 72 pages\n")
    expect result.stdout.count("Timeline of ") == 6
    expect result.stdout.contains("c4 joins") and result.stdout.contains(" crashes")
    expect run_command("--seed 1") == result
    expect run_command("--seed 2").stdout != result.stdout
  })
}

test "a brief report has the given incidents, in order of time" with scenarios {
  with_tool(() => {
    result = run_command("--brief crash:4@9s join@4s")
    expect result.exit_code == 0
    expect result.stdout.starts_with("Incidents\n  4.000s  c4 joins\n  9.000s  c4 crashes\n\n")
  })
}

test "each option reaches the simulation, and by default there's some of every fault"
    with scenarios {
  given = Scenario {
    seed: 9,
    site_count: 2,
    page_count: 5,
    plan: Plan.calm(4),
    faults: Faults { loss: 10, repeats: 20, late: 30 },
    busy: 40,
  }

  var rng = random.new(1)
  usual = Scenario {
    seed: 1,
    site_count: 6,
    page_count: 12,
    plan: Plan.invent(3, 4, edit rng),
    faults: Faults { loss: 5, repeats: 5, late: 5 },
    busy: 5,
  }

  with_tool(() => {
    size = "--seed 9 --sites 2 --pages 5 --crawlers 4 --incidents 0"
    expect run_command("{size} --loss 10 --repeats 20 --late 30 --busy 40").stdout
      == report.write(simulation.run(given), false)
    expect run_command("").stdout == report.write(simulation.run(usual), false)
  })
}

test "a crawl that gets stuck exits with 1" with scenarios {
  with_tool(() => {
    result = run_command("crash:1@4s crash:2@4s")
    expect result.exit_code == 1
    expect result.stdout.contains("Not reached") and result.stdout.contains("got stuck")
  })
}

test "a stuck crawl lists the pages that were saved, though every keeper is down" with scenarios {
  with_tool(() => {
    result = run_command("--sites 2 --pages 5 crash:1@12s crash:2@12s crash:3@12s")
    expect result.exit_code == 1
    expect result.stdout == """
      Inventory: 8 pages
        docs.example/          6 links
        docs.example/guide-1   0 links
        docs.example/team-2    2 links
        shop.example/          4 links
        shop.example/team-1    4 links
        shop.example/prices-2  3 links
        shop.example/story-3   1 link
        shop.example/events-4  1 link

      Not reached
        docs.example/prices-3
        docs.example/story-4
        shop.example/faq-5

      Timeline of docs.example, which requires a pause of 2.000s
        1.564s           c3  takes over with 0 visited and 1 queued
        4.162s           c3  GET / 200
        6.221s  +2.059s  c3  GET /guide-1 200
        8.288s  +2.067s  c3  GET /team-2 200

      Timeline of shop.example, which requires a pause of 1.500s
         1.555s           c1  takes over with 0 visited and 1 queued
         1.661s           c1  GET / 200
         3.220s  +1.559s  c1  GET /team-1 429 retry after 3.500s
         7.252s  +4.032s  c1  GET /team-1 200
         8.809s  +1.557s  c1  GET /story-3 200
        10.350s  +1.541s  c1  GET /events-4 200
        11.938s  +1.588s  c1  GET /prices-2 200

      Incidents
        12.000s  c1 crashes
        12.000s  c2 crashes
        12.000s  c3 crashes

      Requests, at 8.501s a column (> takeover, | request, ! retry delay)
        docs.example  c3  |.......................................................................
        shop.example  c1  !|......................................................................

      Sites
        site          pages  requests   pause  shortest gap  owners
        docs.example      3         3  2.000s        2.059s  c3
        shop.example      5         6  1.500s        1.541s  c1

      The crawl got stuck, and was given up at 612.000s. The inventory may be incomplete.
      Too few keepers are up and in touch: 0 of 3, with 2 needed.
      Every pause was kept, and no page is listed twice.

      """
  })
}

test "an even split leaves too few keepers in touch" with scenarios {
  with_tool(() => {
    result = run_command("--brief --sites 2 --crawlers 4 split:1,2@5s")
    expect result.exit_code == 1
    expect result.stdout == """
      Incidents
        5.000s  the network cuts off c1, c2

      Requests, at 8.403s a column (> takeover, | request, ! retry delay)
        docs.example  c4  |.......................................................................
        shop.example  c1  |.......................................................................

      Sites
        site          pages  requests   pause  shortest gap  owners
        docs.example      2         2  2.000s        2.069s  c4
        shop.example      2         2  1.500s        1.596s  c1

      The crawl got stuck, and was given up at 605.000s. The inventory may be incomplete.
      Too few keepers are up and in touch: 2 of 4, with 3 needed.
      Every pause was kept, and no page is listed twice.

      """
  })
}

test "a crawler that joined doesn't make up for a keeper" with scenarios {
  with_tool(() => {
    result = run_command("--brief --sites 2 --crawlers 5 join@2s split:1,2,6@5s crash:3@6s")
    expect result.exit_code == 1
    expect result.stdout == """
      Incidents
        2.000s  c6 joins
        5.000s  the network cuts off c1, c2, c6
        6.000s  c3 crashes

      Requests, at 8.417s a column (> takeover, | request, ! retry delay)
        docs.example  c4  |.......................................................................
                      c6  |.......................................................................
        shop.example  c1  |.......................................................................

      Sites
        site          pages  requests   pause  shortest gap  owners
        docs.example      2         2  2.000s        3.119s  c4 c6
        shop.example      2         3  1.500s        1.593s  c1

      The crawl got stuck, and was given up at 606.000s. The inventory may be incomplete.
      Too few keepers are up and in touch: 2 of 5, with 3 needed.
      Every pause was kept, and no page is listed twice.

      """
  })
}

test "a hopeless network isn't blamed on the keepers" with scenarios {
  with_tool(() => {
    result = run_command("--brief --sites 1 --pages 2 --loss 100 --incidents 0")
    expect result.exit_code == 1
    expect result.stdout == """
      Requests, at 8.334s a column (> takeover, | request, ! retry delay)

      Sites
        site          pages  requests   pause  shortest gap  owners
        docs.example      0         0  2.000s             -

      The crawl got stuck, and was given up at 600.000s. The inventory may be incomplete.
      Enough keepers are up, but no new address was answered for ten minutes.
      Every pause was kept, and no page is listed twice.

      """
  })
}

// c3 is told to wait until 10.620s. c1 learns that from a heartbeat, and then forgets it in a
// crash.
test "an adopted retry delay outlives the crawler that was told, and the one that adopted it"
    with scenarios {
  with_tool(() => {
    result = run_command(
      "--seed 10 --sites 1 --pages 2 --loss 0 --late 0 --repeats 0 --busy 50"
        + " split:3@1634ms heal@3934ms crash:3@4534ms crash:1@4834ms restart:1@4834ms"
    )
    expect result.exit_code == 0
    expect result.stdout == """
      Inventory: 2 pages
        docs.example/         4 links
        docs.example/guide-1  3 links  also from docs.example/team-2

      Timeline of docs.example, which requires a pause of 3.000s
         1.555s           c3  takes over with 0 visited and 1 queued
         1.620s           c3  GET / 429 retry after 9.000s
         3.561s           c1  takes over with 0 visited and 1 queued, and must wait 2.161s
         6.656s           c1  takes over with 0 visited and 1 queued, and must wait 4.045s
        10.717s  +9.097s  c1  GET / 429 retry after 4.000s
        14.761s  +4.044s  c1  GET / 429 retry after 7.000s
        21.841s  +7.080s  c1  GET / 200
        24.885s  +3.044s  c1  GET /team-2 429 retry after 8.000s
        32.946s  +8.061s  c1  GET /team-2 301 to docs.example/guide-1
        36.039s  +3.093s  c1  GET /guide-1 429 retry after 4.000s
        40.097s  +4.058s  c1  GET /guide-1 429 retry after 6.000s
        46.167s  +6.070s  c1  GET /guide-1 200

      Incidents
        1.634s  the network cuts off c3
        3.934s  the network heals
        4.534s  c3 crashes
        4.834s  c1 crashes
        4.834s  c1 restarts

      Requests, at 0.646s a column (> takeover, | request, ! retry delay)
        docs.example  c3  ..!.....................................................................
                      c1  .....>....>.....!.....!..........|....!............|...!......!........|

      Sites
        site          pages  requests   pause  shortest gap  owners
        docs.example      2         9  3.000s        3.044s  c3 c1 c1

      The crawl finished at 46.500s.
      Every pause was kept, and no page is listed twice.
      Of 0 acknowledged links, none was lost.

      """
  })
}

test "a crawl goes on through replacements, which all get done" with scenarios {
  arguments = each(
    "crash:1@5s replace:1@8s crash:2@15s replace:2@18s crash:3@25s replace:3@28s",
    "replace:1@3s replace:2@3s replace:3@3s crash:1@20s crash:2@20s crash:3@20s join@22s",
    "--crawlers 1 replace:1@5s crash:1@15s",
    "split:1@4s replace:1@5s heal@15s crash:2@16s",
  )
  with_tool(() => {
    result = run_command(arguments)
    expect result.exit_code == 0 and result.stdout.starts_with("Inventory: 72 pages\n")
    expect result.stdout.count(": done at ") == arguments.count("replace:")
  })
}

test "a newcomer can't rescue a crawl that has lost half of its keepers" with scenarios {
  with_tool(() => {
    result = run_command("--sites 1 --pages 2 crash:1@0s crash:2@0s replace:1@5s")
    expect result.exit_code == 1
    expect result.stdout == """
      Inventory: 0 pages

      Timeline of docs.example, which requires a pause of 2.000s

      Incidents
        0.000s  c1 crashes
        0.000s  c2 crashes
        5.000s  c4 joins to replace c1

      Replacements
        c4 for c1: not done

      Requests, at 8.403s a column (> takeover, | request, ! retry delay)

      Sites
        site          pages  requests   pause  shortest gap  owners
        docs.example      0         0  2.000s             -

      The crawl got stuck, and was given up at 605.000s. The inventory may be incomplete.
      Too few keepers are up and in touch: 1 of 3, with 2 needed.
      Every pause was kept, and no page is listed twice.

      """
  })
}

test "a place counts for neither side of a split that parts its keeper from its newcomer"
    with scenarios {
  with_tool(() => {
    result = run_command(
      "--brief --sites 1 --crawlers 5 crash:3@0s split:1,2@0s replace:1@1s replace:6@2s"
    )
    expect result.exit_code == 1
    expect result.stdout == """
      Incidents
        0.000s  c3 crashes
        0.000s  the network cuts off c1, c2
        1.000s  c6 joins to replace c1
        2.000s  c7 joins to replace c6

      Replacements
        c6 for c1: not done
        c7 for c6: not done

      Requests, at 8.362s a column (> takeover, | request, ! retry delay)

      Sites
        site          pages  requests   pause  shortest gap  owners
        docs.example      0         0  2.000s             -

      The crawl got stuck, and was given up at 602.000s. The inventory may be incomplete.
      Too few keepers are up and in touch: 2 of 5, with 3 needed.
      Every pause was kept, and no page is listed twice.

      """
  })
}

test "a place doesn't count while its newcomer is down" with scenarios {
  with_tool(() => {
    result = run_command("--brief --sites 1 --crawlers 1 --loss 100 replace:1@1s crash:2@2s")
    expect result.exit_code == 1
    expect result.stdout == """
      Incidents
        1.000s  c2 joins to replace c1
        2.000s  c2 crashes

      Replacements
        c2 for c1: not done

      Requests, at 8.362s a column (> takeover, | request, ! retry delay)
        docs.example  c1  >.......................................................................

      Sites
        site          pages  requests   pause  shortest gap  owners
        docs.example      0         0  2.000s             -  c1

      The crawl got stuck, and was given up at 602.000s. The inventory may be incomplete.
      Too few keepers are up and in touch: 0 of 1, with 1 needed.
      Every pause was kept, and no page is listed twice.

      """
  })
}

test "a newcomer that's still waiting for its turn doesn't affect the count" with scenarios {
  with_tool(() => {
    result =
      run_command("--brief --sites 1 --crawlers 1 --loss 100 replace:1@1s replace:2@2s crash:3@3s")
    expect result.exit_code == 1
    expect result.stdout == """
      Incidents
        1.000s  c2 joins to replace c1
        2.000s  c3 joins to replace c2
        3.000s  c3 crashes

      Replacements
        c2 for c1: not done
        c3 for c2: not done

      Requests, at 8.376s a column (> takeover, | request, ! retry delay)
        docs.example  c1  >.......................................................................

      Sites
        site          pages  requests   pause  shortest gap  owners
        docs.example      0         0  2.000s             -  c1

      The crawl got stuck, and was given up at 603.000s. The inventory may be incomplete.
      Enough keepers are up, but no new address was answered for ten minutes.
      Every pause was kept, and no page is listed twice.

      """
  })
}

test "a replacement that comes after the crawl has finished doesn't happen" with scenarios {
  with_tool(() => {
    result = run_command("--brief --sites 1 --pages 2 replace:1@1h")
    expect result.exit_code == 0
    expect result.stdout == """
      Requests, at 0.195s a column (> takeover, | request, ! retry delay)
        docs.example  c3  ........|..........!........................................|..........|

      Sites
        site          pages  requests   pause  shortest gap  owners
        docs.example      2         4  2.000s        2.070s  c3

      The crawl finished at 14.000s.
      Every pause was kept, and no page is listed twice.
      Of 0 acknowledged links, none was lost.

      """
  })
}

test "only a keeper can be replaced, and only once" with scenarios {
  with_tool(() => {
    expect run_command("join@2s replace:4@5s")
      == refusal("the incident at 5.000s replaces a crawler that isn't a keeper")
    expect run_command("replace:1@9s replace:c1@5s")
      == refusal("the incident at 9.000s replaces a crawler that isn't a keeper")
    expect run_command("replace:4@5s")
      == refusal("the incident at 5.000s names a crawler that hasn't joined")
  })
}

test "a longer timeout gets the answers of a slow network" with scenarios {
  with_tool(() => {
    result = run_command(
      "--timeout 2s --seed 3 --sites 1 --pages 3 --crawlers 1 --incidents 0 --loss 0 --late 100"
    )
    expect result.exit_code == 0
    expect result.stdout == """
      Inventory: 3 pages
        docs.example/         4 links
        docs.example/guide-1  2 links
        docs.example/team-2   2 links

      Timeline of docs.example, which requires a pause of 2.000s
        1.521s           c1  takes over with 0 visited and 1 queued
        1.942s           c1  GET / 200
        4.303s  +2.361s  c1  GET /guide-1 200
        6.898s  +2.595s  c1  GET /team-2 200

      Requests, at 0.105s a column (> takeover, | request, ! retry delay)
        docs.example  c1  ..............>...|.....................|........................|......

      Sites
        site          pages  requests   pause  shortest gap  owners
        docs.example      3         3  2.000s        2.361s  c1

      The crawl finished at 7.500s.
      Every pause was kept, and no page is listed twice.
      Of 0 acknowledged links, none was lost.

      """
  })
}

test "a lost request or answer costs the whole timeout" with scenarios {
  with_tool(() => {
    result =
      run_command("--timeout 2s --sites 1 --pages 3 --crawlers 1 --incidents 0 --loss 30 --late 0")
    expect result.exit_code == 0
    expect result.stdout == """
      Inventory: 3 pages
        docs.example/         4 links
        docs.example/guide-1  0 links
        docs.example/team-2   1 link   also from docs.example/prices-3

      Timeline of docs.example, which requires a pause of 2.000s
         1.508s            c1  takes over with 0 visited and 1 queued
         5.566s            c1  GET / 200
         7.593s   +2.027s  c1  GET /guide-1 200
        17.675s  +10.082s  c1  GET /prices-3 301 to docs.example/team-2
        19.724s   +2.049s  c1  GET /team-2 200 (answer lost)
        23.734s   +4.010s  c1  GET /team-2 200 (answer lost)
        27.724s   +3.990s  c1  GET /team-2 200

      Requests, at 0.389s a column (> takeover, | request, ! retry delay)
        docs.example  c1  ...>..........|....|.........................|....|..........|.........|

      Sites
        site          pages  requests   pause  shortest gap  owners
        docs.example      3         6  2.000s        2.027s  c1

      The crawl finished at 28.000s.
      Every pause was kept, and no page is listed twice.
      Of 0 acknowledged links, none was lost.

      """
  })
}

test "a short timeout costs nothing while answers are in time" with scenarios {
  with_tool(() => {
    result = run_command(
      "--timeout 250ms --seed 2 --sites 1 --pages 3 --crawlers 1 --incidents 0 --loss 0 --late 0"
    )
    expect result.exit_code == 0
    expect result.stdout == """
      Inventory: 3 pages
        docs.example/         2 links
        docs.example/guide-1  2 links
        docs.example/team-2   0 links

      Timeline of docs.example, which requires a pause of 0.250s
        1.518s           c1  takes over with 0 visited and 1 queued
        1.606s           c1  GET / 200
        1.873s  +0.267s  c1  GET /guide-1 200
        2.211s  +0.338s  c1  GET /team-2 429 retry after 3.250s
        5.537s  +3.326s  c1  GET /team-2 200

      Requests, at 0.084s a column (> takeover, | request, ! retry delay)
        docs.example  c1  ..................>|..|...!......................................|......

      Sites
        site          pages  requests   pause  shortest gap  owners
        docs.example      3         4  0.250s        0.267s  c1

      The crawl finished at 6.000s.
      Every pause was kept, and no page is listed twice.
      Of 0 acknowledged links, none was lost.

      """
  })
}

test "a timeout of 500ms is the usual one" with scenarios {
  with_tool(() => {
    result =
      run_command("--timeout 500ms --brief --sites 2 --pages 6 --late 40 crash:1@4s replace:1@5s")
    expect result.exit_code == 0
    expect result.stdout == """
      Incidents
        4.000s  c1 crashes
        5.000s  c4 joins to replace c1

      Replacements
        c4 for c1: done at 6.322s

      Requests, at 0.396s a column (> takeover, | request, ! retry delay)
        docs.example  c3  ....|....|..............................................................
                      c4  ................>....|.....|....|.....|......!....................|....|
        shop.example  c1  .....>|.................................................................
                      c3  ..................>|...|.....|....|...|...|...|...|.....................

      Sites
        site          pages  requests   pause  shortest gap  owners
        docs.example      6         9  2.000s        2.035s  c3 c4
        shop.example      6         9  1.500s        1.547s  c1 c3

      The crawl finished at 28.500s.
      Every pause was kept, and no page is listed twice.
      Of 5 acknowledged links, none was lost.

      """
  })
}

test "the longest timeout doesn't put off giving a crawl up" with scenarios {
  with_tool(() => {
    result =
      run_command("--timeout 10s --brief --sites 1 --pages 3 --crawlers 1 --incidents 0 --loss 100")
    expect result.exit_code == 1
    expect result.stdout == """
      Requests, at 8.334s a column (> takeover, | request, ! retry delay)
        docs.example  c1  >.......................................................................

      Sites
        site          pages  requests   pause  shortest gap  owners
        docs.example      0         0  2.000s             -  c1

      The crawl got stuck, and was given up at 600.000s. The inventory may be incomplete.
      Enough keepers are up, but no new address was answered for ten minutes.
      Every pause was kept, and no page is listed twice.

      """
  })
}

test "a timeout is written like an incident's time, and is 500ms by default" with scenarios {
  with_tool(() => {
    slow = "--sites 2 --pages 40 --incidents 0 --loss 0 --late 80"
    usual = run_command(slow)
    for time in ["500ms", "0.5s", "499ms1us"] {
      expect run_command("{slow} --timeout {time}") == usual
    }

    expect run_command("{slow} --timeout 500ms1us") == run_command("{slow} --timeout 501ms")
    expect usual.stdout.contains("(answer lost)")
    expect not run_command("{slow} --timeout=1s").stdout.contains("(answer lost)")
  })
}

test "a timeout is refused unless it's from 50ms to 10s" with scenarios {
  with_tool(() => {
    for time in ["50ms", "10s"] {
      expect run_command("--sites 1 --timeout {time}").exit_code == 0
    }

    huge = "{"9".repeat(50)}h"
    for time in [
      "49ms",
      "10001ms",
      "soon",
      "49999us",
      "10s1us",
      "0s",
      "-1s",
      "500",
      "-x",
      "",
      huge,
    ] {
      expect run_command("--timeout {time}") == refusal("--timeout must be from 50ms to 10s")
    }
  })
}

test "the verdict counts requests during a delay whose answer was lost" with scenarios {
  with_tool(() => {
    result = run_command("--brief --seed 3")
    expect result.exit_code == 0
    expect result.stdout == """
      Incidents
         6.900s  c4 joins
        11.400s  c1 crashes
        15.200s  c1 restarts
        16.700s  c3 crashes

      Requests, at 0.848s a column (> takeover, | request, ! retry delay)
        docs.example  c3  .!......................................................................
                      c4  .........>..|..|.|..|.!.....|.....|.|..|.|..|.|.|..|.!.........|..|..|.|
        shop.example  c1  .|.|..|!...||.......|..|.|.||.|.|.!.|.|.|.|.|...........................
                      c3  ...............|........................................................
        blog.example  c2  .||||||||.|||!......|||||...............................................
        help.example  c3  .>....|.|.|.|.||.|.|....................................................
                      c1  ......................!..|.|.|.|.|.|.||.................................
        jobs.example  c2  .|.|||.!........>|...>|||.|||||.|..|||..................................
                      c3  ........>.........>.....................................................
        news.example  c1  .|.|||.|................................................................
                      c4  ..........||.|.|||.!.||.||||.|..........................................

      Sites
        site          pages  requests   pause  shortest gap  owners
        docs.example     12        20  2.000s        2.044s  c3 c4
        shop.example     12        20  1.500s        1.540s  c1 c3 c1
        blog.example     12        22  0.500s        0.540s  c2
        help.example     12        17  1.500s        1.534s  c3 c1
        jobs.example     12        18  1.000s        1.049s  c2 c3 c2 c3 c2
        news.example     12        19  1.000s        1.038s  c1 c4

      The crawl finished at 61.000s.
      Every pause was kept, and no page is listed twice.
      Of 26 acknowledged links, none was lost.
      2 requests came during a retry delay whose answer was lost.

      """
  })
}

test "a delay is counted from when the site gave it" with scenarios {
  with_tool(() => {
    result = run_command("--brief --seed 279")
    expect result.exit_code == 0
    expect result.stdout == """
      Incidents
         4.400s  c4 joins
         6.800s  c3 crashes
         9.400s  c3 restarts
        16.200s  the network cuts off c2, c4
        20.500s  the network heals

      Requests, at 0.702s a column (> takeover, | request, ! retry delay)
        docs.example  c3  ..||.|...................|.||...........................................
                      c4  ........||||..||||..||!......>.|........................................
        shop.example  c1  ..||.||..||.||.||.|.||.|!......>...||.||.|..|.||........................
                      c2  .............................>..........................................
        blog.example  c2  ..|...|....|...|...|..........>|...|....|...|....|...|...|....|....|...|
                      c1  .........................|..............................................
        help.example  c3  ..|..||.!......>...||.||.||.|>..|.|.|.||.||.|.|!..|.||..................
                      c1  ............>...........................................................
        jobs.example  c2  ..||||......>...........................................................
                      c3  ......>|||.....>...|||!....||.>||!.....!....||..........................
                      c4  .............................>..........................................
        news.example  c1  ..|!.....................||.............................................
                      c4  ........>|..||||||.||||......>..........................................

      Sites
        site          pages  requests   pause  shortest gap  owners
        docs.example     12        24  0.500s        0.538s  c3 c4 c3 c4
        shop.example     12        23  1.000s        1.032s  c1 c2 c1
        blog.example     12        16  3.000s        3.033s  c2 c1 c2
        help.example     12        24  1.000s        1.025s  c3 c1 c3 c3
        jobs.example     12        21  0.500s        0.541s  c2 c3 c2 c3 c4 c3
        news.example     12        18  0.500s        0.531s  c1 c4 c1 c4

      The crawl finished at 50.500s.
      Every pause was kept, and no page is listed twice.
      Of 33 acknowledged links, none was lost.
      2 requests came during a retry delay that the last owner hadn't managed to save.

      """
  })
}

test "a request during a lost delay and an unsaved one counts once, as unsaved" with scenarios {
  with_tool(() => {
    result =
      run_command("--seed 7780 --sites 1 --pages 4 --incidents 8 --late 50 --busy 40 --loss 15")
    expect result.exit_code == 0
    expect result.stdout == """
      Inventory: 4 pages
        docs.example/          3 links
        docs.example/guide-1   1 link
        docs.example/team-2    1 link
        docs.example/prices-3  1 link

      Timeline of docs.example, which requires a pause of 0.250s
         1.525s           c3  takes over with 0 visited and 1 queued
         1.817s           c3  GET / 200
         2.255s  +0.438s  c3  GET /guide-1 200
         7.512s           c4  takes over with 2 visited and 2 queued
         9.226s  +6.971s  c4  GET /team-2 200 (answer lost)
        10.671s  +1.445s  c4  GET /team-2 200 (answer lost)
        11.377s  +0.706s  c4  GET /team-2 429 retry after 4.250s (answer lost)
        12.285s  +0.908s  c4  GET /team-2 429 retry after 6.250s (answer lost)
        12.984s  +0.699s  c4  GET /team-2 429 retry after 5.250s
        13.501s           c3  takes over with 2 visited and 2 queued, and must wait 0.209s
        15.176s  +2.192s  c3  GET /team-2 429 retry after 6.250s (answer lost)
        16.433s  +1.257s  c3  GET /team-2 200
        16.742s  +0.309s  c3  GET /prices-3 429 retry after 2.250s
        19.186s  +2.444s  c3  GET /prices-3 200

      Incidents
         2.200s  c4 joins
         3.200s  c1 crashes
         4.000s  c2 crashes
         7.100s  c2 restarts
        10.200s  c1 restarts
        12.500s  the network cuts off c2, c3
        17.400s  c5 joins

      Requests, at 0.271s a column (> takeover, | request, ! retry delay)
        docs.example  c3  .....>|.|........................................>......!...|!........|.
                      c4  ...........................>......|....|.!...!.!........................

      Sites
        site          pages  requests   pause  shortest gap  owners
        docs.example      4        11  0.250s        0.309s  c3 c4 c3

      The crawl finished at 19.500s.
      Every pause was kept, and no page is listed twice.
      Of 0 acknowledged links, none was lost.
      3 requests came during a retry delay that the last owner hadn't managed to save.
      3 requests came during a retry delay whose answer was lost.

      """
  })
}

test "a request that comes just as a delay ends isn't counted" with scenarios {
  with_tool(() => {
    result =
      run_command("--seed 11434 --sites 1 --pages 4 --incidents 8 --late 50 --busy 40 --loss 15")
    expect result.exit_code == 0
    expect result.stdout == """
      Inventory: 4 pages
        docs.example/          1 link
        docs.example/guide-1   1 link
        docs.example/team-2    3 links  also from docs.example/story-4
        docs.example/prices-3  0 links

      Timeline of docs.example, which requires a pause of 2.000s
         1.709s           c3  takes over with 0 visited and 1 queued
         2.087s           c3  GET / 429 retry after 4.000s (answer lost)
         4.505s  +2.418s  c3  GET / 200
         6.665s  +2.160s  c3  GET /guide-1 200
         9.091s           c4  takes over with 2 visited and 1 queued, and must wait 1.656s
        15.128s  +8.463s  c4  GET /story-4 301 to docs.example/team-2 (answer lost)
        21.437s  +6.309s  c4  GET /story-4 429 retry after 8.000s (answer lost)
        24.140s  +2.703s  c4  GET /story-4 429 retry after 7.000s (answer lost)
        29.067s  +4.927s  c4  GET /story-4 301 to docs.example/team-2
        34.319s  +5.252s  c4  GET /team-2 200
        37.873s  +3.554s  c4  GET /prices-3 429 retry after 4.000s (answer lost)
        41.873s  +4.000s  c4  GET /prices-3 200

      Incidents
         7.500s  c4 joins
        13.300s  c2 crashes
        16.700s  c2 restarts
        22.200s  c1 crashes
        25.400s  c5 joins
        26.200s  c1 restarts
        30.500s  c3 crashes
        37.300s  c3 restarts

      Requests, at 0.584s a column (> takeover, | request, ! retry delay)
        docs.example  c3  ..>!...|...|............................................................
                      c4  ...............>.........|..........!....!.......|........|.....!......|

      Sites
        site          pages  requests   pause  shortest gap  owners
        docs.example      4        10  2.000s        2.160s  c3 c4

      The crawl finished at 42.000s.
      Every pause was kept, and no page is listed twice.
      Of 0 acknowledged links, none was lost.
      3 requests came during a retry delay whose answer was lost.

      """
  })
}

test "a timeline says why a new owner seems not to wait, and then repeats a page" with scenarios {
  with_tool(() => {
    result = run_command("--seed 1275 --sites 1 --pages 4 --incidents 10 --late 60 --timeout 2s")
    expect result.exit_code == 0
    expect result.stdout == """
      Inventory: 4 pages
        docs.example/          5 links
        docs.example/guide-1   3 links  also from docs.example/events-5
        docs.example/team-2    2 links
        docs.example/prices-3  1 link

      Dead links
        docs.example/story-4

      Timeline of docs.example, which requires a pause of 0.250s
         1.576s            c3  takes over with 0 visited and 1 queued
         1.693s            c3  GET / 200 (answer lost)
         6.566s            c4  takes over with 0 visited and 1 queued
        19.736s            c6  takes over with 0 visited and 1 queued, and must wait 2.271s
        24.705s  +23.012s  c6  GET / 200
        27.004s   +2.299s  c6  GET /guide-1 200
        28.787s            c6  takes over with 2 visited and 4 queued, and must wait 2.576s
        28.840s   +1.836s  c6  GET /team-2 200 (sent before the takeover)
        32.278s   +3.438s  c6  GET /team-2 200 (earlier visit not saved in time)
        32.793s   +0.515s  c6  GET /prices-3 200
        34.646s   +1.853s  c6  GET /story-4 404
        37.510s   +2.864s  c6  GET /events-5 429 retry after 4.250s
        42.151s   +4.641s  c6  GET /events-5 301 to docs.example/guide-1

      Incidents
         3.100s  c4 joins
         3.500s  c1 crashes
         8.000s  c1 restarts
         8.300s  the network cuts off c2
        10.900s  c5 joins
        16.700s  c6 joins
        22.800s  c5 crashes
        28.200s  the network heals
        31.800s  c5 restarts
        33.300s  the network cuts off c5
        34.000s  the network heals

      Requests, at 0.591s a column (> takeover, | request, ! retry delay)
        docs.example  c3  ..|.....................................................................
                      c4  ...........>............................................................
                      c6  .................................>.......|...|..|.....||..|....!.......|

      Sites
        site          pages  requests   pause  shortest gap  owners
        docs.example      4         9  0.250s        0.515s  c3 c4 c6 c6

      The crawl finished at 42.500s.
      Every pause was kept, and no page is listed twice.
      Of 0 acknowledged links, none was lost.

      """
  })
}

test "a request can be both from before another's takeover, and a repeat" with scenarios {
  with_tool(() => {
    result = run_command("--seed 9673 --sites 1 --pages 4 --incidents 10 --late 60 --timeout 2s")
    expect result.exit_code == 0
    expect result.stdout == """
      Inventory: 4 pages
        docs.example/          4 links
        docs.example/guide-1   3 links
        docs.example/team-2    3 links
        docs.example/prices-3  0 links

      Dead links
        docs.example/faq-6
        docs.example/report-7

      Endless redirects
        docs.example/story-4
        docs.example/events-5

      Timeline of docs.example, which requires a pause of 0.500s
         1.561s           c3  takes over with 0 visited and 1 queued
         2.679s           c3  GET / 200
         5.962s           c4  takes over with 1 visited and 3 queued, and must wait 2.334s
         9.583s  +6.904s  c4  GET /guide-1 200
        10.391s  +0.808s  c4  GET /team-2 200
        12.927s  +2.536s  c4  GET /story-4 301 to docs.example/events-5
        15.462s  +2.535s  c4  GET /prices-3 200
        17.337s  +1.875s  c4  GET /faq-6 404
        17.895s  +0.558s  c4  GET /report-7 404
        20.463s           c3  takes over with 6 visited and 2 queued, and must wait 1.050s
        21.580s           c4  takes over with 7 visited and 1 queued, and must wait 2.822s
        22.005s  +4.110s  c3  GET /report-7 404 (sent before the takeover) (earlier visit not saved in time)
        24.462s  +2.457s  c4  GET /events-5 429 retry after 2.500s
        27.481s  +3.019s  c4  GET /events-5 301 to docs.example/story-4

      Incidents
         3.500s  c4 joins
         9.400s  c1 crashes
        16.000s  c1 restarts
        18.000s  the network cuts off c2, c3
        21.200s  the network heals
        27.100s  c5 joins

      Requests, at 0.389s a column (> takeover, | request, ! retry delay)
        docs.example  c3  ....>.|.............................................>...|...............
                      c4  ...............>........|.|......|.....|....|.|........>......!.......|.

      Sites
        site          pages  requests   pause  shortest gap  owners
        docs.example      4        10  0.500s        0.558s  c3 c4 c3 c4

      The crawl finished at 28.000s.
      Every pause was kept, and no page is listed twice.
      Of 0 acknowledged links, none was lost.

      """
  })
}

test "the timeline explains a wait that seems broken, in a crawl of the usual size" with scenarios {
  with_tool(() => {
    result = run_command("--seed 585 --incidents 30 --timeout 2s --late 30")
    expect result.stdout.words()
      .list()
      .join(" ")
      .contains(
        "12.586s c3 takes over with 12 visited and 5 queued, and must wait 2.813s"
          + " 12.745s +0.833s c3 GET /report-4 200 (sent before the takeover)"
          + " 15.452s +2.707s c3 GET /report-4 200 (earlier visit not saved in time)"
      )
  })
}

data Observed { exit_code: u8, stdout: Text, stderr: List<Text>, took: Duration }

// Runs the command on a computer that's so slow that `step` passes between two looks at the clock.
fn run_slowly(arguments: Str, step: Duration) -> Observed {
  environment = FakeEnv {
    arguments: arguments.words().map(word => copy word),
    trusts_arguments: true,
  }

  with Env = take environment,
      Clock = FakeClock { ms: 0, step: step.ms() },
      Log = FakeLog.new(),
      Stdout, Console = FakeStdout.new() {
    exit_code = main()
    stdout = Stdout.out.utf8_lossy()
    Observed { exit_code, stdout, stderr: Log.lines, took: Duration.from_ms(Clock.ms) }
  }
}

// When each page was first requested with success, by a full report's timelines.
fn answer_times(stdout: Str) -> List<Int> {
  var times = Map<(Int, Text), Int>()
  for site, lines in read_timelines(stdout) {
    for line in lines {
      if line.deed is :request(request) and request.status == "200" and not request.is_lost() {
        _ = times.get_or_insert((site, request.path), line.time)
      }
    }
  }

  times.values()
}

test "any run says how far it is every ten seconds, and reports the same on any computer" {
  seed = each(0..12)
  var rng = random.new(seed)
  incidents: Text = match seed % 3 {
    0 => "--incidents {rng.below(20)}"
    1 => "crash:1@3s crash:2@3s restart:1@2m"
    else => "crash:1@5s crash:2@5s"
  }

  arguments = "--seed {seed} --sites 3 --pages 10 --loss {rng.below(40)} {incidents}"
  quick = run_slowly(arguments, 0s)
  step = each(1s, 2500ms)
  slow = run_slowly(arguments, step)
  expect quick.stderr == [] and (slow.exit_code, slow.stdout) == (quick.exit_code, quick.stdout)

  // The first look at the clock is the start.
  expect slow.took > 20s and slow.stderr.size == (slow.took - step).ms() / 10_000

  requested_at = answer_times(slow.stdout)
  var previous = 0
  for line in slow.stderr {
    words = line.words().list()
    (time, count) = (words[4].trim_suffix(","), words[6].to_int() else panic("it's a count"))
    expect line == "crawl: still running at {time}, with {count} of 30 pages answered"

    now = read_millis(time)
    expect report.seconds(now) == time and now >= replace(edit previous, now)

    // An answer that counts is back within the timeout.
    expect requested_at.count(at => at + 500 <= now) <= count <= requested_at.count(at => at < now)
  }
}

test "a breach exits with 3" {
  var run = simulation.run(Scenario { seed: 1, site_count: 1, page_count: 1, plan: Plan.calm(1) })
  expect exit_code(run) == 0
  run.audit.on_request(0, 0, run.timelines[0].requests[0].time)
  expect exit_code(run) == 3
}

test "a wrong command line exits with 2" with scenarios {
  with_tool(() => {
    expect run_command("leave")
      == refusal("leave isn't an incident, such as join@8s or crash:2@15s")
    expect run_command("crash:4@1s")
      == refusal("the incident at 1.000s names a crawler that hasn't joined")
    for arguments in [
      "--sites 0",
      "--pages 0",
      "--crawlers 0",
      "--loss 101",
      "--incidents -1",
      "--incidents 2 join@1s",
    ] {
      result = run_command(arguments)
      expect result.exit_code == 2 and result.stdout == ""
    }
  })
}

// Expects exit 2, no report, and each of `words` as a whole word of the message.
fn expect_refused(arguments: Str, words: Str) {
  result = run_command(arguments)
  expect result.exit_code == 2 and result.stdout == ""
  said = result.stderr.split_in(ascii_set(" ,\"\n"))
  for word in words.words() { expect said.has(word) }
}

test "a run that's over a limit is refused, and the message says which" with scenarios {
  with_tool(() => {
    expect_refused("--sites 1 --pages 1 join@86400001ms", "join@86400001ms 24h")
    expect_refused("--sites 1 --pages 1 --incidents 1001", "--incidents 1000")
    expect_refused("--sites 99999999999", "--sites 10000")
    expect_refused("--sites 1000 --pages 334", "--sites --pages --crawlers 1000000")
    expect_refused("--crawlers 99 join@1s join@2s", "--crawlers joins 100")
    expect_refused("--crawlers 99 join@1s replace:1@2s", "--crawlers joins 100")
    expect_refused("crash:1@1s crash:2@1s restart:1@1000h", "restart:1@1000h 24h")
    expect run_command("--sites 10001") == refusal("--sites can be at most 10000")
  })
}

test "the message gives the limit however huge a number is" with scenarios {
  huge = each("4294967296", "9223372036854775807", "9223372036854775808", "+{"9".repeat(50)}")
  with_tool(() => {
    expect_refused("--sites {huge}", "--sites 10000")
    expect_refused("--pages={huge}", "--sites --pages --crawlers 1000000")
    expect_refused("--crawlers {huge} join@1s", "--crawlers 100")
    expect_refused("--incidents {huge}", "--incidents 1000")
    expect_refused("--sites {huge} --pages {huge} --crawlers {huge}", "--pages 1000000")
    expect_refused("join@{huge}h", "join@{huge}h 24h")
    for option in ["--sites", "--pages"] {
      expect run_command("{option} {huge} replace:1@1s").stderr.contains(too_many_copies)
      expect not run_command("{option} {huge} join@1s").stderr.contains("replacements")
    }
  })
}

test "a number that's wrong in another way isn't said to be over a limit" with scenarios {
  with_tool(() => {
    expect run_command("--sites 0") == refusal("--sites must be at least 1 (see --help)")
    expect run_command("--pages -{"9".repeat(50)}")
      == refusal("--pages is out of range (see --help)")
    expect run_command("--loss 99999999") == refusal("--loss must be 0 to 100 (see --help)")
  })
}

test "the help gives every limit" with scenarios {
  with_tool(() => {
    help = run_command("--help").stdout
    for limit in Limit.all { expect help.contains(": {limit.most}\n") }
    expect help.contains("--sites times --pages times the given replacements: 1000000\n")
    expect help.contains(": {plan.latest_hours}h\n")
    expect help.contains("--timeout: from 50ms to 10s\n")
  })
}

test "the help warns of slow runs" with scenarios {
  with_tool(() => {
    help = run_command("--help").stdout.words().list().join(" ")
    expect help.contains("An accepted run can take hours or days.")
    expect help.contains("Many crawlers, long outages and bad networks make it slow.")
  })
}

test "the help's example of replacements works" with scenarios {
  with_tool(() => {
    help = run_command("--help").stdout
    example = help.lines().first_where(line => line.contains("replace:1@")) else panic("it has one")
    result = run_command(example.trim().trim_prefix("crawl "))
    expect result.exit_code == 0 and result.stdout.count(": done at ") == 2
  })
}

// Whether the command would go on to simulate this.
fn is_accepted(arguments: Str) -> Bool {
  _ = choose_plan(cli.parse<Options>("crawl", arguments.words().list())) catch _ { return false }
  true
}

test "a size is accepted just when it's within every limit" {
  site_count = each(1, 100, 10_000, 10_001, 1 << 32, Int.max_value())
  page_count = each(1, 100, 101, 10_000, 1_000_000, 1_000_001, 1 << 32, Int.max_value())
  (keeper_count, join_count) =
    each((1, 0), (1, 99), (1, 100), (99, 1), (100, 0), (100, 1), (101, 0))
  size = "--sites {site_count} --pages {page_count} --crawlers {keeper_count}"
  expect is_accepted("{size} crash:1@1s {"join@1s ".repeat(join_count)}")
    == (site_count <= 10_000
      and keeper_count + join_count <= 100
      and F64(site_count) * F64(page_count) * F64(keeper_count) <= 1_000_000.0)
}

expect is_accepted("--crawlers 98 join@1s replace:1@2s")

const too_many_copies = "--sites times --pages times the given replacements can be at most 1000000"

// Each newcomer is replaced by the next.
fn chain_of_replacements(count: Size) -> Text {
  List.filled_by(count, id => "replace:{id + 1}@4000s").join(" ")
}

test "a run whose replacements would fill the memory is refused" with scenarios {
  arguments: Text = each(
    "--crawlers 1 --sites 1000 --pages 1000 {chain_of_replacements(99)}",
    "--crawlers 1 --sites 1 --pages 500001 replace:1@1s replace:2@2s",
  )

  expect not is_accepted(arguments)  // Otherwise the next line would run it.
  with_tool(() => { expect run_command(arguments) == refusal(too_many_copies) })
}

test "replacements are accepted just when their copies are within the limit, whatever else joins" {
  (site_count, page_count) = (each(1, 100, 10_000), each(1, 2, 100, 101, 102, 500_000, 500_001))
  (keeper_count, join_count) = (each(1, 2), each(0, 9))
  count = each(0, 1, 2, 3, 50, 51, 89, 99)
  size = "--sites {site_count} --pages {page_count} --crawlers {keeper_count}"
  expect is_accepted("{size} {"join@5000s ".repeat(join_count)} {chain_of_replacements(count)}")
    == (keeper_count + join_count + count <= 100
      and site_count * page_count * max(keeper_count, count) <= 1_000_000)
}

test "up to 1000 incidents are invented, whose joins aren't counted as crawlers" {
  count = each(0, 1000, 1001)
  expect is_accepted("--crawlers 100 --incidents {count}") == (count <= 1000)
}

test "an incident of any kind is accepted just when it's within 24h" {
  action = each("join", "replace:1", "crash:2", "restart:1", "split:2", "heal")
  (time, is_within) = each(
    ("24h", true),
    ("1d", true),
    ("86400000ms", true),
    ("86400001ms", false),
    ("24h1us", false),
    ("1000h", false),
  )
  expect is_accepted("crash:1@1s {action}@{time} split:1@1s") == is_within
}
