// Whole outputs of the command, which have to match the files in src/transcripts/ to the letter.
import server/scenarios { CommandResult, run_command }
import ./main { with_tool }

const transcripts = embed "transcripts/"
const readme: [u8] = embed "../README.md"

fn expect_transcript(name: Str, exit_code: u8, arguments: Str) {
  (_, bytes) = transcripts.first_where(file => file.0 == "{name}.txt") else panic("the file exists")
  with_tool(() => {
    expect run_command(arguments) == CommandResult { exit_code, stdout: bytes.utf8_lossy() }
  })
}

test "the README's first example runs as shown" with scenarios {
  page = readme.utf8_lossy().replace("\n    ", "\n")
  command = page.lines().first_where(line => line.starts_with("tmp/main ")) else panic("it has one")
  with_tool(() => {
    result = run_command(command.trim_prefix("tmp/main "))
    expect result.exit_code == 0 and page.contains("It prints this:\n\n{result.stdout}\n")
  })
}

test "the help is as written" with scenarios {
  expect_transcript("help", exit_code: 0, arguments: "--help")
}

test "a long crawl fits the chart, and its large counts have commas" with scenarios {
  expect_transcript(
    "long-crawl",
    exit_code: 0,
    arguments: "--brief --sites 12 --pages 300 --crawlers 1 --incidents 0 --loss 30 --busy 40",
  )
}

// Stuck crawls

test "a stuck crawl lists the pages that were saved, though every keeper is down" with scenarios {
  expect_transcript(
    "every-keeper-down",
    exit_code: 1,
    arguments: "--sites 2 --pages 5 crash:1@12s crash:2@12s crash:3@12s",
  )
}

test "an even split leaves too few keepers in touch" with scenarios {
  expect_transcript(
    "even-split",
    exit_code: 1,
    arguments: "--brief --sites 2 --crawlers 4 split:1,2@5s",
  )
}

test "a crawler that joined doesn't make up for a keeper" with scenarios {
  expect_transcript(
    "join-is-no-keeper",
    exit_code: 1,
    arguments: "--brief --sites 2 --crawlers 5 join@2s split:1,2,6@5s crash:3@6s",
  )
}

test "a hopeless network isn't blamed on the keepers" with scenarios {
  expect_transcript(
    "hopeless-network",
    exit_code: 1,
    arguments: "--brief --sites 1 --pages 2 --loss 100 --incidents 0",
  )
}

// Replacements

test "a newcomer can't rescue a crawl that has lost half of its keepers" with scenarios {
  expect_transcript(
    "replacement-too-late",
    exit_code: 1,
    arguments: "--sites 1 --pages 2 crash:1@0s crash:2@0s replace:1@5s",
  )
}

test "a place counts for neither side of a split that parts its keeper from its newcomer"
    with scenarios {
  expect_transcript(
    "newcomer-split-off",
    exit_code: 1,
    arguments: "--brief --sites 1 --crawlers 5 crash:3@0s split:1,2@0s replace:1@1s replace:6@2s",
  )
}

test "a place doesn't count while its newcomer is down" with scenarios {
  expect_transcript(
    "newcomer-down",
    exit_code: 1,
    arguments: "--brief --sites 1 --crawlers 1 --loss 100 replace:1@1s crash:2@2s",
  )
}

test "a newcomer that's still waiting for its turn doesn't affect the count" with scenarios {
  expect_transcript(
    "newcomer-waiting",
    exit_code: 1,
    arguments: "--brief --sites 1 --crawlers 1 --loss 100 replace:1@1s replace:2@2s crash:3@3s",
  )
}

test "a replacement that comes after the crawl has finished doesn't happen" with scenarios {
  expect_transcript(
    "replacement-after-the-end",
    exit_code: 0,
    arguments: "--brief --sites 1 --pages 2 replace:1@1h",
  )
}

test "a newcomer that was down at its turn is done soon after it restarts" with scenarios {
  expect_transcript(
    "newcomer-restarts",
    exit_code: 0,
    arguments: "--sites 2 --pages 5"
      + " replace:1@3s replace:2@3s crash:5@3s restart:5@7s crash:1@9s crash:2@10s",
  )
}

// Timeouts

test "a longer timeout gets the answers of a slow network" with scenarios {
  expect_transcript(
    "timeout-slow-network",
    exit_code: 0,
    arguments: "--timeout 2s --seed 3 --sites 1 --pages 3 --crawlers 1 --incidents 0 --loss 0 --late 100",
  )
}

test "a lost request or answer costs the whole timeout" with scenarios {
  expect_transcript(
    "timeout-lost-answers",
    exit_code: 0,
    arguments: "--timeout 2s --sites 1 --pages 3 --crawlers 1 --incidents 0 --loss 30 --late 0",
  )
}

test "a short timeout costs nothing while answers are in time" with scenarios {
  expect_transcript(
    "timeout-short",
    exit_code: 0,
    arguments: "--timeout 250ms --seed 2 --sites 1 --pages 3 --crawlers 1 --incidents 0 --loss 0 --late 0",
  )
}

test "a timeout of 500ms is the usual one" with scenarios {
  expect_transcript(
    "timeout-usual",
    exit_code: 0,
    arguments: "--timeout 500ms --brief --sites 2 --pages 6 --late 40 crash:1@4s replace:1@5s",
  )
}

test "the longest timeout doesn't put off giving a crawl up" with scenarios {
  expect_transcript(
    "timeout-longest",
    exit_code: 1,
    arguments: "--timeout 10s --brief --sites 1 --pages 3 --crawlers 1 --incidents 0 --loss 100",
  )
}

test "a timeout may end in a fraction of a millisecond" with scenarios {
  expect_transcript(
    "timeout-fraction",
    exit_code: 0,
    arguments: "--seed 70 --timeout 50.5ms --sites 1 --pages 3 --crawlers 1"
      + " --incidents 0 --loss 0 --late 30 --busy 0",
  )
}

// Retry delays

// c3 is told to wait until 10.620s. c1 learns that from a heartbeat, and then forgets it in a
// crash.
test "an adopted retry delay outlives the crawler that was told, and the one that adopted it"
    with scenarios {
  expect_transcript(
    "delay-adopted",
    exit_code: 0,
    arguments: "--seed 10 --sites 1 --pages 2 --loss 0 --late 0 --repeats 0 --busy 50"
      + " split:3@1634ms heal@3934ms crash:3@4534ms crash:1@4834ms restart:1@4834ms",
  )
}

test "the verdict counts requests during a delay whose answer was lost" with scenarios {
  expect_transcript("delay-lost", exit_code: 0, arguments: "--brief --seed 3")
}

test "a delay is counted from when the site gave it" with scenarios {
  expect_transcript("delay-unsaved", exit_code: 0, arguments: "--brief --seed 279")
}

test "a request during a lost delay and an unsaved one counts once, as unsaved" with scenarios {
  expect_transcript(
    "delay-lost-and-unsaved",
    exit_code: 0,
    arguments: "--seed 7780 --sites 1 --pages 4 --incidents 8 --late 50 --busy 40 --loss 15",
  )
}

test "a request that comes just as a delay ends isn't counted" with scenarios {
  expect_transcript(
    "delay-just-over",
    exit_code: 0,
    arguments: "--seed 11434 --sites 1 --pages 4 --incidents 8 --late 50 --busy 40 --loss 15",
  )
}

test "a count of one is in the singular" with scenarios {
  expect_transcript(
    "delay-one-of-each",
    exit_code: 0,
    arguments: "--seed 3819 --sites 2 --pages 3 --incidents 10 --late 50 --busy 40 --loss 10",
  )
}

// The notes in a timeline

test "a timeline says why a new owner seems not to wait, and then repeats a page" with scenarios {
  expect_transcript(
    "notes-apart",
    exit_code: 0,
    arguments: "--seed 1275 --sites 1 --pages 4 --incidents 10 --late 60 --timeout 2s",
  )
}

test "a request can be both from before another's takeover, and a repeat" with scenarios {
  expect_transcript(
    "notes-together",
    exit_code: 0,
    arguments: "--seed 9673 --sites 1 --pages 4 --incidents 10 --late 60 --timeout 2s",
  )
}

test "the timeline explains a wait that seems broken, in a crawl of the usual size" with scenarios {
  with_tool(() => {
    result = run_command("--seed 585 --incidents 30 --timeout 2s --late 30")
    expect result.stdout.words()
      .list()
      .join(" ")
      .contains(
        "12.586s c3 takes over with 12 visited and 5 queued, and must wait 2.813s"
          + " 12.745s +0.833s c3 GET /report-4 200 (sent before the takeover)"
          + " 15.452s +2.707s c3 GET /report-4 200 (earlier visit not saved in time)"
      )
  })
}
