import server/scenarios { run_command }
import ./main { is_accepted, refusal, with_tool }

const too_many_copies = "--sites times --pages times the given replacements can be at most 1000000"

// Each newcomer is replaced by the next.
fn chain_of_replacements(count: Size) -> Text {
  List.filled_by(count, id => "replace:{id + 1}@4000s").join(" ")
}

// Expects exit 2, no report, and each of `words` as a whole word of the message.
fn expect_refused(arguments: Str, words: Str) {
  result = run_command(arguments)
  expect result.exit_code == 2 and result.stdout == ""
  said = result.stderr.split_in(ascii_set(" ,\"\n"))
  for word in words.words() { expect said.has(word) }
}

// What is accepted

test "a size is accepted just when it's within every limit" {
  site_count = each(1, 100, 10_000, 10_001, 1 << 32, Int.max_value())
  page_count = each(1, 100, 101, 10_000, 1_000_000, 1_000_001, 1 << 32, Int.max_value())
  (keeper_count, join_count) =
    each((1, 0), (1, 99), (1, 100), (99, 1), (100, 0), (100, 1), (101, 0))
  size = "--sites {site_count} --pages {page_count} --crawlers {keeper_count}"
  expect is_accepted("{size} crash:1@1s {"join@1s ".repeat(join_count)}")
    == (site_count <= 10_000
      and keeper_count + join_count <= 100
      and F64(site_count) * F64(page_count) * F64(keeper_count) <= 1_000_000.0)
}

expect is_accepted("--crawlers 98 join@1s replace:1@2s")

test "replacements are accepted just when their copies are within the limit, whatever else joins" {
  (site_count, page_count) = (each(1, 100, 10_000), each(1, 2, 100, 101, 102, 500_000, 500_001))
  (keeper_count, join_count) = (each(1, 2), each(0, 9))
  count = each(0, 1, 2, 3, 50, 51, 89, 99)
  size = "--sites {site_count} --pages {page_count} --crawlers {keeper_count}"
  expect is_accepted("{size} {"join@5000s ".repeat(join_count)} {chain_of_replacements(count)}")
    == (keeper_count + join_count + count <= 100
      and site_count * page_count * max(keeper_count, count) <= 1_000_000)
}

test "up to 1000 incidents are invented, whose joins aren't counted as crawlers" {
  count = each(0, 1000, 1001)
  expect is_accepted("--crawlers 100 --incidents {count}") == (count <= 1000)
}

test "an incident of any kind is accepted just when it's within 24h" {
  action = each("join", "replace:1", "crash:2", "restart:1", "split:2", "heal")
  (time, is_within) = each(
    ("24h", true),
    ("1d", true),
    ("86400000ms", true),
    ("86400001ms", false),
    ("24h1us", false),
    ("1000h", false),
  )
  expect is_accepted("crash:1@1s {action}@{time} split:1@1s") == is_within
}

test "a timeout is refused unless it's from 50ms to 10s" with scenarios {
  with_tool(() => {
    for time in ["50ms", "10s"] {
      expect run_command("--sites 1 --timeout {time}").exit_code == 0
    }

    huge = "{"9".repeat(50)}h"
    for time in [
      "49ms",
      "10001ms",
      "soon",
      "49999us",
      "10s1us",
      "0s",
      "-1s",
      "500",
      "-x",
      "",
      huge,
    ] {
      expect run_command("--timeout {time}") == refusal("--timeout must be from 50ms to 10s")
    }
  })
}

// What a refusal says

test "a run that's over a limit is refused, and the message says which" with scenarios {
  with_tool(() => {
    expect_refused("--sites 1 --pages 1 join@86400001ms", "join@86400001ms 24h")
    expect_refused("--sites 1 --pages 1 --incidents 1001", "--incidents 1000")
    expect_refused("--sites 99999999999", "--sites 10000")
    expect_refused("--sites 1000 --pages 334", "--sites --pages --crawlers 1000000")
    expect_refused("--crawlers 99 join@1s join@2s", "--crawlers joins 100")
    expect_refused("--crawlers 99 join@1s replace:1@2s", "--crawlers joins 100")
    expect_refused("crash:1@1s crash:2@1s restart:1@1000h", "restart:1@1000h 24h")
    expect run_command("--sites 10001") == refusal("--sites can be at most 10000")
  })
}

test "a run whose replacements would fill the memory is refused" with scenarios {
  arguments: Text = each(
    "--crawlers 1 --sites 1000 --pages 1000 {chain_of_replacements(99)}",
    "--crawlers 1 --sites 1 --pages 500001 replace:1@1s replace:2@2s",
  )

  expect not is_accepted(arguments)  // Otherwise the next line would run it.
  with_tool(() => { expect run_command(arguments) == refusal(too_many_copies) })
}

test "the message gives the limit however huge a number is" with scenarios {
  huge = each("4294967296", "9223372036854775807", "9223372036854775808", "+{"9".repeat(50)}")
  with_tool(() => {
    expect_refused("--sites {huge}", "--sites 10000")
    expect_refused("--pages={huge}", "--sites --pages --crawlers 1000000")
    expect_refused("--crawlers {huge} join@1s", "--crawlers 100")
    expect_refused("--incidents {huge}", "--incidents 1000")
    expect_refused("--sites {huge} --pages {huge} --crawlers {huge}", "--pages 1000000")
    expect_refused("join@{huge}h", "join@{huge}h 24h")
    for option in ["--sites", "--pages"] {
      expect run_command("{option} {huge} replace:1@1s").stderr.contains(too_many_copies)
      expect not run_command("{option} {huge} join@1s").stderr.contains("replacements")
    }
  })
}

test "a number that's too large to hold is refused for each limit that it's over" with scenarios {
  huge = "99999999999999999999"
  with_tool(() => {
    expect run_command("--pages {huge} replace:1@1s") == refusal(
      "--sites times --pages times --crawlers can be at most 1000000\ncrawl: {too_many_copies}"
    )
    expect run_command("join@{huge}h") == refusal("the time of \"join@{huge}h\" can be at most 24h")
  })
}

test "a number that's wrong in another way isn't said to be over a limit" with scenarios {
  with_tool(() => {
    expect run_command("--sites 0") == refusal("--sites must be at least 1 (see --help)")
    expect run_command("--pages -{"9".repeat(50)}")
      == refusal("--pages is out of range (see --help)")
    expect run_command("--loss 99999999") == refusal("--loss must be 0 to 100 (see --help)")
  })
}

test "the help gives every limit" with scenarios {
  with_tool(() => {
    help = run_command("--help").stdout
    for most in [most_sites, most_crawlers, most_incidents, most_copies] {
      expect help.contains(": {most}\n")
    }

    expect help.contains("--sites times --pages times the given replacements: 1000000\n")
    expect help.contains(": {latest_hours}h\n")
    expect help.contains("--timeout: from 50ms to 10s\n")
  })
}
