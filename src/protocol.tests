const abc = cluster.parse("a,b,c")

test "a report has a version, and then the nodes that are heard" {
  version = Version { epoch: 3, position: 120 }
  expect parse(abc, "REPORT 3:120 c a") == :report(version, groups.of_names(abc, ["a", "c"]))
  expect parse(abc, "REPORT 3:120") == :report(version, Group {})
  expect parse(abc, "REPORT 3:120 newcomer b b") == :report(version, groups.of_names(abc, ["b"]))
}

expect parse(abc, "STOPPED 4 3:120") == :stopped(4, Version { epoch: 3, position: 120 })

test "a malformed request is refused" {
  line = each(
    "",
    "REPORT",
    "report 1:1",
    "REPORT 1",
    "REPORT 1:",
    "REPORT :1",
    "REPORT 1:-1",
    "REPORT +1:1",
    "REPORT 1:1:1",
    "REPORT 1:9223372036854775808",
    "REPORT 1:1 a,b",
    "REPORT 1:1 B",
    "STOPPED 1",
    "STOPPED -1 1:1",
    "STOPPED 1 1:1 a",
  )
  expect parse(abc, line) is none
}

test "a version reads back as it was written" (version: Version) {
  expect parse_version(version_text(version)) == version
}

test "no line makes the parser panic" (rest: List<u8>) { _ = parse(abc, concat(["REPORT ", rest])) }

test "a time to wait is rounded up" {
  expect verdict_text(abc, :wait(:starting(1us))) == "WAIT starting left_ms=1"
}
