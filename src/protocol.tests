import ./records { Record }

const abc = cluster.parse("a,b,c")

test "a report has a version, and then the nodes that are heard" {
  version = Version { epoch: 3, position: 120 }
  expect parse(abc, "REPORT 3:120 c a") == :report(version, 120, groups.of_names(abc, ["a", "c"]))
  expect parse(abc, "REPORT 3:120") == :report(version, 120, Group {})
  expect parse(abc, "REPORT 3:120 newcomer b b")
    == :report(version, 120, groups.of_names(abc, ["b"]))
}

expect parse(abc, "STOPPED 4 3:120") == :stopped(4, Version { epoch: 3, position: 120 }, 120)

test "a mark may follow the version, up to its position" (version: Version, other: Position) {
  mark = each(0, version.position, other)
  marked = "{version_text(version)} committed={mark}"
  (report, stopped) = (parse(abc, "REPORT {marked} b"), parse(abc, "STOPPED 4 {marked}"))
  if mark <= version.position {
    expect report == :report(version, mark, groups.of_names(abc, ["b"]))
    expect stopped == :stopped(4, version, mark)
  } else {
    expect report is none and stopped is none
  }
}

test "a node may be called committed" {
  expect parse(cluster.parse("committed"), "REPORT 1:9 committed")
    == :report(Version { epoch: 1, position: 9 }, 9, Group { bits: 1 })
}

test "a move may have any name, even one that isn't listed" {
  name = each("c", "newcomer", "x".repeat(253))
  expect parse(abc, "MOVE_WRITER {name}") == :move_writer(name)
  expect parse(abc, "MOVE_WRITER {name.pad_end(254, 'x')}") is none
}

test "a malformed request is refused" {
  line = each(
    "",
    "REPORT",
    "report 1:1",
    "REPORT 1",
    "REPORT 1:",
    "REPORT :1",
    "REPORT 1:-1",
    "REPORT +1:1",
    "REPORT 1:1:1",
    "REPORT 1:9223372036854775808",
    "REPORT 1:1 a,b",
    "REPORT 1:1 B",
    "REPORT 1:40 committed=41",
    "REPORT 1:40 committed=",
    "REPORT 1:40 committed=-1",
    "REPORT 1:40 committed=+1",
    "REPORT 1:40 committed=1:40",
    "REPORT 1:40 committed=9223372036854775808",
    "REPORT 1:40 Committed=40",
    "REPORT committed=40 1:40",
    "REPORT 1:40 b committed=40",
    "REPORT 1:40 committed=40 committed=40",
    "STOPPED 1 1:40 committed=41",
    "STOPPED 1 1:40 committed=40 a",
    "STOPPED 1 1:40 committed=40 committed=40",
    "STOPPED 1",
    "STOPPED -1 1:1",
    "STOPPED 1 1:1 a",
    "ACCEPT_LOSS",
    "ACCEPT_LOSS 1:55",
    "ACCEPT_LOSS 1 1:50",
    "ACCEPT_LOSS 1:55 1:-1",
    "ACCEPT_LOSS 1:55 1:50 b",
    "ACCEPT_LOSS 1:55 1:50 committed=50",
    "MOVE_WRITER",
    "MOVE_WRITER a c",
    "MOVE_WRITER a,c",
    "MOVE_WRITER C",
    "MOVE_WRITER -",
  )
  expect parse(abc, line) is none
}

test "a version reads back as it was written" (version: Version) {
  expect parse_version(version_text(version)) == version
}

test "no line makes the parser panic" (rest: List<u8>) { _ = parse(abc, concat(["REPORT ", rest])) }

test "a time to wait is rounded up" {
  expect verdict_text(abc, :wait(:starting(1us))) == "WAIT starting left_ms=1"
}

test "a status has a line for each node" {
  now = Clock.monotonic()
  version = Version { epoch: 2, position: 105 }
  record = Record { epoch: 2, group: groups.of_names(abc, ["b"]), newest: version }
  var state = Witness(abc, 10s, record, now - 11s)
  _ = state.report(1, Group {}, version, 105, now)
  _ = state.report(
    2,
    groups.of_names(abc, ["a", "b"]),
    Version { epoch: 1, position: 100 },
    100,
    now,
  )
  expect status_text(state, now + 300ms) == """
    OK nodes=3 epoch=2 ended=false group=b newest=2:105
    NODE a weight=1 permission_ms=0
    NODE b weight=1 permission_ms=10700 version=2:105 hears=-
    NODE c weight=1 permission_ms=0 version=1:100 hears=a,b
    """
}

test "the stand-in for an opener, which earlier builds saved, isn't shown as a writer" {
  now = Clock.monotonic()
  state = Witness(abc, 10s, Record { opener: 0 }, now, has_one_writer: true)
  expect status_text(state, now).lines()[0].ends_with(" newest=0:0 writer=-")
}

test "just after a start, a status allows for permission that was given before it" {
  now = Clock.monotonic()
  expect status_text(Witness(abc, 10s, Record {}, now), now + 1s).lines()[1]
    == "NODE a weight=1 permission_ms=10000"
}

// Each of these names is part of another, or looks like it.
const similar = cluster.parse("db,db-1,db-10,db.1,1")

test "a report hears just the nodes that it names, and a reply names just its group" {
  bits = u16(each(0..32))
  names = ["db", "db-1", "db-10", "db.1", "1"]
  var named = List<Text>()
  for node, name in names {
    if ((bits >> node) & 1) == 1 { named.push(name) }
  }

  line = "REPORT 1:1 d db- {named.reversed().join(" ")} db-100"
  expect parse(similar, line) == :report(Version { epoch: 1, position: 1 }, 1, Group { bits })
  expect verdict_text(similar, :carry_on(:best_group, 1, Group { bits }, 1s, none))
    == "CONTINUE best_group epoch=1 group={if bits == 0 { "-" } else { named.join(",") }} lease_ms=1000"
}

test "a lease is rounded down, so that a node never has longer than the witness waits" {
  expect verdict_text(abc, :carry_on(:best_group, 1, Group { bits: 1 }, 10_999us, none))
    .ends_with(" lease_ms=10")
}
