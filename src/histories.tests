import ./records { Record }

const ab = cluster.parse("a,b")

// This shows that a history can begin, so the claims about one aren't empty.
test "a grant outlasts restarts that shorten the lease and take its node off the list" {
  now = Clock.monotonic()
  version = Version { epoch: 1, position: 7 }
  record = Record { epoch: 1, group: groups.of_names(ab, ["a"]), newest: version }
  var history = History.begin(Witness(ab, 10s, record, now), 0, Group {}, version, 7, now)
    else panic("a wasn't told to continue")

  for nodes in ["b,a", "b"] {
    history.restart(cluster.parse(nodes), 1s, has_one_writer: false)
  }

  history.wait(11s - 1us)
  expect history.report(0, Group {}, version, 7) == :wait(:starting(1us))
  history.wait(1us)
  expect history.report(0, Group {}, version, 7) is :wait(:open_epoch(2, _))
}

test "a writer's grant outlasts a restart without the option" {
  now = Clock.monotonic()
  (version, both) = (Version { epoch: 1, position: 7 }, groups.of_names(ab, ["a", "b"]))
  record = Record { epoch: 1, group: groups.of_names(ab, ["b"]), opener: 1, newest: version }
  first = Witness(ab, 10s, record, now, has_one_writer: true)
  var history =
    History.begin(first, 1, both, version, 7, now) else panic("b wasn't told to continue")
  expect history.grant.is_writer

  history.restart(ab, 1s, has_one_writer: false)
  history.wait(11s - 1us)
  expect history.report(0, both, version, 7) == :wait(:starting(1us))
  expect history.report(1, both, version, 7) is :carry_on(:until_replaced, 1, _, _, none)
  history.wait(1us)
  expect history.report(0, both, version, 7) == :wait(:open_epoch(2, both))
}
