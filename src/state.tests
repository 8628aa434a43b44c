import sim
import system { FakeDisk }
import tasks

// ## The rules
// These tests break each rule in `State.rules` on purpose. The server never does, so nothing else
// would notice if a rule were weakened.

const ended = SavedRecord {
  epoch: 3,
  has_ended: true,
  newest: Version { epoch: 2, position: 9 },
  longest_lease: 5s,
}

fn is_allowed(was: SavedRecord, now: SavedRecord) -> Bool {
  var tx = saved_state.fake_tx("", Moment.epoch())
  saved_state.run_rules(State { saved: was }, State { saved: now }, edit tx)
  tx.broken_rule is none
}

test "a change can't forget an epoch, its end, a version or a lease" {
  now = each(
    SavedRecord { ..ended, epoch: 2 },
    SavedRecord { ..ended, has_ended: false },
    SavedRecord { ..ended, longest_lease: 4s },
    SavedRecord { ..ended, epoch: 4, longest_lease: 4s },
    SavedRecord { ..ended, newest: Version { epoch: 1, position: 9 } },
    SavedRecord { ..ended, epoch: 4, newest: Version { epoch: 3, position: 8 } },
  )
  expect not is_allowed(ended, now)
}

expect is_allowed(ended, SavedRecord { ..ended, epoch: 4, has_ended: false })

test "the saved lease may only go down to the run's own, once a report follows the start's wait" {
  (pause, longest_lease, is_fair) =
    each((5.5s, 1s, true), (5.5s - 1us, 1s, false), (5.5s, 10ms, false))
  now = Clock.monotonic()
  var witness = Witness(ab, 1s, from_saved(ab, ended), now)
  _ = witness.report(0, Group {}, Version {}, 0, now + pause)
  var after = State { saved: SavedRecord { ..ended, longest_lease } }
  var tx = saved_state.fake_tx("", Moment.epoch())
  after.running.put(only_row, witness)
  saved_state.run_rules(State { saved: ended }, after, edit tx)
  expect (tx.broken_rule is none) == is_fair
}

test "before the first group, a shorter copy from a later epoch may become the newest" {
  was = SavedRecord { newest: Version { epoch: 4, position: 500 } }
  expect is_allowed(was, SavedRecord { newest: Version { epoch: 5, position: 200 } })
}

test "an acceptance only lets the newest go from lost to kept, as the same epoch ends" {
  (lost, kept, other) = (ended.newest, Version { epoch: 1, position: 4 }, Version {})
  lowered = SavedRecord { ..ended, newest: kept }
  (loss, saved, is_fair) = each(
    (Loss { lost, kept }, lowered, true),
    (Loss { lost: other, kept }, lowered, false),
    (Loss { lost, kept: other }, lowered, false),
    (Loss { lost, kept }, SavedRecord { ..lowered, has_ended: false }, false),
    (Loss { lost, kept }, SavedRecord { ..lowered, epoch: 2 }, false),
    (Loss { lost, kept }, SavedRecord { ..lowered, epoch: 4 }, false),
    (Loss { lost, kept }, SavedRecord { ..lowered, longest_lease: 4s }, false),
  )
  var after = State { saved }, tx = saved_state.fake_tx("", Moment.epoch())
  after.accepted.put(only_row, loss)
  saved_state.run_rules(State { saved: SavedRecord { ..ended, has_ended: false } }, after, edit tx)
  expect (tx.broken_rule is none) == is_fair
}

// ## The clock

const ab = cluster.parse("a,b")
const both = groups.of_names(ab, ["a", "b"])

fn report_in(node: Node, epoch: Epoch) -> Verdict {
  report(node, both, Version { epoch, position: 40 }, 40)
}

// A change can't wait, and a slow sync doesn't hold up the next one. But a change that reads this
// clock keeps its turn for 1.2 s, as if its thread had been paused.
type StallingClock {}

StallingClock is Clock {
  forward now, monotonic_micros

  fn monotonic(self) -> MonotonicTime {
    sim.block_core(1.2s)
    Clock.monotonic()
  }
}

test "a report that waits its turn is judged by the time at which it's decided"
    with Fs, Disk, FileInfo, FileControl = FakeDisk.new() {
  with saved_state.Store = database.open_in("data") {
    start(ab, 1s, has_one_writer: false)
    sim.sleep(1.2s)
    for node in [0, 1, 0] { _ = report_in(node, 0) }
    for node in [0, 1] {
      expect report_in(node, 1) == :carry_on(:best_group, 1, both, 1s, none)
    }

    permission = current().permissions[0]
    simulate(only: [], () => {
      (was_held_up, verdict) = tasks.all(
        () => with Clock = StallingClock {} {
          database.change(rules.no_caller(), (state, _) => {
            _ = Clock.monotonic()
            state.witness().permissions[0] == permission
          })
        },
        () => report_in(0, 1),
      )
      if was_held_up {
        expect verdict == :wait(:settling(groups.of_names(ab, ["b"])))
      } else {
        expect verdict == :carry_on(:best_group, 1, both, 1s, none)
      }
    })
  }
}
