import random

const start = MonotonicTime.distant_past()

// Nobody is put back in these tests, so one id serves for every party.
const id = 0

// Learns from 3,000 parties, each of which is matched after a random wait unless it leaves first.
fn learned_from(draw_patience: fn(edit random.Rng) -> F64) -> Patience<Int> {
  var patience = Patience<Int>.new(Stages.new(1m), start), rng = random.new(1)
  for _ in 0..3000 {
    (lasts, matched_after) = (draw_patience(edit rng), 60.0 * rng.float())
    waited = Duration.from_float_seconds(min(lasts, matched_after)) else panic("it's under 1m")
    patience.record_wait(id, waited, start + 1m)
    if lasts < matched_after { patience.count_walkout(waited) }
  }

  patience.revise(start + 1m)
  patience
}

// Returns the share that lasts 20 s, once some of a crowd have left at 10 s and the rest were
// matched at once.
fn lasting_after(walkouts: Int, parties: Int) -> F64 {
  var patience = Patience<Int>.new(Stages.new(1m), start)
  for _ in 0..parties { patience.record_arrival() }
  for _ in 0..walkouts {
    patience.record_wait(id, 10s, start + 10s)
    patience.count_walkout(10s)
  }

  patience.revise(start + 10s)
  patience.share_lasting(20s)
}

test "parties who are matched first don't make the rest look impatient" {
  patience = learned_from((edit rng) => -40.0 * (1.0 - rng.float()).ln())
  seconds = each(5, 20, 40)
  expect (patience.share_lasting(1s * seconds) - (-F64(seconds) / 40.0).exp()).abs() < 0.03
}

test "a point where everyone gives up is found" {
  patience = learned_from((edit _) => 30.0)
  expect patience.share_lasting(27s) > 0.99 and patience.share_lasting(40s) < 0.01
}

test "with nothing to go on, parties are taken to last one long wait on average" {
  patience = Patience<Int>.new(Stages.new(1m), start)
  expect patience.share_lasting(each(-1s, 0s)) == 1.0
  expect (patience.share_lasting(5m) - (-5.0).exp()).abs() < 1e-9
}

test "a wait that spans revisions is counted once" {
  var patience = Patience<Int>.new(Stages.new(625s), start)
  patience.record_wait(id, 2s, start + 2s)
  patience.revise(start + 2s)
  patience.record_wait(id, 5s, start + 5s)
  expect patience.tallies[..4].map(tally => tally.seconds.round_to(3)) == [1.0, 3.0, 1.0, 0.0]
}

test "old lessons fade" {
  var patience = learned_from((edit _) => 30.0)
  patience.revise(start + 48h)
  expect (patience.share_lasting(1m) - (-1.0).exp()).abs() < 0.001
}

test "a lesson keeps 1/e of its weight after 120 long waits" {
  var patience = Patience<Int>.new(Stages.new(1m), start)
  patience.count_walkout(0s)
  patience.revise(start + 2h)
  expect (patience.tallies[0].walkouts - (-1.0).exp()).abs() < 1e-9
}

test "every second of a wait is counted, however long it is" (seconds: u16) {
  var patience = Patience<Int>.new(Stages.new(1m), start)
  patience.record_wait(id, 1s * seconds, start + 1s * seconds)
  expect (patience.tallies.sum(tally => tally.seconds) - F64(seconds)).abs() < 1e-6
}

test "walkouts are believed unless they're few, both in number and for the crowd" {
  for (walkouts, parties) in [(1, 100), (10, 1000), (10, 1_000_000)] {
    expect lasting_after(walkouts, parties) > 0.7
  }

  for (walkouts, parties) in [(3, 3), (10, 100), (20, 1_000_000)] {
    expect lasting_after(walkouts, parties) < 0.05
  }
}

test "a crowd that has been forgotten doesn't make new walkouts look like strays" {
  var patience = Patience<Int>.new(Stages.new(1m), start)
  for _ in 0..1000 { patience.record_arrival() }
  patience.revise(start + 2h)
  expect (patience.parties - 1000.0 * (-1.0).exp()).abs() < 1e-9
}
