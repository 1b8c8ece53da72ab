import ./rod { Kilonewtons }

fn reading(sequence: u64, tension: Int = 50) -> Reading {
  Reading { rod: 1, sequence, counts: i32(tension), tension: Kilonewtons(tension), proof_load: 100 }
}

fn overload(sequence: u64, tension: Int = 120) -> Problem { :overload(reading(sequence, tension)) }

fn Page.outcomes(self) -> List<Outcome> { @settled.map(each => each.outcome) }

fn Page.alarm_indexes(self) -> List<i128> { @alarms.map(alarm => alarm.index) }

test "frames that arrive early are settled in their turn, even across the wrap" {
  start = u64.max_value()
  var ledger = Ledger.new(start)
  ledger.note([:unknown_rod(9, 1), overload(0), :damaged(2)])
  expect ledger.room(10) == 1 and not ledger.settle_waiting()

  ledger.accept([reading(start)])
  expect ledger.settle_waiting() and ledger.settle_waiting() and not ledger.settle_waiting()
  expect ledger.place == 2 and ledger.place_index == 3 and ledger.room(10) == 10
  expect ledger.turn_page().outcomes() == [
    :accepted(reading(start)),
    :overload(reading(0, 120)),
    :uncalibrated(Uncalibrated { rod: 9, sequence: 1 }),
  ]
}

test "an overload raises one alarm, however often it arrives before its turn" {
  var ledger = Ledger.new(0)
  ledger.note([overload(3), overload(3)])
  expect ledger.turn_page().alarm_indexes() == [3]
  ledger.note([:unknown_rod(9, 3), overload(3)])
  expect ledger.turn_page().alarms.is_empty()
}

test "another overload with the same number raises its own alarm" {
  var ledger = Ledger.new(0)
  ledger.note([overload(3), overload(3, tension: 130)])
  expect ledger.turn_page().alarm_indexes() == [3, 3]
}

test "an overload that shares a sound frame's number raises one alarm, and costs no reading" {
  is_sound_first = each(true, false)
  var ledger = Ledger.new(0)
  if is_sound_first { ledger.keep([reading(0)]) }
  ledger.note([overload(0)])
  if not is_sound_first { ledger.keep([reading(0)]) }
  expect ledger.turn_page().alarm_indexes() == [0]

  ledger.keep([reading(0, tension: 60)])
  ledger.note([overload(0), :unknown_rod(9, 0)])
  expect ledger.settle_waiting() and not ledger.settle_waiting()
  page = ledger.turn_page()
  expect page.outcomes() == [:accepted(reading(0))] and page.alarms.is_empty()
}

test "a frame from before the place raises an alarm, and is never settled" {
  var ledger = Ledger.new(500)
  ledger.note([overload(2), overload(2), :unknown_rod(9, 3)])
  ledger.keep([reading(499)])
  expect ledger.turn_page().alarm_indexes() == [-498]
  expect ledger.room(10) == 10 and not ledger.settle_waiting()
}

// A count is a kilonewton, as in `reading`.
fn zeroed_at(offset: i32) -> Rod { Rod { id: 1, offset, scale: 1000, proof_load: 100 } }

fn Ledger.settle_all(edit self) -> Page {
  while @settle_waiting() {}
  @turn_page()
}

test "a rod's waiting frames are read again, and no others" {
  other = Reading { ..reading(1), rod: 2 }
  var ledger = Ledger.new(0)
  ledger.keep([reading(0), other])
  ledger.note([:unknown_rod(9, 2), overload(3)])
  _ = ledger.turn_page()

  ledger.reread(zeroed_at(5))
  page = ledger.settle_all()
  expect page.alarms.is_empty()
    and page.outcomes() == [
      :accepted(Reading { ..reading(0), tension: 45 }),
      :accepted(other),
      :uncalibrated(Uncalibrated { rod: 9, sequence: 2 }),
      :overload(Reading { ..reading(3, 120), tension: 115 }),
    ]
}

test "a waiting frame that becomes an overload raises one alarm, and isn't accepted" {
  over = Reading { ..reading(1, 96), tension: 101 }
  var ledger = Ledger.new(0)
  ledger.keep([reading(0, 95), reading(1, 96)])
  ledger.reread(zeroed_at(-5))
  expect ledger.turn_page().alarms.keys() == [Alarm { index: 1, overload: over }]

  ledger.note([:overload(over)])
  page = ledger.settle_all()
  expect page.alarms.is_empty()
  expect page.outcomes() == [:accepted(Reading { ..reading(0, 95), tension: 100 }), :overload(over)]
}

test "a waiting overload that becomes sound is accepted, and never raises a second alarm" {
  var ledger = Ledger.new(0)
  ledger.note([overload(0, 105)])
  _ = ledger.turn_page()
  ledger.reread(zeroed_at(5))

  is_zeroed_back = each(false, true)
  if is_zeroed_back { ledger.reread(zeroed_at(0)) }
  page = ledger.settle_all()
  expect page.alarms.is_empty()
  expect page.outcomes()
    == if is_zeroed_back {
      [:overload(reading(0, 105))]
    } else {
      [:accepted(Reading { ..reading(0, 105), tension: 100 })]
    }
}

test "an overload that gave way to another rod's frame raises no second alarm after a re-zero" {
  other = Reading { ..reading(0), rod: 2 }
  var ledger = Ledger.new(0)
  ledger.keep([other])
  ledger.note([overload(0)])
  _ = ledger.turn_page()

  ledger.reread(zeroed_at(5))
  ledger.note([:overload(Reading { ..reading(0, 120), tension: 115 })])
  page = ledger.settle_all()
  expect page.alarms.is_empty() and page.outcomes() == [:accepted(other)]
}

test "a frame that becomes an overload raises an alarm, even if another with its number has" {
  var ledger = Ledger.new(0)
  ledger.keep([reading(0, 96)])
  ledger.note([overload(0)])
  _ = ledger.turn_page()

  ledger.reread(zeroed_at(-5))
  expect ledger.turn_page().alarms.map(alarm => alarm.overload.tension) == [101]
}

test "a loss stops at a frame that has arrived" {
  var ledger = Ledger.new(0)
  if each(true, false) { ledger.note([overload(5)]) } else { ledger.keep([reading(5)]) }
  ledger.lose(1_000_000)
  expect ledger.turn_page().outcomes() == [:lost(Stretch { first: 0, last: 4 })]
  expect ledger.place == 5
}

test "what was settled without a reading can be printed" {
  expect "{Stretch { first: 2, last: 2 }}" == "frame 2 is lost"
  expect "{Stretch { first: 2, last: 5 }}" == "frames 2 to 5 are lost"
  expect "{Uncalibrated { rod: 9, sequence: 4 }}"
    == "frame 4 is from rod 9, which has no calibration"
}
