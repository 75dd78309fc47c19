// What can be observed from outside a geyser, and where two hours differ in it.
import ./plumbing { Site }
import ./pours { hour }
import ./water { Frame, Hour }

// The rows of the timeline.
pub table Lane | label: Str  | vent: Site? {
  pipsqueak    | "Pipsqueak" | Site.pipsqueak
  sputter      | "Sputter"   | Site.sputter
  old_tardy    | "Old Tardy" | Site.old_tardy
  rumbles      | "Rumbles"   | none
  drain        | "Drain"     | none
}

// The units that left a vent or the drain during a minute, or the number of pockets that boiled.
pub fn reading(frame: Frame, lane: Lane) -> Int {
  claim if lane.vent is some(vent) { vent.has_vent and result == frame.pool(vent).boiled }
  claim if lane == :rumbles {
    result == Site.all.count(site => not site.has_vent and frame.pool(site).boiled > 0)
  }

  claim if lane == :drain { result == frame.runoff }

  match lane {
    :pipsqueak => frame.pool(:pipsqueak).boiled
    :sputter => frame.pool(:sputter).boiled
    :old_tardy => frame.pool(:old_tardy).boiled
    :rumbles => min(frame.pool(:upper_pocket).boiled, 1) + min(frame.pool(:lower_pocket).boiled, 1)
    :drain => frame.runoff
  }
}

pub fn first_difference(one: Hour, other: Hour, lane: Lane) -> Int? {
  claim (result is none)
    == every minute in 1..=hour { reading(one[minute], lane) == reading(other[minute], lane) }

  for minute in 1..=hour {
    if reading(one[minute], lane) != reading(other[minute], lane) { return minute }
  }

  none
}

pub fn look_alike(one: Hour, other: Hour) -> Bool {
  claim result == every lane: Lane {
    every minute in 1..=hour { reading(one[minute], lane) == reading(other[minute], lane) }
  }

  Lane.all.all(lane => first_difference(one, other, lane) is none)
}

pub data Mismatch { minute: Int, lane: Lane, real: Int, drawn: Int }

// The first thing to mend in a cutaway. A mistake upsets everything downhill of it, the drain most
// of all, so this is the earliest one in the other lanes if there is any.
pub fn first_mismatch(real: Hour, drawn: Hour) -> Mismatch? {
  found = Lane.all.filter_map(lane => {
    minute = try first_difference(real, drawn, lane)
    Mismatch {
      minute,
      lane,
      real: reading(real[minute], lane),
      drawn: reading(drawn[minute], lane),
    }
  })

  found.min_by(it => (it.lane == :drain, it.minute))
}

// An eruption or a rumble. `delay` is how many minutes later it came than in the untouched hour.
pub data Burst { minute: Int, amount: Int, delay: Int? }

pub fn times(frames: Hour, lane: Lane) -> List<Int> {
  claim every minute in result { 0 <= minute <= hour }
  claim every minute in 0..=hour { result.has(minute) == (reading(frames[minute], lane) > 0) }
  claim every later in 0..result.size {
    every earlier in 0..later { result[earlier] < result[later] }
  }

  var found = List<Int>()
  for minute, frame in frames {
    if reading(frame, lane) > 0 { found.push(minute) }
  }

  found
}

// The first burst is compared with the untouched hour's first, the second with its second, and so
// on.
pub fn bursts(frames: Hour, untouched: Hour, lane: Lane) -> List<Burst> {
  usual = times(untouched, lane)
  var found = List<Burst>()
  for nth, minute in times(frames, lane) {
    delay = usual.get(nth).map(expected => minute - expected)
    found.push(Burst { minute, amount: reading(frames[minute], lane), delay })
  }

  found
}
