// Limits how fast the people at one bench may talk.

const max_messages = 5
const period = 10s

// A message counts against its speaker, and against each person who joins after they've left.
type Remark {
  said_at: MonotonicTime,
  speaker: Text?,       // none once they've left
  charged: List<Text>,  // only people who are still at the bench
}

pub type Pace { remarks: List<Remark> = [] }

pub fn Pace.new() -> Pace { Pace {} }

// The number of messages that count against this person.
pub spec fn Pace.charges(self, name: Str, now: MonotonicTime) -> Int {
  @remarks.count(remark => now - remark.said_at < 10s and remark.charged.has(name))
}

// Counts a message, or returns false if it's one too many.
pub fn Pace.try_say(edit self, name: Str, now: MonotonicTime) -> Bool {
  claim result == ((old self).charges(name, now) < 5)
  claim @charges(name, now) == (old self).charges(name, now) + if result { 1 } else { 0 }
  claim every other: Text {
    other == name or @charges(other, now) == (old self).charges(other, now)
  }

  @remarks.retain(remark => now - remark.said_at < period)
  if @remarks.count(remark => remark.charged.has(name)) >= max_messages { return false }
  @remarks.push(Remark { said_at: now, speaker: name, charged: [name] })
  true
}

pub fn Pace.join(edit self, name: Str) {
  claim @leaves_others(old self, name)

  for edit remark in @remarks {
    if remark.speaker is none { remark.charged.push(name) }
  }
}

pub fn Pace.leave(edit self, name: Str) {
  claim @leaves_others(old self, name)

  for edit remark in @remarks {
    if remark.speaker == name { remark.speaker = none }
    remark.charged.retain(other => other != name)
  }
}

spec fn Pace.leaves_others(self, was: Pace, name: Str) -> Bool {
  every other: Text, now: MonotonicTime {
    other == name or @charges(other, now) == was.charges(other, now)
  }
}
