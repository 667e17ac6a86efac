// Limits how fast the people at one bench may talk.

const max_messages = 5
const period = 10s

// A message counts against its speaker, and against each person who joins after they've left.
type Remark {
  said_at: MonotonicTime,
  speaker: Text?,       // none once they've left
  charged: List<Text>,  // only people who are still at the bench
}

pub type Pace { remarks: List<Remark> = [] }

pub fn Pace.new() -> Pace { Pace {} }

// Counts a message, or returns false if it's one too many.
pub fn Pace.try_say(edit self, name: Str, now: MonotonicTime) -> Bool {
  @remarks.retain(remark => now - remark.said_at < period)
  if @remarks.count(remark => remark.charged.has(name)) >= max_messages { return false }
  @remarks.push(Remark { said_at: now, speaker: name, charged: [name] })
  true
}

pub fn Pace.join(edit self, name: Str) {
  for edit remark in @remarks {
    if remark.speaker is none { remark.charged.push(name) }
  }
}

pub fn Pace.leave(edit self, name: Str) {
  for edit remark in @remarks {
    if remark.speaker == name { remark.speaker = none }
    remark.charged.retain(other => other != name)
  }
}
