// A stand-in is a made-up clearing in a record. It brings a hold, but isn't an answer.
import ./agents { Attempt }
import ./stamps { unstamped }

// Stands for a clearing that was lost along with its note. Nobody knows when that was, so it's
// taken to be now.
pub fn lost_clearing(now: Moment) -> Attempt {
  Attempt { at: now, edition: "", check_id: "", code: "", expected: :covered, given: :not_covered }
}

pub fn is_lost_clearing(attempt: Attempt) -> Bool {
  unstamped(attempt) == lost_clearing(attempt.at)
}

// Stands for a clearing whose hold was carried past the calls that were taken under another name.
pub fn carried_hold(at: Moment) -> Attempt { Attempt { ..lost_clearing(at), check_id: "joined" } }

pub fn is_carried_hold(attempt: Attempt) -> Bool { unstamped(attempt) == carried_hold(attempt.at) }

pub fn is_stand_in(attempt: Attempt) -> Bool {
  is_lost_clearing(attempt) or is_carried_hold(attempt)
}
