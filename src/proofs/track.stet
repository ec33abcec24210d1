// No command calls this. It makes several calls in a row, so that its claim can be about them all.

part of track

// A wrong date that's taken back leaves no trace, except that a draft from before it can no longer
// be marked as sent.
pub fn retract_undoes_observe(
  track: Track,
  wrong: Date,
  today: Date,
  bill: Bill?,
  plan: Plan,
  is_waived: Bool,
) -> ProofOnly<Bool> {
  claim result

  var mended = copy track
  if mended.observe(wrong, today, bill, plan, is_waived) is none or mended.retract() is none {
    return proof_only(true)
  }

  chase = track.chase.map(before => Chase { ..before, drafted: none })
  proof_only(mended == Track { ..track, chase })
}
