// The lemmas behind the claims in cash.stet.
part of cash

proof fn refunds_agree(short: Books, long: Books, at: Int) {
  require has_sound_totals(short), has_sound_totals(long)
  require 0 <= at < short.credit_notes.size <= long.credit_notes.size
  require every index, note in short.credit_notes {
    note.document.totals == long.credit_notes[index].document.totals
  }

  claim settle(short).refunds[at] == settle(long).refunds[at]

  // A refund goes by nothing but its own total, and the sum of those before it.
  prove cents_credited(short.credit_notes[..at]) == cents_credited(long.credit_notes[..at])
}
