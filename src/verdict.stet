// What became of a read: it was used, or it was set aside for one of these reasons.
pub table Verdict | meaning: Str {
  used            | "it gives the runner's time at its checkpoint"
  repeat          | "an earlier read at the checkpoint was used"
  before_start    | "it came before the runner's wave, or their official start"
  out_of_sequence | "it doesn't fit the run in course order at a possible pace"
  overruled       | "an official gave a time for the checkpoint"
  voided          | "an official threw out the runner's reads at the checkpoint"
  unknown_bib     | "the bib isn't on the entry list"
  unreadable      | "the line isn't a time and a bib"
  cut_off         | "the log ends partway through the line"
}
