// The four verdicts, each of which has its own color and sign wherever it's shown.
import ./rules/fits { Fit }
import ./rules/knock_on { Outcome }
import ./rules/plans { Standing }

pub type Tone = fits | changes | unknown | blocked

pub fn tone_of(outcome: Outcome) -> Tone {
  match outcome {
    :stays => :fits
    :changes_to(_) => :changes
    :unknown => :unknown
    :dead_end => :blocked
  }
}

pub table tone_of_fit(fit: Fit) -> Tone {
  :fits    => :fits
  :misfit  => :blocked
  :unknown => :unknown
}

pub table tone_of_standing(standing: Standing) -> Tone {
  :confirmed   => :fits
  :unconfirmed => :unknown
  :blocked     => :blocked
}
