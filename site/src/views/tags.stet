// Small colored labels. Each has a sign and words too, so that nothing rests on color alone.
import icons { Icon }
import ../rules/fits { Fit }
import ../rules/knock_on { Outcome, Tally }

pub type Tone = fits | changes | unknown | blocked

pub fn tone_of(outcome: Outcome) -> Tone {
  match outcome {
    :stays => :fits
    :changes_to(_) => :changes
    :unknown => :unknown
    :dead_end => :blocked
  }
}

pub table tone_of_fit(fit: Fit) -> Tone {
  :fits    => :fits
  :clashes => :blocked
  :unknown => :unknown
}

pub view Sign(tone: Tone) {
  match tone {
    :fits => <Icon name={icons.check}/>
    :changes => <Icon name={icons.arrow_left_right}/>
    :unknown => <Icon name={icons.circle_question_mark}/>
    :blocked => <Icon name={icons.x}/>
  }
}

pub view Tag(tone: Tone, children: view()) {
  <span class="tag tone-{tone.name}"><Sign tone={tone}/>children()</span>
}

pub view TallyTags(tally: Tally) {
  <span class="tags">
    if tally.changes + tally.unknowns + tally.dead_ends == 0 {
      <Tag tone={:fits}>"No knock-on changes"</Tag>
    }
    if tally.changes > 0 {
      <Tag tone={:changes}>{tally.changes.with_noun("knock-on change", "knock-on changes")}</Tag>
    }
    if tally.unknowns > 0 {
      <Tag tone={:unknown}>{tally.unknowns.with_noun("unknown fit", "unknown fits")}</Tag>
    }
    if tally.dead_ends > 0 {
      <Tag tone={:blocked}>{tally.dead_ends.with_noun("dead end", "dead ends")}</Tag>
    }
  </span>
}
