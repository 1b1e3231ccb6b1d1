// Small colored labels. Each has a sign and words too, so that nothing rests on color alone.
import icons { Icon }
import ../rules/knock_on { Tally }
import ../tone { Tone }

pub view Sign(tone: Tone) {
  match tone {
    :fits => <Icon name={icons.check}/>
    :changes => <Icon name={icons.arrow_left_right}/>
    :unknown => <Icon name={icons.circle_question_mark}/>
    :blocked => <Icon name={icons.x}/>
  }
}

pub view Tag(tone: Tone, children: view()) {
  <span class="tag tone-{tone.name}"><Sign tone={tone}/>children()</span>
}

pub view TallyTags(tally: Tally, misfit_count: Size) {
  <span class="tags">
    if tally.changes + tally.unknowns + tally.dead_ends == 0 {
      <Tag tone={:fits}>"No knock-on changes"</Tag>
    }
    if tally.changes > 0 {
      <Tag tone={:changes}>{tally.changes.with_noun("knock-on change", "knock-on changes")}</Tag>
    }
    if tally.unknowns > 0 {
      <Tag tone={:unknown}>{tally.unknowns.with_noun("unknown fit", "unknown fits")}</Tag>
    }
    if tally.dead_ends > 0 {
      <Tag tone={:blocked}>{tally.dead_ends.with_noun("dead end", "dead ends")}</Tag>
    }
    if misfit_count > 0 {
      <Tag tone={:blocked}>{misfit_count.with_noun("misfit stays", "misfits stay")}</Tag>
    }
  </span>
}
