// The fourth step, where the counselor sets the school's policy and sees what each choice does.
import ../desk
import ../rules/ledger { Ledger, gpa_text }
import ../rules/policy { Policy, RepeatRule, SignRule, TransferRule, Weighting }

pub view PolicyChoices() {
  now = desk.record.policy

  <section class="stack">
    <hgroup>
      <h2>"Your school's policy"</h2>
      <p>
        "Choose what your handbook says. Each choice shows the average that it would give, and the report states all four."
      </p>
    </hgroup>
    if not desk.report.meets(:repeats) {
      <p class="alert warning">
        "These averages are provisional until the possible repeats are settled."
      </p>
    }
    <Group label="Repeated courses">
      for repeats in RepeatRule.all {
        <Option
          name="repeats"
          label={repeats.label}
          sentence={repeats.sentence}
          policy={Policy { ..now, repeats }}
        />
      }
    </Group>
    <Group label="Other schools">
      for transfers in TransferRule.all {
        <Option
          name="transfers"
          label={transfers.label}
          sentence={transfers.sentence}
          policy={Policy { ..now, transfers }}
        />
      }
    </Group>
    <Group label="Plus and minus">
      for signs in SignRule.all {
        <Option
          name="signs"
          label={signs.label}
          sentence={signs.sentence}
          policy={Policy { ..now, signs }}
        />
      }
    </Group>
    <Group label="A second, weighted average">
      for weighting in Weighting.all {
        <Option
          name="weighting"
          label={weighting.label}
          sentence={weighting.sentence}
          policy={Policy { ..now, weighting }}
          is_weighted={true}
        />
      }
    </Group>
    <p class="muted">
      "Under every policy, a repeated course earns credit once, and pass-or-fail courses never move the average."
    </p>
  </section>
}

view Group(label: Str, children: view()) {
  <div class="group" role="radiogroup" aria-label={label}>
    <h3>{label}</h3>
    children()
  </div>
}

// `policy` is the whole policy as it would be with this option chosen.
view Option(name: HtmlName, label: Str, sentence: Str, policy: Policy, is_weighted: Bool = false) {
  average = Ledger { policy, attempts: desk.report.ledger.attempts }.average()

  <label class="option">
    <input
      type="radio"
      name={name}
      checked={policy == desk.record.policy}
      on.change={desk.change(it => it.policy = policy)}
    />
    <strong>{label}</strong>
    <span class="would-be">
      {gpa_text(if is_weighted { average.weighted() } else { average.unweighted() })}
    </span>
    <small>{sentence}</small>
  </label>
}
