import icons { Icon }
import ../rules/comparison { Comparison }

pub view Comparisons(rows: [Comparison]) {
  <dl class="comparisons">
    for row in rows {
      <div class.flagged={row.change?.warning is not none}>
        <dt>{row.label}</dt>
        <dd class="readings">
          <span class="muted">{row.before}</span>
          if row.change is some(change) { " → " <span>{change.now}</span> }
        </dd>
        if row.change is some(change) { <dd class="difference">{change.difference}</dd> }
        if row.change?.warning is some(warning) {
          <dd class="caution"><Icon name={icons.triangle_alert}/>{warning}</dd>
        }
      </div>
    }
  </dl>
}
