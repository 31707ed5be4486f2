// Badges that several screens use.
import ../../src/summary { Stage }
import ./words

pub view DryDaysBadge(count: Int) {
  <span class="badge dry-days" class.danger={count > 0} class.success={count == 0}>
    {words.dry_days(count)}
  </span>
}

pub view StageBadge(stage: Stage) {
  <span class="badge" class.primary={stage is :waiting} class.success={stage is :repaired}>
    {words.stage(stage)}
  </span>
}
