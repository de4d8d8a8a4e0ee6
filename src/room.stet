// Decides whether there's memory for more work.
//
// Draining takes memory too, since each batch that finishes queues a follow-up, and a job's size
// changes whenever it's delivered, delayed or put back. So new work is refused while there's still
// room for those, and well before the store would refuse it.
import server/config
import ./holds { Hold }
import ./overfull
import ./protocol { Command }
import ./sizes
import ./state { Quota, database }
import ./values { Reason }

const working_size = 2 << 20  // The bytes that the store takes besides its rows, while it's busy.

// Copies take up to this many times their `copy_size` until they've been saved, and less with their
// growth after that.
const saving_factor = 3

// The bytes in a request's quota. A server that can't spare the least is too full for a RERUN, and
// the most holds 10,000 of the largest copies. A copy saves less than half of its `copy_size`, so
// a lone RERUN stays within the 64 MiB that one change may save.
const least_quota = 256 << 10
const most_quota = 512 << 20
const lone_quota = 120 << 20

// Whether the command can only move work along or clear it away. The store saves those even when
// it's full, or it could never drain. They get their grant too, except that an overfull folder may
// refuse a RETRY that has a delay.
pub fn only_drains(command: Command) -> Bool { sizes.command_size(command) == 0 }

// The room that a command has been given. Keep it until the command is saved or refused.
pub unique type Grant {
  pub readonly fits: Bool,
  pub readonly quota: Quota = Quota { bytes: 0 },
  hold: Hold? = none,
}

pub fn grant_for(command: Command) -> Grant {
  if command is :fail_job(_, delay, _) and delay > 0s {
    return Grant { fits: overfull.may_delay() }
  }

  if only_drains(command) { return Grant { fits: true } }

  // What a RERUN adds isn't known until it runs, so it's told how much there's room for.
  (least, most) = quota_range(command)
  size = sizes.command_size(command)
  hold = holds.hold(size + saving_factor * least, size + saving_factor * most, has_memory_for)
  bytes = if hold is some(held) { (held.bytes - size) / saving_factor } else { least }
  Grant { fits: hold is not none, quota: Quota { bytes }, hold }
}

fn quota_range(command: Command) -> (Int, Int) {
  if not command.has_rerun() { return (0, 0) }
  (least_quota, if command is :step(_) { lone_quota } else { most_quota })
}

// Apart from its reason, a record takes no more memory than its job did. So a job can always fail.
pub fn grant_for_reason(reason: Reason) -> Grant {
  if reason.is_empty() { return Grant { fits: true } }
  size = sizes.reason_size(reason)
  hold = holds.hold(size, size, has_memory_for)
  Grant { fits: hold is not none, hold }
}

fn has_memory_for(bytes: Int) -> Bool {
  config.has_memory_for_growth(bytes + database.state().reserved_memory() + working_size)
}
