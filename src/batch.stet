// One batch, and the rules for changing it. Other modules can't write its fields.
import server/store
import ./values { Allowance, QueueName }

pub type Batch {
  pub readonly allowance: Allowance,
  pub readonly success_queue: QueueName,
  pub readonly failure_queue: QueueName,
}

pub Batch is store.Row

pub fn Batch.new(allowance: Allowance, queue: QueueName) -> Batch {
  Batch { allowance, success_queue: queue, failure_queue: queue }
}
