// The same thing, counted in the earlier snapshot and in the later one.
import ./holders { Amount }

pub data Change { before: Amount = Amount {}, after: Amount = Amount {} }

pub fn Change.growth(self) -> Int { @after.bytes - @before.bytes }
pub fn Change.growth_in_objects(self) -> Int { @after.objects - @before.objects }

pub fn Change.add(edit self, more: Change) {
  @before.add(more.before)
  @after.add(more.after)
}

// The totals of the bytes and the objects, before and after.
pub spec fn sum_of(changes: [Change]) -> (Int, Int, Int, Int) {
  (
    changes.sum(change => change.before.bytes),
    changes.sum(change => change.before.objects),
    changes.sum(change => change.after.bytes),
    changes.sum(change => change.after.objects),
  )
}
