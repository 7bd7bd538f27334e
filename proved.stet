// This file is only here for its proofs. A function that takes a closure is proved for the closures
// that it's given, so these pass one that may give any answer or fail.
import ./deltabase { Item, Options, Plan, ReadCount }
import ./src/planning

pub type Answers = Map<(Text, Text), Size>
pub data Unmeasured {}

fn look_up(answers: Answers, base: Str, target: Str) -> Size {
  answers.get((base, target)) else fail Unmeasured {}
}

pub fn plan_with_any_answers(items: [Item], answers: Answers, options: Options) -> Plan {
  deltabase.plan(items, (base, target) => look_up(answers, base, target), options)
}

// If measuring doesn't fail, any list can be planned, unless a name repeats or the sizes overflow.
pub fn plan_any_list(items: [Item], answers: Answers, other_size: Size, options: Options) -> Plan {
  claim succeeds == planning.can_be_planned(items, [])

  deltabase.plan(items, (base, target) => answers.get((base, target)) else other_size, options)
}

// If measuring doesn't fail, any item that's in the plan can be removed.
pub fn remove_one(edit plan: Plan, name: Str, answers: Answers, other_size: Size) {
  claim succeeds == ((old plan).get(name) is not none)

  _ = plan.remove(name, (base, target) => answers.get((base, target)) else other_size)
}

pub fn update_with_any_answers(
  edit plan: Plan,
  items: [Item],
  counts: [ReadCount],
  answers: Answers,
  allowance: Size,
) {
  _ = plan.update(items, counts, (base, target) => look_up(answers, base, target), allowance)
}

// If measuring doesn't fail, an update is only refused for its names, or for sizes that overflow.
pub fn update_any(
  edit plan: Plan,
  items: [Item],
  counts: [ReadCount],
  answers: Answers,
  other_size: Size,
  allowance: Size,
) {
  claim succeeds
    == (items.all_distinct(item => item.name)
      and items.all(item => (old plan).get(item.name) is none)
      and (old plan).whole_size() + items.sum(item => item.size) <= Int.max_value()
      and counts.all_distinct(count => count.name)
      and counts.all(count => (old plan).get(count.name) is not none))

  _ = plan.update(
    items,
    counts,
    (base, target) => answers.get((base, target)) else other_size,
    allowance,
  )
}

pub fn replace_with_any_answers(edit plan: Plan, item: Item, answers: Answers) {
  _ = plan.replace(item, (base, target) => look_up(answers, base, target))
}

// If measuring doesn't fail, a replacement is only refused for an unknown name, or for sizes that
// overflow.
pub fn replace_any(edit plan: Plan, item: Item, answers: Answers, other_size: Size) {
  claim succeeds == (old plan).items().any(was => {
    was.name == item.name and (old plan).whole_size() - was.size + item.size <= Int.max_value()
  })

  _ = plan.replace(item, (base, target) => answers.get((base, target)) else other_size)
}

// Whatever is removed, in whatever order, an item that wasn't removed can still be rebuilt.
pub fn remove_others(edit plan: Plan, doomed: [Text], answers: Answers, kept: Str) -> List<Text>? {
  claim if (old plan).get(kept) is not none and not doomed.has(kept) {
    result is some(chain) and chain.size - 1 <= old plan.options.max_depth
  }

  spec before = plan
  for name in doomed {
    invariant if before.get(kept) is not none and not doomed.has(kept) {
      plan.get(kept) is not none
    }

    _ = plan.remove(name, (base, target) => look_up(answers, base, target)) catch _ { continue }
  }

  plan.chain(kept)
}
