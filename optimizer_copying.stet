// The second pass, which copies helpers into their callers.
//
// It starts from the answer with copying off, and only replaces a group's part of that with one
// that keeps all the same objects off the heap. So a copy can't cost any object its place.

part of optimizer

// Copies can change a function's summary, and its callers are then rewritten too. Rarely, one of
// those is stuck: it runs out of work, or the new summary mixes up two of its objects. Its old
// routes may no longer be true, so the pass starts again, and pins the summaries that led to that.
// If it happens twice, they're all pinned, and then no function can be stuck.
fn Optimizer.copy_helpers(edit self, module: Module, groups: Components) {
  proved require @is_for(module) and groups.labels.size == module.functions.size
  claim @is_for(module) and @limits == old @limits

  if not @helpers.are_worth_trying(module) { return }
  var pinned = Set<FunctionId>()
  loop {
    for allocations in @allocations { note_off_heap(edit @off_heap, allocations) }
    var pass = Pass { pinned }
    for index in 0..groups.count { @copy_into(module, groups.members(index), edit pass) }
    if pass.to_blame.is_empty() { return }

    // Keeping the first pass's results for this would double the memory that a module can take.
    @optimize_without_copies(module, groups)
    pinned = if pinned.is_empty() {
      pass.all_to_blame(module, groups)
    } else {
      Set.of(List.filled_by(module.functions.size, id => number(id)))
    }
  }
}

type Pass {
  pinned: Set<FunctionId>,  // These can't have copies that change their summaries.
  changed: Set<FunctionId> = Set(),
  to_blame: List<FunctionId> = [],  // the changed callees of functions that are stuck
}

fn Pass.has_pinned_any(self, ids: [FunctionId]) -> Bool { ids.any(id => @pinned.has(id)) }

fn Pass.changed_callees(self, caller: Function) -> List<FunctionId> {
  caller.code.filter_map(instruction => {
    if instruction is :call(_, :function(callee), _) and @changed.has(callee) {
      callee
    } else {
      none
    }
  })
}

// With the rest of their recursions, and the changed functions that those call in turn.
fn Pass.all_to_blame(self, module: Module, groups: Components) -> Set<FunctionId> {
  proved require groups.labels.size == module.functions.size

  var blamed = Set.of(@to_blame)
  for index in reverse 0..groups.count {
    group = groups.members(index)
    if not group.any(id => blamed.has(id)) { continue }
    blamed.extend(group)
    for id in group { blamed.extend(@changed_callees(module.functions[id])) }
  }

  blamed
}

fn Optimizer.copy_into(edit self, module: Module, group: [FunctionId], edit pass: Pass) {
  proved require @is_for(module) and every id in group { id < module.functions.size }
  claim @is_for(module) and @limits == old @limits

  if group.any(id => @given_up.has(id)) { return }
  var budget = Work(module, group, @limits.work)

  // This comes first, so that the group's own copies can't take the work or the room that it needs.
  var callees = List<FunctionId>()
  for id in group { callees.append(pass.changed_callees(module.functions[id])) }
  if not callees.is_empty() and not @catch_up(module, group, edit pass, edit budget) {
    pass.to_blame.extend(callees)
    return
  }

  all_copies = @draft(module, group, :all_calls, edit budget) else return
  if @try_copies(module, group, all_copies, edit pass, edit budget) { return }

  // If a pinned group can't have all of its copies, it tries those that can't change its summaries.
  if not pass.has_pinned_any(group) { return }
  untied_copies = @draft(module, group, :untied_calls, edit budget) else return
  _ = @try_copies(module, group, untied_copies, edit pass, edit budget)
}

// Rewrites a group for its callees' new summaries. If it's stuck, this returns false and changes
// nothing.
fn Optimizer.catch_up(
  edit self,
  module: Module,
  group: [FunctionId],
  edit pass: Pass,
  edit budget: Work,
) -> Bool {
  proved require @is_for(module) and every id in group { id < module.functions.size }
  claim @is_for(module) and @limits == old @limits

  var no_copies = Drafts()
  revision = @revise(module, group, edit no_copies, edit budget) else return false
  @adopt_unless_worse(module, revision, edit pass)
}

// Rewrites a group with those of the drafted copies that it needs and has room for. If that doesn't
// work out, this returns false and changes nothing.
fn Optimizer.try_copies(
  edit self,
  module: Module,
  group: [FunctionId],
  take drafted: Drafts,
  edit pass: Pass,
  edit budget: Work,
) -> Bool {
  proved require @is_for(module) and every id in group { id < module.functions.size }
  proved require drafted.are_for(module)
  claim @is_for(module) and @limits == old @limits

  revision = @revise(module, group, edit drafted, edit budget) else return false
  is_paid_for = @pay_for_growth(revision.rewritten, edit budget)
  if not is_paid_for or not drafted.has_copies() or pass.has_pinned_any(revision.changed) {
    @examiner.go_back_to(proof_only(module), revision.before)
    return false
  }

  @adopt_unless_worse(module, revision, edit pass)
}

// Spends steps for what copies have added to the code. Returns false if there aren't enough.
fn Optimizer.pay_for_growth(self, rewritten: [Rewritten], edit budget: Work) -> Bool {
  proved require every each in rewritten { each.id < @functions.size }

  for each in rewritten {
    growth = work.size_of(each.function) - work.size_of(@functions[each.id])
    if growth <= 0 { continue }
    budget.spend(growth * work.steps_per_kept_copy) catch TooComplex(_) { return false }
  }

  true
}

// Which of a function's calls of helpers may be copied.
type Candidates = all_calls | untied_calls

// The group's code with copies in it. It's none if there are no copies, or the budget runs out.
fn Optimizer.draft(
  self,
  module: Module,
  group: [FunctionId],
  candidates: Candidates,
  edit budget: Work,
) -> Drafts? {
  proved require @is_for(module) and every id in group { id < module.functions.size }
  claim if result is some(drafted) { drafted.are_for(module) }

  // The copies can have what the group's own results leave.
  own_bytes = @kept_bytes[try group.first()]
  budget.start_try(own_bytes)
  var drafted = Drafts(), allowance = copy budget
  allowance.keep(own_bytes, :byte) catch TooComplex(_) { return none }
  for id in group {
    skipped = @calls_to_skip(module, id, candidates, edit budget) catch TooComplex(_) {
      return none
    }

    plan = @helpers.plan(module, id, edit allowance, skipped)
    drafted.set_plan(module, id, plan, edit budget) catch TooComplex(_) { return none }
  }

  if drafted.has_copies() { drafted } else { none }
}

fn Optimizer.calls_to_skip(
  self,
  module: Module,
  id: FunctionId,
  candidates: Candidates,
  edit budget: Work,
) -> Set<Position> {
  proved require @is_for(module) and id < module.functions.size

  if candidates == :all_calls { return Set() }
  function = module.functions[id]
  numbered = Values(module, function, edit budget)
  @helpers.tied_calls(proof_only(module), function, numbered, @examiner.summaries, edit budget)
}

// A group that has been rewritten again. The examiner has its new summaries and routes already, so
// either it's adopted, or the examiner has to go back to `before`.
type Revision {
  before: Checkpoint,
  rewritten: List<Rewritten>,
  kept_bytes: Size,
  changed: List<FunctionId>,  // those with new summaries
}

spec fn Revision.is_for(self, module: Module, frame_limit: Int) -> Bool {
  @before.is_for(module) and all_fit(@rewritten, module, frame_limit)
}

// If the budget runs out, this returns none, and leaves the examiner as it was.
fn Optimizer.revise(
  edit self,
  module: Module,
  group: [FunctionId],
  edit drafted: Drafts,
  edit budget: Work,
) -> Revision? {
  proved require @is_for(module) and every id in group { id < module.functions.size }
  proved require drafted.are_for(module)
  claim @is_for(module) and @limits == old @limits
  claim if result is some(revision) { revision.is_for(module, @limits.frame) }

  before = @examiner.checkpoint(proof_only(module), group)
  rewritten = @rewrite_group(module, group, edit drafted, edit budget) catch TooComplex(_) {
    @examiner.go_back_to(proof_only(module), before)
    return none
  }

  changed = @examiner.changed_since(proof_only(module), before)
  Revision { before, rewritten, kept_bytes: budget.kept_bytes, changed }
}

// If the revision would put an object back on the heap, this undoes it and returns false.
fn Optimizer.adopt_unless_worse(
  edit self,
  module: Module,
  take revision: Revision,
  edit pass: Pass,
) -> Bool {
  proved require @is_for(module) and revision.is_for(module, @limits.frame)
  claim @is_for(module) and @limits == old @limits

  Revision { before, rewritten, kept_bytes, changed } = take revision
  if rewritten.any(each => puts_any_back(each.allocations, @off_heap)) {
    @examiner.go_back_to(proof_only(module), before)
    return false
  }

  @examiner.reroute_unchanged(proof_only(module), before)
  for each in rewritten { note_off_heap(edit @off_heap, each.allocations) }
  @record(module, rewritten, kept_bytes)
  pass.changed.extend(changed)
  true
}

fn note_off_heap(edit off_heap: Set<Place>, allocations: [Allocation]) {
  for allocation in allocations {
    if allocation.storage != :heap and allocation.innermost_copy is none {
      off_heap.add(allocation.place)
    }
  }
}

// A copy has its original's place, so this also covers what a helper keeps off the heap by itself.
fn puts_any_back(allocations: [Allocation], off_heap: Set<Place>) -> Bool {
  allocations.any(allocation => allocation.storage == :heap and off_heap.has(allocation.place))
}
