// The second pass, which copies helpers into their callers.
//
// It starts from the answer with copying off, and only replaces a group's part of that with one
// that keeps all the same objects off the heap. So a copy can't cost any object its place.

part of optimizer

// Copies can change a function's summary, and its callers are then rewritten too. Rarely, one of
// those is stuck: it runs out of work, or the new summary mixes up two of its objects. Its old
// routes may no longer be true, so the pass starts again, and pins the summaries that led to that.
// If it happens twice, they're all pinned, and then no function can be stuck.
fn Optimizer.copy_helpers(edit self, module: Module, groups: Components) {
  proved require @is_for(module) and groups.labels.size == module.functions.size
  claim @is_for(module) and @limits == old @limits

  if not @helpers.are_worth_trying(module) { return }
  var pinned = Set<FunctionId>()
  loop {
    for allocations in @allocations { note_off_heap(edit @off_heap, allocations) }
    var pass = Pass { pinned }
    for index in 0..groups.count { @copy_into(module, groups.members(index), edit pass) }
    if pass.to_blame.is_empty() { return }

    // Keeping the first pass's results for this would double the memory that a module can take.
    @optimize_without_copies(module, groups)
    pinned = if pinned.is_empty() {
      pass.all_to_blame(module, groups)
    } else {
      Set.of(List.filled_by(module.functions.size, id => number(id)))
    }
  }
}

type Pass {
  pinned: Set<FunctionId>,  // These can't have copies that change their summaries.
  changed: Set<FunctionId> = Set(),
  to_blame: List<FunctionId> = [],  // the changed callees of functions that are stuck
}

fn Pass.changed_callees(self, caller: Function) -> List<FunctionId> {
  caller.code.filter_map(instruction => {
    if instruction is :call(_, :function(callee), _) and @changed.has(callee) {
      callee
    } else {
      none
    }
  })
}

// With the rest of their recursions, and the changed functions that those call in turn.
fn Pass.all_to_blame(self, module: Module, groups: Components) -> Set<FunctionId> {
  proved require groups.labels.size == module.functions.size

  var blamed = Set.of(@to_blame)
  for index in reverse 0..groups.count {
    group = groups.members(index)
    if not group.any(id => blamed.has(id)) { continue }
    blamed.extend(group)
    for id in group { blamed.extend(@changed_callees(module.functions[id])) }
  }

  blamed
}

fn Optimizer.copy_into(edit self, module: Module, group: [FunctionId], edit pass: Pass) {
  proved require @is_for(module) and every id in group { id < module.functions.size }
  claim @is_for(module) and @limits == old @limits

  if group.any(id => @given_up.has(id)) { return }
  var budget = Work(module, group, @limits.work)

  // This comes first, so that the group's own copies can't take the work or the room that it needs.
  var callees = List<FunctionId>()
  for id in group { callees.append(pass.changed_callees(module.functions[id])) }
  if not callees.is_empty() and not @improve(module, group, Drafts(), edit pass, edit budget) {
    pass.to_blame.extend(callees)
    return
  }

  // If a pinned group can't have all of its copies, it tries those that can't change its summaries.
  for skips_tied in [false, true] {
    drafted = @draft(module, group, skips_tied, edit budget) catch TooComplex(_) { return }
    if not drafted.has_copies() or @improve(module, group, drafted, edit pass, edit budget) {
      return
    }

    if not group.any(id => pass.pinned.has(id)) { return }
  }
}

fn Optimizer.draft(
  self,
  module: Module,
  group: [FunctionId],
  skips_tied: Bool,
  edit budget: Work,
) -> Drafts {
  proved require @is_for(module) and every id in group { id < module.functions.size }
  claim if succeeds { result.are_for(module) }

  // The copies can have what the group's own results leave.
  own_bytes = @kept_bytes[group.first() else return Drafts()]
  budget.start_try(own_bytes)
  var drafted = Drafts(), allowance = copy budget
  allowance.keep(own_bytes, :byte)
  for id in group {
    var skipped = Set<Position>()
    if skips_tied {
      function = module.functions[id]
      numbered = Values(module, function, edit budget)
      skipped = @helpers.tied_calls(
        proof_only(module),
        function,
        numbered,
        @examiner.summaries,
        edit budget,
      )
    }

    drafted.set_plan(module, id, @helpers.plan(module, id, edit allowance, skipped), edit budget)
  }

  drafted
}

// Rewrites a group again. If that doesn't work out, it returns false and changes nothing.
fn Optimizer.improve(
  edit self,
  module: Module,
  group: [FunctionId],
  take drafted: Drafts,
  edit pass: Pass,
  edit budget: Work,
) -> Bool {
  proved require @is_for(module) and every id in group { id < module.functions.size }
  proved require drafted.are_for(module)
  claim @is_for(module) and @limits == old @limits

  before = @examiner.checkpoint(proof_only(module), group)
  var kept = drafted
  had_copies = kept.has_copies()
  rewritten = {
    tried = @rewrite_group(module, group, edit kept, edit budget)
    for each in tried {
      growth = work.size_of(each.function) - work.size_of(@functions[each.id])
      if had_copies and growth > 0 { budget.spend(growth * work.steps_per_kept_copy) }
    }

    tried
  } catch TooComplex(_) {
    @examiner.go_back_to(proof_only(module), before)
    return false
  }

  changed = @examiner.changed_since(proof_only(module), before)
  if (had_copies and (not kept.has_copies() or changed.any(id => pass.pinned.has(id))))
      or rewritten.any(each => puts_any_back(each.allocations, @off_heap)) {
    @examiner.go_back_to(proof_only(module), before)
    return false
  }

  @examiner.reroute_unchanged(proof_only(module), before)
  for each in rewritten { note_off_heap(edit @off_heap, each.allocations) }
  @record(module, rewritten, budget.kept_bytes)
  pass.changed.extend(changed)
  true
}

fn note_off_heap(edit off_heap: Set<Place>, allocations: [Allocation]) {
  for allocation in allocations {
    if allocation.storage != :heap and allocation.innermost_copy is none {
      off_heap.add(allocation.place)
    }
  }
}

// A copy has its original's place, so this also covers what a helper keeps off the heap by itself.
fn puts_any_back(allocations: [Allocation], off_heap: Set<Place>) -> Bool {
  allocations.any(allocation => allocation.storage == :heap and off_heap.has(allocation.place))
}
