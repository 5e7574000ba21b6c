// Examines and rewrites one group of functions, for either pass.

part of optimizer

type Rewritten {
  id: FunctionId,
  function: Function,
  allocations: List<Allocation>,
  plan: List<PlannedCall>,
}

spec fn all_fit(rewritten: [Rewritten], module: Module, frame_limit: Int) -> Bool {
  every each in rewritten {
    each.id < module.functions.size
      and each.function.frame_words <= frame_limit
      and well_formed.has_steps_in_range(module, each.function)
  }
}

// One try at rewriting a group. It's only finished if there are no misfits and no copies to drop.
type Attempt {
  rewritten: List<Rewritten> = [],
  misfits: List<Misfit> = [],
  dropped: Map<FunctionId, Set<CopyId>> = Map(),
}

// Whether a frame fits is only known once its objects have been split. Those that are turned away
// then change what escapes, in the whole of a recursion, so the group is examined again. So it is
// when a copy is dropped.
fn Optimizer.rewrite_group(
  edit self,
  module: Module,
  group: [FunctionId],
  edit drafted: Drafts,
  edit budget: Work,
) -> List<Rewritten> {
  proved require @is_for(module) and every id in group { id < module.functions.size }
  proved require drafted.are_for(module)
  claim @is_for(module) and @limits == old @limits
  claim if succeeds { all_fit(result, module, @limits.frame) }

  var turned_away = Set<Place>()
  first_route = @examiner.routes.size()
  replaced = @kept_bytes[group.first() else return []]
  loop {
    @examiner.routes.truncate(first_route)
    budget.start_try(replaced)
    for _, draft in drafted.by_function {
      budget.use_scratch(work.size_of(draft.function), :unit_of_code)
    }

    // Needless copies go before any misfit does, since that may leave room enough.
    var attempt = @try_group(module, group, drafted, turned_away, edit budget)
    if attempt.dropped.is_empty() {
      if attempt.misfits.is_empty() { return take attempt.rewritten }
      admission.make_room(attempt.misfits, edit turned_away, edit attempt.dropped)
    }

    for id in group {
      copies = attempt.dropped.get(id) else continue
      drafted.set_plan(module, id, plans.without(drafted.plan(id), copies), edit budget)
    }
  }
}

fn Optimizer.try_group(
  edit self,
  module: Module,
  group: [FunctionId],
  drafted: Drafts,
  turned_away: Set<Place>,
  edit budget: Work,
) -> Attempt {
  proved require @is_for(module) and every id in group { id < module.functions.size }
  proved require drafted.are_for(module)
  claim @is_for(module) and @limits == old @limits
  claim if succeeds { all_fit(result.rewritten, module, @limits.frame) }

  @examiner.settle(module, drafted, group, turned_away, edit budget)
  var attempt = Attempt {}
  attempt.rewritten.reserve(group.size)
  scratch_bytes = budget.scratch_bytes
  for id in group {
    budget.free_scratch_to(scratch_bytes)
    examined = @examine(module, drafted, id, turned_away, edit budget)
    if not examined.needless_copies.is_empty() {
      attempt.dropped[id] = Set.of(examined.needless_copies)
    }

    // Once another try is certain, the rest of the group is only examined, for its needless copies.
    if not attempt.dropped.is_empty() { continue }
    match take @rewrite_function(module, drafted, id, examined, edit budget) {
      :fits(rewritten) => attempt.rewritten.push(rewritten)
      :crowded(misfits) => attempt.misfits.append(misfits)
    }
  }

  attempt
}

type Examined { numbered: Values, findings: List<Finding>, needless_copies: List<CopyId> }

spec fn Examined.is_for(self, module: Module, function: Function) -> Bool {
  @numbered.fits(module, function) and fates.covers(@findings, function)
}

fn Optimizer.examine(
  edit self,
  module: Module,
  drafted: Drafts,
  id: FunctionId,
  turned_away: Set<Place>,
  edit budget: Work,
) -> Examined {
  proved require @is_for(module) and drafted.are_for(module) and id < module.functions.size
  claim @is_for(module) and @limits == old @limits
  claim if succeeds { result.is_for(module, drafted.function(module, id)) }

  numbered = Values(module, drafted.function(module, id), edit budget)
  (findings, traced) = @examiner.examine(module, drafted, id, numbered, turned_away, edit budget)
  var needless_copies = List<CopyId>()
  if drafted.by_function.get(id) is some(draft) {
    needless_copies = plans.needless_copies(module, draft, numbered, traced, edit budget)
  }

  Examined { numbered, findings, needless_copies }
}

type Outcome = fits(Rewritten) | crowded(List<Misfit>)

fn Optimizer.rewrite_function(
  self,
  module: Module,
  drafted: Drafts,
  id: FunctionId,
  examined: Examined,
  edit budget: Work,
) -> Outcome {
  proved require id < module.functions.size
    and examined.is_for(module, drafted.function(module, id))
  claim if succeeds and result is :fits(rewritten) { all_fit([rewritten], module, @limits.frame) }

  findings = examined.findings
  var function: Function = drafted.function(module, id)
  storage = rewrite.rewrite(
    module,
    edit function,
    examined.numbered,
    findings,
    @limits.split,
    @limits.frame,
    edit budget,
  ) catch Crowded(crowded) {
    return :crowded(
      admission.misfits(
        proof_only(module),
        drafted,
        id,
        findings,
        crowded,
        @off_heap,
        @limits.frame,
      )
    )
  }

  allocations = report.allocations(proof_only(module), drafted, id, findings, storage)
  var rewritten = Rewritten { id, function, allocations, plan: drafted.plan(id) }
  rewritten.count_as_kept(edit budget)
  :fits(rewritten)
}

// The code's spare room isn't counted, so it's freed. Its registers' names were counted when made.
fn Rewritten.count_as_kept(edit self, edit budget: Work) {
  claim @id == old @id and @function == old @function

  budget.keep(@function.code.size, :instruction)
  budget.keep(@function.registers.size + @function.arguments.size, :register)
  budget.keep(@allocations.size, :allocation)
  budget.keep(@plan.size, :copied_call)
  @function.code.shrink_to_fit()
  @function.registers.shrink_to_fit()
  @function.register_names.shrink_to_fit()
  @function.arguments.shrink_to_fit()
}
